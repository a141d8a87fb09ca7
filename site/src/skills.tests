import test_tabs { css, in_row, open_tab, role }
import ./player { count_by_eye, hook, play_end, read_board, right_hook, total_on_board }

with test_tabs

test "hanging at the points is tested on the next three ends, with less help each time" {
  tab = open_tab("/")
  play_end(tab)
  tab.click("Next end")
  missed = count_by_eye(tab)
  tab.click(missed.button())
  tab.click(hook(missed.team, missed.points))
  tab.click(right_hook(tab, missed))
  read_board(tab)
  expect tab.texts(css(".coach .practicing")) == ["Hang at the total"]

  for passes in 0..3 {
    expect tab.texts(css(".skills .practicing")) == ["Hang at the total"]
    expect tab.count(css(".skills .practicing .lit")) == passes
    tab.click("Next end")
    count = count_by_eye(tab)
    tab.click(count.button())
    expect total_on_board(tab, count.team) > 0
    expect tab.is_visible(css(".hook-mark")) == (passes == 0)
    expect tab.is_visible("Practice: Hang at the total") == (passes < 2)
    tab.click(right_hook(tab, count))
    read_board(tab)
  }

  expect tab.texts(css(".skills .cleared")) == ["Hang at the total"]
  expect tab.texts(css(".skills h2")) == ["1 of 16 skills cleared"]
}

test "three faultless games make her ready for league night" {
  set_time_limit(120s)
  tab = open_tab("/")
  expect tab.texts(css(".skills h2")) == ["0 of 16 skills cleared"]
  for first_end in [1, 4, 1] {
    for end in first_end..=8 {
      play_end(tab)
      tab.click(if end == 8 { "Play another game" } else { "Next end" })
    }
  }

  expect tab.texts(css(".skills h2")) == ["Ready for league night"]
}
