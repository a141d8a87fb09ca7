import test_tabs { css, open_tab }
import ./player {
  advice_shown, cleared_skills, count_by_eye, headline, hook, open_passes, open_skills, play_end,
  read_board, right_hook, total_on_board,
}

with test_tabs

// README.md takes a newcomer through these moves.
test "counting past the opponent on the opening end is practiced in end 2" {
  tab = open_tab("/")
  tab.click("Red scores 3")
  expect advice_shown(tab).contains("counted past Yellow's nearest stone")
  for button in ["Red scores 2", "Red 2", "2"] { tab.click(button) }
  expect headline(tab) == "The board reads Red 2, Yellow 0." and tab.is_visible("That's it")

  tab.click("Next end")
  expect tab.is_visible("Practice: Stop at the opponent")
  expect tab.count(css(".cutoff")) == 1 and tab.count(css(".arrow")) == 1
}

test "a mistake with another cause is practiced next, and leaves the first one's pass" {
  tab = open_tab("/")
  tab.click("Red scores 3")
  for _ in 1..=2 {
    play_end(tab)
    tab.click("Next end")
  }

  tab.click(if count_by_eye(tab).team == "Red" { "Yellow scores 1" } else { "Red scores 1" })
  play_end(tab)
  expect open_skills(tab) == ["Nearest stone wins", "Stop at the opponent"]
  expect tab.texts(css(".skills .practicing:has(.lit)")) == ["Stop at the opponent"]
  expect open_passes(tab) == 1

  tab.click("Next end")
  expect tab.is_visible("Practice: Nearest stone wins") and tab.count(css(".arrow")) == 1
}

test "hanging at the points is tested on the next three ends, with less help each time" {
  tab = open_tab("/")
  play_end(tab)
  tab.click("Next end")
  missed = count_by_eye(tab)
  tab.click(missed.button())
  tab.click(hook(missed.team, missed.points))
  tab.click(right_hook(tab, missed))
  read_board(tab)
  expect tab.texts(css(".coach .practicing")) == ["Hang at the total"]

  for passes in 0..3 {
    expect open_skills(tab) == ["Hang at the total"]
    expect open_passes(tab) == passes
    tab.click("Next end")
    count = count_by_eye(tab)
    tab.click(count.button())
    expect total_on_board(tab, count.team) > 0
    expect tab.is_visible(css(".hook-mark")) == (passes == 0)
    expect tab.is_visible("Practice: Hang at the total") == (passes < 2)
    tab.click(right_hook(tab, count))
    read_board(tab)
  }

  expect cleared_skills(tab) == ["Hang at the total"]
  expect tab.texts(css(".skills h2")) == ["1 of 16 skills cleared"]
}

test "three faultless games make her ready for league night" {
  set_time_limit(120s)
  tab = open_tab("/")
  expect tab.texts(css(".skills h2")) == ["0 of 16 skills cleared"]
  for first_end in [1, 4, 1] {
    for end in first_end..=8 {
      play_end(tab)
      tab.click(if end == 8 { "Play another game" } else { "Next end" })
    }
  }

  expect tab.texts(css(".skills h2")) == ["Ready for league night"]
}
