import test_tabs { css, open_tab }
import ./player { play_end, total_on_board }

test "an end that a teammate hung isn't counted as hers" {
  teammates = End { ..End.opening(), is_players: false }
  expect summary([teammates, End.opening(), End.opening()])
    == "You got 2 of 2 ends right the first time."
  expect note_on(teammates) == "Hung by a teammate"
}

test "the review has each end's result, totals and mistakes" with test_tabs {
  set_time_limit(120s)
  tab = open_tab("/")
  tab.click("Red scores 3")
  var expected = List<Text>(), houses = List<Text>()
  for end in 1..=8 {
    expect not tab.is_visible("Review the game")
    if end > 1 { tab.click("Next end") }
    houses.push(tab.name_of(css("#house")))
    count = play_end(tab)
    result: Text = if count.points == 0 { "Blank end" } else { count.button() }
    (red, yellow) = (total_on_board(tab, "Red"), total_on_board(tab, "Yellow"))
    note = if end == 1 { "Remember: Stop at the opponent." } else { "Right the first time" }
    expected.push("{end}||{result}|{red}|{yellow}|{note}")
  }

  expect tab.is_visible("You got 7 of 8 ends right the first time.")
  tab.click("Review the game")
  expect tab.texts(css("tbody :is(th, td)")).join("|") == expected.join("|")
  for index, house in houses {
    expect tab.name_of(css("tbody tr:nth-of-type({index + 1}) .thumbnail")) == house
  }

  tab.click("Close")
  expect tab.count(css("table")) == 0
}

test "an end with several mistakes counts once, and lists them in teaching order" with test_tabs {
  set_time_limit(120s)
  tab = open_tab("/")
  for button in ["Red scores 3", "Yellow scores 1", "Red scores 2", "Yellow 2", "Red 2", "2"] {
    tab.click(button)
  }

  for _ in 2..=8 {
    tab.click("Next end")
    play_end(tab)
  }

  expect tab.is_visible("You got 7 of 8 ends right the first time.")
  tab.click("Review the game")
  expect tab.texts(css("tbody .warning"))
    == ["Remember: Nearest stone wins. Stop at the opponent. Use the scorer's row."]
}
