import test_tabs { css, open_tab, wait }
import ./player { cards }

test "the arrows stay on the board, and reach the blank ends from either side" {
  expect hook_after_key(:at(:yellow, 16), "ArrowRight") == :blank
  expect hook_after_key(:at(:yellow, 1), "ArrowLeft") == :blank
  expect hook_after_key(:blank, "ArrowRight") == :blank
  expect hook_after_key(:blank, "ArrowLeft") == :at(:red, 16)
  expect hook_after_key(none, "ArrowDown") == :at(:yellow, 1)
  expect hook_after_key(:blank, "Enter") is none
}

test "an end can be played with the keys alone" with test_tabs {
  tab = open_tab("/")
  for key in ["n", "y", "3"] { tab.press(key) }
  expect tab.texts(css(".team-yellow .tried, .blank.tried")) == ["3", "Nobody scores"]

  for key in ["r", "2", "down", "right", "up"] { tab.press(key) }
  expect tab.is_focused("Red 2")
  tab.press("enter")
  expect cards(tab, "Red") == [("1", 2)]
  tab.press("enter")
  expect tab.is_visible("End 2 of 8")
}

test "keys that are pressed in a dialog aren't answers" with test_tabs {
  tab = open_tab("/")
  tab.click("Start over")
  tab.press("n")
  tab.click("Keep playing")
  expect tab.count(css(".tried")) == 0
}

test "the team that she chose last waits for its points" with test_tabs {
  tab = open_tab("/")
  for key in ["y", "r"] { tab.press(key) }
  wait(10s)
  tab.press("2")
  expect tab.is_visible("Red scores 2. Where does card 1 hang?")
  tab.click("Red 2")
  expect tab.is_visible("Right the first time")
}

test "Escape takes back her choice of a team" with test_tabs {
  tab = open_tab("/")
  for key in ["r", "escape", "2"] { tab.press(key) }
  expect tab.is_visible("Who scores, and how many?") and tab.count(css(".tried")) == 0
}
