import test_tabs { css, open_blank_tab, open_tab }
import ./player { cards }

with test_tabs

test "the card can be dragged to a hook, and is judged where it's dropped" {
  tab = open_tab("/")
  tab.set_reduced_motion(true)
  tab.click("Red scores 2")
  for (target, verdict) in [
    (css("#house"), "Now for the backward part"),
    (css("#hook-yellow-2"), "Not quite. Try again"),
    (css("#hook-red-2"), "Your card is right. Now read the board."),
  ] {
    expect cards(tab, "Red").is_empty()
    tab.hover(css("#card-in-hand"))
    tab.pointer_down()
    tab.point_at(target, 25.0, 25.0)
    tab.pointer_up()
    expect tab.is_visible(verdict) and tab.count(css(".held")) == 0
  }

  expect cards(tab, "Red") == [("1", 2)]
}

test "a drag that's interrupted isn't an answer, and the card can be picked up again" {
  tab = open_blank_tab()
  tab.add_touch_screen()
  tab.set_reduced_motion(true)
  tab.visit("/")
  tab.tap("Red scores 2")
  tab.finger_down(css("#card-in-hand"), 30.0, 35.0)
  tab.finger_move("Red 5", 25.0, 25.0)
  expect tab.count(css(".held")) == 1
  tab.cancel_touch()
  expect tab.count(css(".held")) == 0 and tab.is_visible("Now for the backward part")

  tab.finger_down(css("#card-in-hand"), 30.0, 35.0)
  tab.finger_move("Red 2", 25.0, 25.0)
  tab.finger_up()
  tab.tap("2")
  expect cards(tab, "Red") == [("1", 2)] and tab.is_visible("Right the first time")
}
