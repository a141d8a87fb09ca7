// What she can see on a phone without scrolling.
import test_tabs { BrowserTab, css, open_blank_tab }
import ./player { Count, count_by_eye, play_end }

with test_tabs

data Screen { width: Int, height: Int }

const upright = Screen { width: 375, height: 667 }
const sideways = Screen { width: 667, height: 375 }

fn open_phone(screen: Screen) -> BrowserTab {
  tab = open_blank_tab()
  tab.add_touch_screen()
  tab.set_reduced_motion(true)
  tab.resize(screen.width, screen.height)
  tab.visit("/")
  tab
}

// Those of the selectors that match something that isn't wholly on the screen. One that matches
// nothing visible fails the test.
fn cut_off(tab: BrowserTab, screen: Screen, selectors: [Text]) -> List<Text> {
  selectors.filter(selector => tab.bounding_boxes(css(selector)).any(box => {
    (right, bottom) = (box.x + box.width, box.y + box.height)
    box.x < 0.0 or box.y < 0.0 or right > F64(screen.width) or bottom > F64(screen.height)
  }))
}

test "held sideways, the first screen has the house, the question and every answer" {
  tab = open_phone(sideways)
  expect tab.texts(css(".pad button")).size == 17
  expect cut_off(tab, sideways, ["#house", ".coach h2", ".pad button"]) == []
}

test "held sideways, a wrong hook's explanation shows with the board and the card" {
  tab = open_phone(sideways)
  for button in ["Red scores 2", "Red 5"] { tab.click(button) }
  expect cut_off(tab, sideways, [".board", ".advice.tone-wrong", "#card-in-hand"]) == []
}

test "held upright, two wrong calls and their close-ups push no answer off the screen" {
  tab = open_phone(upright)
  for _ in 1..=2 {
    play_end(tab)
    tab.click("Next end")
  }

  count = count_by_eye(tab)
  tab.click("Red scores 8")
  tab.click(Count { ..count, points: count.points - 1 }.button())
  expect tab.is_visible(css(".close-up")) and tab.texts(css(".pad button")).size == 17
  expect cut_off(tab, upright, ["#house", ".reason", ".giveaway", ".pad button"]) == []
}

test "the rows of both halves of the board are named" {
  tab = open_phone(each(upright, sideways))
  expect tab.texts(css(".names .team-red")) == ["R", "R"]
  expect tab.texts(css(".names .team-yellow")) == ["Y", "Y"]
}
