import test_tabs { css, open_tab }
import ./player { drawn_distances }

with test_tabs

test "the opening house is drawn to scale, and described for a screen reader" {
  tab = open_tab("/")
  expect drawn_distances(tab, "Red").map(cm => cm.round()) == [28.0, 78.0, 156.0, 240.0]
  expect drawn_distances(tab, "Yellow").map(cm => cm.round()) == [112.0, 128.0, 238.0]
  expect tab.attribute(css("#house .twelve-foot"), "r") == "183"
  expect tab.count(css(`#house .rim[r="15"]`)) == 7
  expect tab.attribute(css("#house"), "aria-label")
    == "The stones, from the center outward: Red in the rings, Red in the rings, "
      + "Yellow in the rings, Yellow in the rings, Red in the rings, "
      + "Yellow short of the rings, Red short of the rings."
}

test "a wrong call is struck out, and the right one is taken" {
  tab = open_tab("/")
  tab.click("Red scores 3")
  expect tab.texts(css(".tried")) == ["3"]
  tab.click("Red scores 2")
  expect not tab.is_visible("Red scores 3")
}
