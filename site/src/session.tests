import test_tabs { css, open_tab }
import ./player { advice_shown, cards, drawn_distances, headline, play_end }

with test_tabs

test "a reload keeps the game, and doesn't get her out of a correction" {
  tab = open_tab("/")
  play_end(tab)
  tab.click("Next end")
  tab.click("Nobody scores")
  (stones, advice) = (drawn_distances(tab, "Red"), advice_shown(tab))

  tab.reload()
  expect drawn_distances(tab, "Red") == stones and advice_shown(tab) == advice
  expect cards(tab, "Red") == [("1", 2)]
  expect tab.texts(css(".skills .practicing")) == ["Nearest stone wins"]
}

test "two tabs share one game, and its card is hung once" {
  (first, second) = (open_tab("/"), open_tab("/"))
  first.click("Red scores 2")
  second.click("Red 2")
  expect cards(first, "Red") == [("1", 2)] and first.is_disabled("Red 4")
}

test "a save that breaks a rule isn't played from" {
  (from, to) = each((`["red",2]`, `["red",3]`), (`"distance":78`, `"distance":110`), (`{`, `[`))
  tab = open_tab("/")
  play_end(tab)
  text = tab.stored(:local, "hang-the-score") else panic("nothing was saved")
  expect text.contains(from)

  tab.store(:local, "hang-the-score", text.replace(from, to))
  tab.reload()
  expect headline(tab) == "Who scores, and how many?" and cards(tab, "Red").is_empty()
}

test "she can still play when the browser won't save" {
  tab = open_tab("/")
  tab.set_storage_full(true)
  play_end(tab)
  expect cards(tab, "Red") == [("1", 2)]
}

test "starting over asks first, and then forgets the game and the skills" {
  tab = open_tab("/")
  play_end(tab)
  tab.click("Start over")
  tab.click("Keep playing")
  expect cards(tab, "Red") == [("1", 2)] and tab.count(css(".skills .lit")) == 2

  tab.click("Start over")
  tab.click("Erase my progress")
  expect cards(tab, "Red").is_empty() and tab.count(css(".skills .lit")) == 0
}
