import json
import test_tabs { BrowserTab, css, open_tab }
import ./advice
import ./games { answer_right }
import ./player {
  advice_shown, cards, count_by_eye, drawn_distances, headline, open_skills, play_end, right_hook,
  right_reading,
}
import ./saves { open_saved, reload_with, save_text, saved_text }

with test_tabs

fn reload_with_edit(tab: BrowserTab, from: Str, to: Str) {
  text = saved_text(tab)
  expect text.contains(from)

  reload_with(tab, text.replace(from, to))
}

test "a reload keeps the game, and doesn't get her out of a correction" {
  tab = open_tab("/")
  play_end(tab)
  tab.click("Next end")
  tab.click("Nobody scores")
  (stones, words) = (drawn_distances(tab, "Red"), advice_shown(tab))

  tab.reload()
  expect drawn_distances(tab, "Red") == stones and advice_shown(tab) == words
  expect cards(tab, "Red") == [("1", 2)]
  expect open_skills(tab) == ["Nearest stone wins"]
}

test "two tabs share one game, and its card is hung once" {
  (first, second) = (open_tab("/"), open_tab("/"))
  first.click("Red scores 2")
  second.click("Red 2")
  expect cards(first, "Red") == [("1", 2)] and first.is_disabled("Red 4")
}

test "a tab that missed the other's answers can't hang the card again, or skip an end" {
  (first, second) = (open_tab("/"), open_tab("/", browser: "behind"))

  // The second tab's storage changes without its hearing, as a frozen tab's would.
  for tab in [first, second] { tab.click("Red scores 2") }
  for button in ["Red 2", "2", "Next end"] {
    first.click(button)
    text = saved_text(first)
    save_text(second, text, is_heard: false)
    second.click(button)
    expect saved_text(second) == text
    expect cards(second, "Red") == [("1", 2)] and second.screen() == first.screen()
  }
}

test "the right call in a tab that's behind isn't held against her" {
  (first, second) = (open_tab("/"), open_tab("/", browser: "behind"))
  for _ in 0..2 {
    play_end(first)
    first.click("Next end")
  }

  save_text(second, saved_text(first), is_heard: false)
  second.click(count_by_eye(second).button())
  expect open_skills(second) == [] and second.is_visible("End 3 of 8")
}

// A faultless player's game after this many calls, hooks, readings and presses of Next end.
fn game_after(steps: Int) -> Drill {
  var game = Drill()
  for step in 0..steps {
    if game.stage == :posted { game.advance(step) } else { answer_right(edit game) }
  }

  game
}

test "whatever a tab shows and however far it's behind, a press there only catches it up" {
  set_time_limit(120s)
  steps = each(0, 1, 2, 3, 28, 29, 30, 31)
  (shown, newest) = (game_after(steps), game_after(steps + each(1, 2, 3, 4, 32)))
  tab = open_saved(shown)
  save_text(tab, json.encode(newest), is_heard: false)
  tab.click(match shown.stage {
    :counting => count_by_eye(tab).button()
    :hanging => right_hook(tab, count_by_eye(tab))
    :reading => right_reading(tab) else panic("nothing is asked")
    :posted => css(".primary.next")
  })

  expect saved_text(tab) == json.encode(newest)
  expect tab.is_visible("End {newest.end_number()} of 8")
  expect headline(tab) == advice.headline(newest)
}

test "a save that breaks a rule isn't played from" {
  (from, to) = each((`["red",2]`, `["red",3]`), (`"distance":78`, `"distance":110`), (`{`, `[`))
  tab = open_tab("/")
  play_end(tab)
  reload_with_edit(tab, from, to)
  expect headline(tab) == "Who scores, and how many?" and cards(tab, "Red").is_empty()
}

test "a save that calls an end posted before its card is up isn't played from" {
  tab = open_tab("/")
  for _ in 0..each(0, 1) {
    play_end(tab)
    tab.click("Next end")
  }

  tab.click(count_by_eye(tab).button())
  reload_with_edit(tab, `"hanging"`, `"posted"`)
  expect headline(tab) == "Who scores, and how many?" and tab.is_visible("End 1 of 8")
  play_end(tab)
  expect cards(tab, "Red") == [("1", 2)]
}

const lost_notice = "Your saved progress couldn't be read, so this is a new game."

test "she's told when her save can't be read, until she plays on" {
  tab = open_tab("/")
  expect not tab.is_visible(lost_notice)
  play_end(tab)
  reload_with_edit(tab, `{`, `[`)
  expect tab.is_visible(lost_notice)
  play_end(tab)
  expect not tab.is_visible(lost_notice) and cards(tab, "Red") == [("1", 2)]
}

test "a save whose reading would make the page say something false isn't played from" {
  (from, to) = each(
    (`{"total":"red"}`, `{"total":"yellow"}`),
    (`{"total":1}`, `{"total":2}`),
    (`"cause":"read_card_number"`, `"cause":"missed_last_card"`),
    (`"lesson":"read_card_number"`, `"lesson":"wrong_row"`),
    (`"stage":"reading"`, `"stage":"hanging"`),
  )
  tab = open_tab("/")
  for button in ["Red scores 2", "Red 2", "1"] { tab.click(button) }
  reload_with_edit(tab, from, to)
  expect tab.is_visible(lost_notice)
}

test "whatever is cut from a save, she has her game or is told why not" {
  set_time_limit(120s)
  (tab, text) = (open_tab("/"), json.encode(game_after(5)))
  for start in 0..text.size by 37 {
    rest = text[min(start + 1 + start % 5, text.size)..]
    reload_with(tab, text[..start] + rest)
    expect tab.is_visible("End 2 of 8") != tab.is_visible(lost_notice)
  }
}

test "she can still play when the browser won't save" {
  tab = open_tab("/")
  tab.set_storage_full(true)
  play_end(tab)
  expect cards(tab, "Red") == [("1", 2)]
}

test "she can play on when the browser stops saving partway through a game" {
  tab = open_tab("/")
  play_end(tab)
  tab.set_storage_full(true)
  for _ in 0..2 {
    tab.click("Next end")
    play_end(tab)
  }

  expect tab.count(css(".board .end-card")) == 3
}

test "starting over asks first, and then forgets the game and the skills" {
  tab = open_tab("/")
  play_end(tab)
  tab.click("Start over")
  tab.click("Keep playing")
  expect cards(tab, "Red") == [("1", 2)] and tab.count(css(".skills .lit")) == 3

  tab.click("Start over")
  tab.click("Erase my progress")
  expect cards(tab, "Red").is_empty() and tab.count(css(".skills .lit")) == 0
}
