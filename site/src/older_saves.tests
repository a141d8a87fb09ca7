// Saves from older pages, with the oldest first. Each file in older_saves/ is just the text that
// its page wrote, so never edit one or make it afresh.
import json
import test_tabs { css }
import ./drill { Drill }
import ./player {
  advice_shown, cards, count_by_eye, drawn_distances, headline, hook, open_passes, open_skills,
  play_end,
}
import ./saves { open_saved_text }

// From the first release, with a wrong call behind her and a wrong hook still to put right.
const first_release: Str = embed "older_saves/first_release.json"

test "a save from the first release is read as the game that it was" {
  var drill = Drill()
  drill.call(:scored(:red, 3))
  drill.call(:scored(:red, 2))
  drill.hang(:at(:red, 1))
  expect json.try_decode<Drill>(first_release) == drill
}

test "a first-release save with a scored card tried at the side is still read" {
  from = `{"at":["red",1]},"cause":"hung_at_end"`
  saved = json.try_decode<Drill>(first_release.replace(from, `"blank","cause":"misplaced_blank"`))
  expect saved?.current.mistakes() == [:past_opponent, :misplaced_blank]
}

test "a save that would make the page say something false isn't read" {
  (from, to) = each(
    (`"hanging"`, `"posted"`),
    (`"hanging"`, `"counting"`),
    (`["past_opponent",0]`, `["past_opponent",3]`),
    (`"count_lesson":"past_opponent"`, `"count_lesson":"wrong_row"`),
    (`"hang_lesson":"hung_at_end"`, `"hang_lesson":"missed_biter"`),
    (`["red",3]`, `["red",2]`),
    (`["red",1]`, `["red",2]`),
    (`"cause":"past_opponent"`, `"cause":"missed_biter"`),
    (`"cause":"hung_at_end"`, `"cause":"wrong_row"`),
  )
  expect json.try_decode<Drill>(first_release.replace(from, to)) is none
}

// After Red 4 on the opening end, when a guard could still get the blame.
const guard_blamed: Str = embed "older_saves/guard_blamed.json"

test "a save that blames a guard opens in the middle of its correction" with test_tabs {
  tab = open_saved_text(guard_blamed)
  expect tab.texts(css(".team-red .tried")) == ["4"]
  expect open_skills(tab) == ["Close is still out"]
  expect advice_shown(tab).starts_with("It looks like you counted a stone that's off the rings.")
  tab.click("Red scores 2")
  expect headline(tab) == "Red scores 2. Where does card 1 hang?"
}

// From before there was reading, after Red 3 and Red 2 on the opening end, and then once its card
// was up.
const card_in_hand: Str = embed "older_saves/card_in_hand.json"
const card_up: Str = embed "older_saves/card_up.json"

test "a save from before reading opens with its card in hand, which then gets a reading"
    with test_tabs {
  tab = open_saved_text(card_in_hand)
  expect tab.texts(css("#card-in-hand")) == ["1"]
  expect open_skills(tab) == ["Stop at the opponent"]
  expect tab.is_visible("0 of 16 skills cleared")
  tab.click("Red 2")
  expect headline(tab) == "What's Red's total?"
}

test "an end that was posted before there was reading gets none, and is of a first game"
    with test_tabs {
  tab = open_saved_text(card_up)
  expect headline(tab) == "The board reads Red 2, Yellow 0."
  for end in 2..=8 {
    tab.click("Next end")
    expect tab.is_visible("End {end} of 8")
    play_end(tab)
  }

  tab.click("Play another game")
  expect tab.is_visible("End 4 of 8")
}

// A faultless second game from before there were big ends, in which Red is too far ahead for one.
const in_end_five: Str = embed "older_saves/in_end_five.json"
const in_end_six: Str = embed "older_saves/in_end_six.json"

test "a game that was saved in end 6 keeps its stones, and goes without a big end" with test_tabs {
  tab = open_saved_text(in_end_six)
  expect tab.is_visible("End 6 of 8")
  expect drawn_distances(tab, "Red").map(cm => cm.round()) == [89.0, 189.0, 233.0]
  expect drawn_distances(tab, "Yellow").map(cm => cm.round()) == [209.0, 230.0]
  expect play_end(tab).button() == "Red scores 2"
  for _ in 7..=8 {
    tab.click("Next end")
    expect play_end(tab).points <= 4
  }
}

test "a game that was saved in end 5 goes on to a big sixth end" with test_tabs {
  tab = open_saved_text(in_end_five)
  expect tab.is_visible("End 5 of 8") and play_end(tab).button() == "Red scores 2"
  tab.click("Next end")
  count = play_end(tab)
  expect count.team == "Yellow" and count.points >= 5
}

// A second game with end 5 finished, in which she hung card 4 one hook short.
const ten_to_nothing: Str = embed "older_saves/ten_to_nothing.json"

test "a game that was saved at Red 10, Yellow 0 practices the hooks on a big sixth end"
    with test_tabs {
  tab = open_saved_text(ten_to_nothing)
  expect cards(tab, "Red") == [("1", 3), ("2", 5), ("3", 6), ("4", 8), ("5", 10)]
  expect cards(tab, "Yellow").is_empty() and tab.count(css(".skills .lit")) == 28
  expect open_skills(tab) == ["One point, one hook"]

  tab.click("Next end")
  count = count_by_eye(tab)
  expect count.team == "Yellow" and 5 <= count.points <= 8
  tab.click(count.button())
  expect tab.is_visible("Practice: One point, one hook")
  tab.click(hook("Yellow", count.points))
  expect open_passes(tab) == 2
}
