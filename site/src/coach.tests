import json
import test_tabs { BrowserTab, css, open_tab }
import ./games { finish_game, game_with_blank_start }
import ./player {
  advice_shown, count_by_eye, hook, open_skills, play_end, read_board, right_hook, total_on_board,
}
import ./saves { open_saved, saved_text }

with test_tabs

test "a wrong call is explained, and a second one is given the answer" {
  tab = open_tab("/")
  tab.double_click("Red scores 3")
  expect advice_shown(tab).contains("counted past Yellow's nearest stone. Red has 3 in the house")
  expect tab.texts(css(".giveaway")).is_empty() and tab.is_disabled("Red 3")

  tab.click("Yellow scores 2")
  expect advice_shown(tab).contains("The stone nearest the center is Red's")
  expect tab.texts(css(".giveaway")) == ["Red scores 2. Choose that to go on."]
  tab.click("Red scores 2")
  expect tab.texts(css(".giveaway")).is_empty()
}

test "an extra point on the opening end isn't blamed on the distant guard" {
  tab = open_tab("/")
  tab.click("Red scores 4")
  expect open_skills(tab) == ["One stone, one point"]
  expect advice_shown(tab).contains("Red has 3 in or touching the rings")
  expect advice_shown(tab).contains("Each stone that counts is worth one point")
}

test "counting all of Red's stones in the opening house is counting past the opponent" {
  tab = open_tab("/")
  tab.click("Red scores 3")
  expect open_skills(tab) == ["Stop at the opponent"]
}

test "a wrong hook is explained, and a second one is given the answer" {
  tab = open_tab("/")
  answer = "Red had 0 and scored 2, so card 1 hangs at 2 in Red's row."
  tab.click("Red scores 2")
  tab.click("Red 1")
  expect advice_shown(tab).contains("The card already says that it's end 1.")
  tab.click("Blank ends")
  expect tab.texts(css(".giveaway")) == [answer]
  for button in ["Red 2", "2"] { tab.click(button) }
  expect advice_shown(tab) == answer and tab.is_visible("That's it")
}

test "going back to an earlier wrong hook brings back its explanation" {
  tab = open_tab("/")
  for button in ["Red scores 2", "Yellow 2", "Red 5", "Yellow 2"] { tab.click(button) }
  expect advice_shown(tab).starts_with("That's Yellow's row, and Red scored.")
}

test "someone who is stuck on every question of a game is given each true answer" {
  set_time_limit(120s)

  // Her slips on a blank end bring another, and those on a scored end never do.
  is_blank = each(false, true)
  tab = if is_blank { open_saved(game_with_blank_start()) } else { open_tab("/") }
  var scorers = Set<Text>()
  for end in 1..=8 {
    if end > 1 { tab.click("Next end") }
    count = count_by_eye(tab)
    (team, points) = (count.team, count.points)
    scorers.add(team)
    for row in ["Red", "Yellow"] { tab.click("{row} scores {if points == 8 { 7 } else { 8 }}") }
    expect tab.texts(css(".giveaway")) == ["{count.button()}. Choose that to go on."]
    expect tab.count(css(".rank")) == points
    expect tab.count(css(".rank.team-{team.lower_ascii()}")) == points

    tab.click(count.button())
    result: Text = if points == 0 { "Blank end" } else { count.button() }
    expect player.headline(tab) == "{result}. Where does card {end} hang?"
    expect tab.texts(css("#card-in-hand")) == ["{end}"]
    had = total_on_board(tab, team)
    for row in ["Red", "Yellow"] {
      tab.click(hook(row, if had + points == 16 { 15 } else { 16 }))
    }

    answer = if points == 0 {
      "Nobody scored, so card {end} hangs under Blank ends."
    } else {
      "{team} had {had} and scored {points}, so card {end} hangs at {had + points} in {team}'s row."
    }

    expect tab.texts(css(".giveaway")) == [answer]
    tab.click(right_hook(tab, count))
    read_board(tab)
    expect advice_shown(tab) == answer and tab.is_visible("That's it")
  }

  expect if is_blank { scorers.has("Nobody") } else { scorers.has("Red") and scorers.has("Yellow") }
}

test "the recap lists the end's three lessons, and any other confusion that she showed" {
  tab = open_tab("/")
  tab.click("Yellow scores 1")
  play_end(tab)
  expect tab.texts(css(".recap .skill")) == [
    "Nearest stone wins",
    "Stop at the opponent",
    "The card is the end",
    "Read the painted number",
  ]
}

test "the rule is repeated for two ends after a mistake, and then no more" {
  tab = open_tab("/")
  tab.click("Red scores 3")
  rule = "Count outward from the center, and stop at the other team's first stone."
  for expected in [rule, rule, ""] {
    play_end(tab)
    tab.click("Next end")
    expect advice_shown(tab) == expected
  }
}

fn open_second_game() -> BrowserTab {
  var drill = Drill()
  finish_game(edit drill)
  tab = open_saved(drill)
  tab.click("Play another game")
  tab
}

test "she's told that a teammate began her second game, whose ends stay out of her tally" {
  tab = open_second_game()
  tab.reload()
  expect tab.texts(css(".words p")) == [
    "A teammate hung the first three ends. The board is yours from here.",
    "No hints on this one. Take your time.",
  ]
  for end in 4..=8 {
    if end > 4 { tab.click("Next end") }
    play_end(tab)
  }

  expect tab.is_visible("You got 5 of 5 ends right the first time.")
  tab.click("Play another game")
  expect tab.count(css(".board .end-card")) == 0 and tab.is_visible("End 1 of 8")
}

test "starting over in a second game gives a first one" {
  tab = open_second_game()
  for button in ["Start over", "Erase my progress"] { tab.click(button) }
  expect saved_text(tab) == json.encode(Drill())
}

test "after hanging the last end at its points, she takes over a game that has begun" {
  set_time_limit(120s)
  tab = open_second_game()
  for _ in 4..=7 {
    play_end(tab)
    tab.click("Next end")
  }

  count = count_by_eye(tab)
  tab.click(count.button())
  tab.click(hook(count.team, count.points))
  tab.click(right_hook(tab, count))
  read_board(tab)
  tab.click("Play another game")
  notice = "A teammate hung the first end. The board is yours from here."
  expect tab.is_visible(notice) and tab.is_visible("End 2 of 8")
  expect tab.texts(css(".board .end-card")) == ["1"]
  play_end(tab)
  expect not tab.is_visible(notice)
}
