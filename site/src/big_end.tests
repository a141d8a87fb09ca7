// The big sixth end, from the deal to the page.
import random
import test_tabs { css, open_tab }
import ./drill { Drill }
import ./games { big_sixth_end, finish_carelessly, finish_end, finish_game, hang_card, sixth_end }
import ./house { House, Stone }
import ./player { advice_shown, cards, headline, hook, open_skills, play_end, read_board }
import ./samples { house_of }
import ./saves { open_saved }
import ./score { Score, Team }

const eight_ender = "An eight-ender! Most curlers never see one."

test "in each of her first two games, end 6 is big, and nothing announces it" with test_tabs {
  set_time_limit(120s)
  tab = open_tab("/")
  for first_end in [1, 4] {
    for end in first_end..=8 {
      if end == 6 {
        expect headline(tab) == "Who scores, and how many?"
        expect tab.texts(css(".words p")) == ["No hints on this one. Take your time."]
      }

      expect (play_end(tab).points >= 5) == (end == 6)
      tab.click(css(".primary.next"))
    }
  }
}

test "over 1,000 faultless games each team gets every size, with most 5s and fewest 8s" {
  set_time_limit(5m)
  starts_over = each(false, true)
  var drill = Drill(), sixth_ends = List<Score>()
  for game in 0..1000 {
    if starts_over { drill = Drill() }
    finish_game(edit drill, first_seed: 10 * game)
    for index, score in drill.board.ends { expect (score is :scored(_, 5..=8)) == (index == 5) }
    sixth_ends.push(drill.board.ends[5])
  }

  for team in Team.all {
    for points in 5..=8 { expect sixth_ends.has(:scored(team, points)) }
  }

  counts = [5, 6, 7, 8].map(size => sixth_ends.count(score => score is :scored(_, n) and n == size))
  expect counts[1..].all(count => count < counts[0]) and counts[..3].all(count => count > counts[3])
}

test "in 1,000 second games, hanging card 4 one hook out never costs the big end" {
  set_time_limit(5m)
  for game in 0..1000 {
    var drill = Drill()
    finish_game(edit drill, first_seed: 20 * game)
    drill.advance(game)
    if drill.score() is :scored(team, points) {
      right = drill.board.total(team) + points
      drill.call(drill.score())
      drill.hang(:at(team, if game % 2 == 0 and right > 1 { right - 1 } else { right + 1 }))
    }

    finish_game(edit drill, first_seed: 20 * game + 10)
    expect drill.board.ends[5] is :scored(_, 5..=8)
  }
}

test "in 1,000 careless games, end 6 is big, or blank if her latest mistake is with blanks" {
  set_time_limit(5m)
  var drill = Drill(), rng = random.new(1), games = 0, blanks = 0
  while games < 1000 {
    finish_carelessly(edit drill, edit rng)
    if drill.is_game_over() { games += 1 }
    drill.advance(rng.below(1 << 32))
    if drill.end_number() != 6 { continue }
    needs_blank = drill.learner.open.last() == :misplaced_blank
    expect if needs_blank { drill.score() == :blank } else { drill.score() is :scored(_, 5..=8) }
    if needs_blank { blanks += 1 }
  }

  expect blanks > 0
}

// Five Yellow stones are nearer than Red's nearest, and a sixth is in the rings beyond it.
fn yellow_five() -> House {
  var stones = [20, 45, 70, 90, 110, 160].map(distance => Stone {
    team: :yellow,
    distance,
    bearing: distance * 5 % 360,
  })

  stones.push(Stone { team: :red, distance: 135, bearing: 0 })
  house_of(stones)
}

test "a wrong call on a five has one of the usual causes" with test_tabs {
  (call, skill) = each(
    ("Yellow scores 6", "Stop at the opponent"),
    ("Yellow scores 4", "One stone, one point"),
    ("Red scores 1", "Nearest stone wins"),
  )
  tab = open_saved(sixth_end(yellow_five()))
  tab.click(call)
  expect open_skills(tab) == [skill]
  tab.click("Yellow scores 5")
  expect headline(tab) == "Yellow scores 5. Where does card 6 hang?"
}

test "a wrong hook for a five has one of the usual causes, and is counted out" with test_tabs {
  (number, skill) = each(
    (5, "Hang at the total"),
    (6, "The card is the end"),
    (11, "Add to their own total"),
    (8, "One point, one hook"),
  )
  tab = open_saved(sixth_end(yellow_five()))
  tab.click("Yellow scores 5")
  tab.click(hook("Yellow", number))
  expect open_skills(tab) == [skill]
  for point in 1..=5 { expect tab.texts(hook("Yellow", 4 + point)) == ["+{point}"] }

  tab.click(hook("Yellow", 9))
  read_board(tab)
  expect headline(tab) == "The board reads Red 6, Yellow 9."
  expect cards(tab, "Yellow") == [("2", 1), ("5", 4), ("6", 9)]
}

// The same game, once end 8's reading asks about end 6.
fn looking_back_at_the_five() -> Drill {
  for seed in 0..100 {
    var drill = sixth_end(yellow_five())
    for _ in 6..=7 {
      finish_end(edit drill)
      drill.advance(seed)
    }

    hang_card(edit drill)
    if drill.question() == :past_end(6) { return drill }
  }

  panic("it was never asked about")
}

test "a five is later read from its gap" with test_tabs {
  tab = open_saved(looking_back_at_the_five())
  expect headline(tab) == "Who scored in end 6, and how many?"
  tab.click("Yellow scores 6")
  expect open_skills(tab) == ["Points are the gap"]
  expect advice_shown(tab).ends_with("With card 6, Yellow went from 4 to 9.")
  expect tab.texts(css(".ringed")) == ["5", "6"] and tab.count(css(".team-yellow .hook.lit")) == 5
  tab.click("Yellow scores 5")
  expect tab.is_visible("Yellow scored 5 in end 6.")
}

test "an eight-ender is numbered to 8, and named only once it's finished" with test_tabs {
  tab = open_saved(big_sixth_end(8))
  expect not tab.has_text(css("body"), "eight-ender")
  tab.click("Yellow scores 8")
  expect tab.texts(css(".rank.team-yellow")) == List.filled_by(8, index => "{index + 1}")
  expect not tab.has_text(css("body"), "eight-ender")

  tab.click(hook("Yellow", 12))
  expect cards(tab, "Yellow").last() == ("6", 12) and not tab.has_text(css("body"), "eight-ender")
  if each(false, true) {
    tab.click(css(".pad button", text: "16"))
    expect tab.count(css(".tone-wrong")) == 1 and not tab.has_text(css("body"), "eight-ender")
  }

  read_board(tab)
  expect tab.is_visible(eight_ender)
  tab.reload()
  expect tab.is_visible(eight_ender)

  tab.click("Next end")
  expect not tab.is_visible(eight_ender)
  play_end(tab)
  expect not tab.is_visible(eight_ender)
}

test "a smaller big end isn't called an eight-ender" with test_tabs {
  tab = open_saved(big_sixth_end(each(5..=7)))
  play_end(tab)
  expect tab.is_visible("Next end") and not tab.has_text(css("body"), "eight-ender")
}
