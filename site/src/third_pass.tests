// Which right answers clear a mistake with the hammer or the gap, and how soon she's asked for one.
import random
import test_tabs { css, open_tab }
import ./drill { Drill }
import ./games { finish_carelessly, finish_end, game_of, hang_card }
import ./player {
  cleared_skills, count_and_hang, headline, open_passes, open_skills, read_board, score_on_board,
}
import ./reading { Answer }
import ./saves { open_saved }
import ./score { Points }

// Someone whose one open mistake is this, and who has passed it this many times since.
fn practicing(mistake: Confusion, passes: Int) -> Learner {
  var learner = Learner()
  learner.miss(mistake)
  for _ in 0..passes { learner.pass(mistake) }
  learner
}

test "a slip with the hammer is cleared after a scored end and one blank, and not before"
    with test_tabs {
  set_time_limit(120s)
  var learner = Learner()
  for other in Confusion.all.filter(one => one != :lost_hammer) { learner.pass(other) }
  tab = open_saved(
    game_of(
      [
        :scored(:red, 2), :scored(:red, 2), :scored(:yellow, 2), :scored(:red, 1),
        :scored(:yellow, 2),
        :scored(:yellow, 7), :blank,
      ],
      learner,
    )
  )
  expect headline(tab) == "Who has the hammer in end 8?"
  for team in ["Yellow", "Red"] { tab.click(team) }

  for played in 0..6 {
    expect open_skills(tab) == ["Follow the hammer"] and open_passes(tab) == min(played, 2)
    tab.click(css(".primary.next"))
    count_and_hang(tab)
    expect tab.is_visible(css(".ringed")) == (played == 0)
    expect tab.is_visible("Practice: Follow the hammer") == (played < 2)
    end = headline(tab).cut_text(" the hammer in end ").1?.strip_suffix("?")?.to_int()
      else panic("it isn't about the hammer")
    read_board(tab)

    follows_one_blank = end > 2
      and score_on_board(tab, "{end - 2}").points > 0
      and score_on_board(tab, "{end - 1}").points == 0
    is_cleared = cleared_skills(tab).has("Follow the hammer")
    expect is_cleared == (played >= 2 and follows_one_blank)
    if is_cleared { break }
  }

  expect open_skills(tab) == [] and open_passes(tab) == 0
}

test "the hammer's third pass waits for the big end, whose own question doesn't give it"
    with test_tabs {
  var drill = game_of(
    [:scored(:red, 2), :scored(:yellow, 1), :blank, :scored(:red, 1), :scored(:yellow, 3)],
    practicing(:lost_hammer, 1),
  )
  finish_end(edit drill)
  tab = open_saved(drill)
  expect open_skills(tab) == ["Follow the hammer"] and open_passes(tab) == 2

  tab.click("Next end")
  expect count_and_hang(tab).points >= 5 and headline(tab) == "Who has the hammer in end 7?"
  expect tab.is_visible("No hints on this one. Take your time.")
  read_board(tab)
  expect tab.is_visible("Right the first time")
    and open_skills(tab) == ["Follow the hammer"]
    and open_passes(tab) == 2
  tab.reload()
  expect open_skills(tab) == ["Follow the hammer"] and open_passes(tab) == 2
}

test "the hammer's third pass needs no blank if the skill isn't open" with test_tabs {
  var learner = Learner()
  for _ in 0..2 { learner.pass(:lost_hammer) }
  tab = open_saved(game_of([:scored(:red, 1)], learner))
  expect headline(tab) == "Who has the hammer in end 2?"
  tab.click("Yellow")
  expect cleared_skills(tab) == ["Follow the hammer"]
}

test "a blank end 7 gives the hammer a pass before end 8, and another after it" with test_tabs {
  ends: List<Score> = [
    :scored(:red, 2), :scored(:yellow, 1), :scored(:red, 1), :scored(:yellow, 3), :scored(:red, 2),
    :scored(:yellow, 5), :blank,
  ]
  tab = open_saved(game_of(ends, practicing(:lost_hammer, 1)))
  expect headline(tab) == "Who has the hammer in end 8?"
  tab.click("Red")
  expect open_skills(tab) == ["Follow the hammer"] and open_passes(tab) == 2

  tab.click("Next end")
  count_and_hang(tab)
  expect headline(tab) == "Who had the hammer in end 8?"
  tab.click("Red")
  expect cleared_skills(tab) == ["Follow the hammer"]
}

// Card 4 is the only one that isn't its team's first, and it hangs at Yellow 4.
const one_gap: List<Score> = [:scored(:yellow, 2), :blank, :scored(:red, 1), :scored(:yellow, 2)]

test "a team's first card doesn't give the gap its third pass" with test_tabs {
  tab = open_saved(game_of(one_gap, practicing(:misread_gap, 2)))
  expect ["Who scored in end 1, and how many?", "Who scored in end 3, and how many?"].has(
    headline(tab)
  )
  read_board(tab)
  expect tab.is_visible("Right the first time")
    and open_skills(tab) == ["Points are the gap"]
    and open_passes(tab) == 2
}

test "a team's second card clears the gap, or starts it over" with test_tabs {
  tab = open_saved(game_of(one_gap + [Score.scored(:red, 2)], practicing(:misread_gap, 2)))
  expect headline(tab) == "Who scored in end 4, and how many?"
  expect tab.is_visible("No hints on this one. Take your time.")
  if each(true, false) {
    tab.click("Yellow scores 2")
    expect cleared_skills(tab) == ["Points are the gap"]
  } else {
    tab.click("Yellow scores 4")
    expect open_skills(tab) == ["Points are the gap"] and open_passes(tab) == 0
  }
}

test "the page never promises that any three right answers will do" with test_tabs {
  tab = open_tab("/")
  tab.click("How it works")
  for place in [css(".skills"), css("dialog")] {
    expect tab.has_text(place, "the last must follow a scored end and one blank")
    expect tab.has_text(place, "it must be about a team's second or later card")
  }
}

// The answer of someone who passes the hammer on every blank.
fn hammer_habit(ends: [Score], question: Question) -> Answer? {
  :hammer(end) = question else return none
  var holder = Team.red
  for score in ends[..end - 1] {
    holder = if score is :scored(team, _) { team.other() } else { holder.other() }
  }

  :hammer(holder)
}

// The answer of someone who gives the painted number as an end's points, or guesses wrong
// if that has no button.
fn gap_habit(ends: [Score], question: Question) -> Answer? {
  :past_end(end) = question else return none
  :scored(team, _) = ends[end - 1] else return none
  painted = ends[..end].sum(score => score.points_for(team))
  :score(
    :scored(team, Points.of(painted) else if ends[end - 1] == :scored(team, 1) { 2 } else { 1 })
  )
}

fn habitual_answer(skill: Confusion, drill: Drill) -> Answer? {
  (ends, question) = (drill.board.ends, try drill.question())
  if skill == :lost_hammer { hammer_habit(ends, question) } else { gap_habit(ends, question) }
}

test "of 300 players who keep their habit for three games, none who slips is then cleared" {
  set_time_limit(5m)
  skill = each(Confusion.lost_hammer, Confusion.misread_gap)
  var slipped = 0
  for player in 0..300 {
    var drill = Drill(), has_slipped = false, games = 0, rng = random.new(player)
    while games < 3 {
      drill.advance(rng.below(1 << 32))
      hang_card(edit drill)
      if habitual_answer(skill, drill) is some(answer) { drill.read(answer) }

      finish_end(edit drill)
      if drill.current.mistakes().has(skill) { has_slipped = true }
      expect drill.learner.open.has(skill) == has_slipped
      if drill.is_game_over() { games += 1 }
    }

    if has_slipped { slipped += 1 }
  }

  expect slipped > 100
}

// Whether she's being asked a question that rule 6 lets give the third pass.
fn may_clear(drill: Drill) -> Bool {
  ends = drill.board.ends
  match drill.question() {
    some(:hammer(end)) => end > 2 and ends[end - 3] != :blank and ends[end - 2] == :blank
    some(:past_end(end)) =>
      ends[end - 1] is :scored(team, _) and ends[..end - 1].any(score => score.points_for(team) > 0)
    else => false
  }
}

// Plays on from a latest mistake without another, and follows the skill until it's cleared.
fn expect_cleared_in_six_ends(start: Drill, skill: Confusion, first_seed: Int) {
  var drill = copy start
  for played in 0..6 {
    passes = drill.learner.streak(skill)
    drill.advance(first_seed + played)
    expect (drill.score() is :scored(_, 5..=8)) == (drill.end_number() == 6)
    hang_card(edit drill)
    expect drill.lesson() == skill

    is_held_back = passes == 2 and not may_clear(drill)
    finish_end(edit drill)
    expect drill.learner.streak(skill) == if is_held_back { 2 } else { passes + 1 }
    if drill.learner.has_cleared(skill) { break }
  }

  expect drill.learner.has_cleared(skill)
}

test "whatever went before, a latest mistake clears in six ends, and the big end stays" {
  set_time_limit(5m)
  skill = each(Confusion.lost_hammer, Confusion.misread_gap)
  var rng = random.new(1), ends_slipped_in = Set<(Bool, Int)>()
  for _ in 0..150 {
    var drill = Drill()
    for _ in 0..26 {
      finish_carelessly(edit drill, edit rng)
      if drill.learner.open.last() == skill and drill.learner.streak(skill) == 0 {
        ends_slipped_in.add((drill.is_takeover, drill.end_number()))
        expect_cleared_in_six_ends(drill, skill, rng.below(1 << 32))
      }

      drill.advance(rng.below(1 << 32))
    }
  }

  for end in 2..=8 { expect ends_slipped_in.has((false, end)) }
  for end in 4..=8 { expect ends_slipped_in.has((true, end)) }
}
