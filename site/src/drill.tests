import ./games { finish_end, finish_game, hang_card }
import ./samples { all_answers }
import ./score { Team }

test "a wrong answer holds up play until it's corrected, and earns no pass" {
  var drill = Drill()
  drill.call(:scored(:red, 3))
  drill.hang(:at(:red, 3))
  drill.advance(1)
  expect drill.stage == :counting and drill.current.mistakes() == [:past_opponent]

  drill.call(:scored(:red, 2))
  drill.hang(:at(:red, 1))
  expect drill.stage == :hanging and drill.board.ends.is_empty()

  drill.hang(:at(:red, 2))
  expect drill.board.ends == [:scored(:red, 2)]
  expect drill.learner.open == [:past_opponent, :hung_at_end]
  expect Confusion.all.all(confusion => drill.learner.streak(confusion) == 0)
}

test "each question earns its own pass, however the other went" {
  (miscounts, mishangs, misreads) = (each(false, true), each(false, true), each(false, true))
  var drill = Drill()
  if miscounts { drill.call(:scored(:yellow, 1)) }
  drill.call(:scored(:red, 2))
  if mishangs { drill.hang(:at(:yellow, 2)) }
  drill.hang(:at(:red, 2))
  if misreads { drill.read(:total(5)) }
  drill.read(:total(2))
  expect drill.learner.streak(:read_card_number) == if misreads { 0 } else { 1 }
  expect drill.learner.streak(:past_opponent) == if miscounts { 0 } else { 1 }
  expect drill.learner.streak(:hung_at_end) == if mishangs { 0 } else { 1 }
}

test "an answer that's given twice counts once" {
  var drill = Drill()
  for _ in 0..2 { drill.call(:blank) }
  for _ in 0..2 { drill.call(:scored(:red, 2)) }
  for _ in 0..2 { drill.hang(:blank) }
  for _ in 0..2 { drill.hang(:at(:red, 2)) }
  for _ in 0..2 { drill.read(:total(1)) }
  for _ in 0..2 { drill.read(:total(2)) }
  expect drill.current.mistakes() == [:wrong_scorer, :wrong_row, :read_card_number]
  expect drill.board.total(:red) == 2
}

test "hanging every card under Blank ends doesn't clear the mistake of doing so" {
  var drill = Drill()
  for seed in 0..4 {
    drill.advance(seed)
    drill.call(drill.score())
    drill.hang(:blank)
    finish_end(edit drill)
    expect drill.learner.open.size == 1
  }
}

test "a teammate starts her third game if the last mistake needs a card on the board" {
  var drill = Drill()
  for _ in 1..=2 { finish_game(edit drill) }
  cause = each(Confusion.all)
  drill.learner.miss(cause)
  drill.advance(each(0..10))
  needs_card =
    cause is :hung_at_points | :wrong_total | :missed_last_card | :misread_gap | :misread_row
  expect drill.end_number() == if needs_card { 2 } else { 1 }
  expect drill.posted.all(end => not end.is_players)
  hang_card(edit drill)
  expect drill.current.confusions_met().has(cause)
}

test "every second game begins at end 4, after three fair ends that earn her nothing" (seed: u32) {
  set_time_limit(120s)
  var drill = Drill()
  for first_end in [4, 1, 4] {
    finish_game(edit drill)
    before = copy drill.learner
    drill.advance(seed)
    expect drill.end_number() == first_end and drill.learner == before

    var lead = 0
    for end in drill.posted {
      :scored(team, points) = end.house.score() else panic("a teammate's end is blank")
      lead += if team == :red { points } else { -points }
      expect not end.is_players and points <= 4 and lead != 0
    }
  }
}

test "a player who makes no mistakes has cleared everything in three games" {
  first_seed = each(0..10) * 100
  var drill = Drill()
  for game in 0..3 { finish_game(edit drill, first_seed: first_seed + 10 * game) }
  expect Confusion.all.all(confusion => drill.learner.has_cleared(confusion))
}

type Number = Int where 1 <= it <= 16

// The guesses that a player makes on one end before she gets it right.
data Turn {
  call: Score?,
  hook: (Team, Number)?,
  tries_blank_rail: Bool,
  readings: [u8?; 2],
  seed: u32,
}

test "every end tests the latest mistake that hasn't been cleared" (turns: [Turn; 24]) {
  set_time_limit(120s)
  var drill = Drill(), uncleared = List<Confusion>()
  for turn in turns {
    if turn.call is some(call) { drill.call(call) }
    drill.call(drill.score())
    if turn.tries_blank_rail { drill.hang(:blank) }
    if turn.hook is some((team, number)) { drill.hang(:at(team, number)) }
    hang_card(edit drill)
    if uncleared.last() is some(latest) {
      end = drill.current
      expect latest == end.count_lesson
        or latest == end.hang_lesson
        or latest == end.reading?.lesson
    }

    for guess in turn.readings {
      answers = all_answers(drill.question() else break)
      if guess is some(index) { drill.read(answers[index % answers.size]) }
    }

    finish_end(edit drill)
    uncleared.append(drill.current.mistakes())
    uncleared.retain(cause => not drill.learner.has_cleared(cause))

    drill.advance(turn.seed)
  }
}

test "practicing the row through a whole game never asks about one end twice running" {
  first_seed = each(0..20) * 10
  var drill = Drill()
  finish_end(edit drill)
  for end in 2..=8 {
    before = drill.current.reading?.question
    drill.learner.miss(:misread_row)
    drill.advance(first_seed + end)
    finish_end(edit drill)
    expect drill.current.reading?.question is some(:past_end(_))
      and drill.current.reading?.question != before
  }
}

test "practicing blanks for seven ends doesn't leave a mistake with the hammer untested" {
  var drill = Drill()
  for _ in 1..=2 { finish_game(edit drill) }
  drill.learner.miss(:lost_hammer)
  drill.learner.miss(:misplaced_blank)
  drill.advance(0)
  while drill.end_number() < 8 {
    expect drill.score() == :blank
    drill.call(:blank)
    if drill.end_number() <= 4 { drill.hang(:at(:red, 16)) }
    finish_end(edit drill)
    expect drill.lesson() == :lost_hammer
    drill.advance(drill.end_number())
  }

  // Only the first of those blanks followed a scored end, so her third pass is in the next game.
  expect drill.learner.open == [:lost_hammer] and drill.learner.streak(:lost_hammer) == 2
  finish_end(edit drill)
  drill.advance(0)
  finish_end(edit drill)
  expect drill.learner.has_cleared(:lost_hammer)
}

test "the hammer gets a teammate's end only if her own first end would be blank" {
  var drill = Drill()
  for _ in 1..=2 { finish_game(edit drill) }
  latest = each(Confusion.all.filter(one => is_ready_to_test(one, Board())))
  for cause in [Confusion.lost_hammer, Confusion.misplaced_blank, latest] {
    drill.learner.miss(cause)
  }

  drill.advance(0)
  expect drill.end_number() == if drill.score() == :blank { 2 } else { 1 }
}

test "a latest mistake with blanks makes end 6 blank, and an earlier one waits" (seed: u32) {
  is_latest = each(false, true)
  var drill = Drill()
  for end in 1..=8 {
    finish_end(edit drill)
    if end == 5 {
      drill.learner.miss(:misplaced_blank)
      if not is_latest { drill.learner.miss(:past_opponent) }
    }

    if end < 8 { drill.advance(Int(seed) + end) }
  }

  expect (drill.board.ends[5] == :blank) == is_latest
  expect drill.board.ends.count(score => score is :scored(_, 5..=8))
    == if is_latest { 0 } else { 1 }
}

test "hanging at the points all game long doesn't use up the room for a big end" (seed: u32) {
  var drill = Drill()
  for end in 2..=8 {
    finish_end(edit drill)
    drill.learner.miss(:hung_at_points)
    drill.advance(Int(seed) + end)
    expect drill.current.hang_lesson == :hung_at_points
    expect (drill.score() is :scored(_, 5..=8)) == (end == 6)
  }
}
