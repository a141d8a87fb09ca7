// What the moves in drill.stet claim, in the order of play. `was` is the drill before a move, and
// `now` is the drill after it. None of this runs, and it's kept apart from the code that it checks.
import ./board { Hook }
import ./confusion { Confusion, diagnose_call, diagnose_hook, diagnose_reading }
import ./drill { Drill, Stage }
import ./end { End, WrongCall, WrongHook, has_score_for_lessons, tests_latest_mistake }
import ./house { House, counts_by_the_book }
import ./learner { Learner, is_one_miss, is_one_pass }
import ./plan { is_big, is_big_end_due }
import ./quiz { WrongAnswer, can_quiz }
import ./reading { Answer }
import ./score { Score, Team }

// At any point in a game.

spec fn counting_stones(house: House, team: Team) -> Int {
  house.stones.count(stone => stone.team == team and counts_by_the_book(stone, house.stones))
}

// From the stones to the board in one step, with none of the code's own counting or adding between.
pub proof fn totals_are_true(drill: Drill, team: Team) {
  claim if every end in drill.posted { end.house.score() returns _ } {
    drill.board.total(team) == drill.posted.sum(end => counting_stones(end.house, team))
  }
}

// How many times she has got the question in front of her wrong.
pub spec fn wrong_answers(drill: Drill) -> Int {
  match drill.stage {
    :counting => drill.current.wrong_calls.size
    :hanging => drill.current.wrong_hooks.size
    :reading => drill.current.wrong_readings().size
    :posted => 0
  }
}

// No end of this game but the sixth scores more than 4, whether it's hung or still on the ice.
pub spec fn is_big_only_in_sixth(drill: Drill) -> Bool {
  (drill.end_number() == 6 or not is_big(drill.score()))
    and every index in 0..drill.board.ends.size {
      index == 5 or not is_big(drill.board.ends[index])
    }
}

pub spec fn keeps_other_ends_small(was: Drill, now: Drill) -> Bool {
  if is_big_only_in_sixth(was) { is_big_only_in_sixth(now) } else { true }
}

// Calling the score.

pub spec fn call_changes_nothing_else(was: Drill, now: Drill) -> Bool {
  if was.stage != :counting { return identical(now, was) }
  identical(now.board, was.board)
    and identical(now.current, End { ..was.current, wrong_calls: now.current.wrong_calls })
}

// It's on record once, as the latest, and starts just its own cause over.
pub spec fn wrong_call_holds_up_play(was: Drill, now: Drill, call: Score) -> Bool {
  if was.stage != :counting or call == was.score() { return true }
  cause = diagnose_call(was.current.house, call) else return false
  others = was.current.wrong_calls.filter(wrong => wrong.call != call)
  now.stage == :counting
    and now.current.wrong_calls == others + [WrongCall { call, cause }]
    and is_one_miss(was.learner, now.learner, cause)
}

// It earns a pass in the count's lesson if it's her first, and otherwise nothing.
pub spec fn right_call_moves_on(was: Drill, now: Drill, call: Score) -> Bool {
  if was.stage != :counting or call != was.score() { return true }
  now.stage == :hanging
    and identical(now.current, was.current)
    and if was.current.wrong_calls.is_empty() {
      is_one_pass(was.learner, now.learner, was.current.count_lesson)
    } else {
      identical(now.learner, was.learner)
    }
}

// Hanging the card.

pub spec fn hang_changes_nothing_else(was: Drill, now: Drill) -> Bool {
  if was.stage != :hanging { return identical(now, was) }
  identical(now.current, End {
    ..was.current,
    wrong_hooks: now.current.wrong_hooks,
    reading: now.current.reading,
  })
}

spec fn is_right_hook(was: Drill, hook: Hook) -> Bool {
  was.stage == :hanging and hook == was.board.hook_for(was.score())
}

// It's on record once, as the latest, and starts just its own cause over.
pub spec fn wrong_hook_holds_up_play(was: Drill, now: Drill, hook: Hook) -> Bool {
  if was.stage != :hanging or is_right_hook(was, hook) { return true }
  cause = diagnose_hook(was.board, was.score(), hook) else return false
  others = was.current.wrong_hooks.filter(wrong => wrong.hook != hook)
  now.stage == :hanging
    and identical(now.board, was.board)
    and now.current.wrong_hooks == others + [WrongHook { hook, cause }]
    and is_one_miss(was.learner, now.learner, cause)
}

// It earns a pass in the board's lesson if it's her first, however the count went.
pub spec fn right_hook_posts_card(was: Drill, now: Drill, hook: Hook) -> Bool {
  if not is_right_hook(was, hook) { return true }
  now.board.ends == was.board.ends + [was.score()]
    and now.stage == (if now.current.reading is none { Stage.posted } else { Stage.reading })
    and identical(now.current, End { ..was.current, reading: now.current.reading })
    and if was.current.wrong_hooks.is_empty() {
      is_one_pass(was.learner, now.learner, was.current.hang_lesson)
    } else {
      identical(now.learner, was.learner)
    }
}

// The reading is skipped only if nothing can be asked. Otherwise it tests the latest of her open
// mistakes that this board can.
pub spec fn reading_tests_latest_mistake(was: Drill, now: Drill, hook: Hook) -> Bool {
  if not is_right_hook(was, hook) { return true }
  asked = now.current.reading else return every one: Confusion { not can_quiz(one, now.board) }
  latest = was.learner.open.last_where(cause => can_quiz(cause, now.board)) else return true
  asked.lesson == latest
}

// Reading the board.

// Reading never moves a card, or changes what's asked.
pub spec fn read_changes_nothing_else(was: Drill, now: Drill) -> Bool {
  if was.stage != :reading { return identical(now, was) }
  identical(now.board, was.board)
    and identical(now.current, End { ..was.current, reading: now.current.reading })
    and now.current.reading?.question == was.current.reading?.question
    and now.lesson() == was.lesson()
}

// It's on record once, as the latest, and starts just its own cause over.
pub spec fn wrong_reading_holds_up_play(was: Drill, now: Drill, answer: Answer) -> Bool {
  question = was.question() else return true
  cause = diagnose_reading(was.board, question, answer) else return true
  others = was.current.wrong_readings().filter(wrong => wrong.answer != answer)
  now.stage == :reading
    and now.current.wrong_readings() == others + [WrongAnswer { answer, cause }]
    and is_one_miss(was.learner, now.learner, cause)
}

// It earns a pass in the reading's lesson if it's her first, unless that pass has to wait for
// another question.
pub spec fn right_reading_moves_on(was: Drill, now: Drill, answer: Answer) -> Bool {
  question = was.question() else return true
  if answer != question.answer(was.board) { return true }
  now.stage == :posted
    and identical(now.current, was.current)
    and if was.current.wrong_readings().is_empty() and not has_to_wait(was) {
      is_one_pass(was.learner, now.learner, was.lesson())
    } else {
      identical(now.learner, was.learner)
    }
}

// Rule 6's exceptions, in README.md's own terms. An open mistake with the hammer gets its third
// pass only after a scored end and one blank, and one with the gap only from a second or later
// card.
spec fn has_to_wait(drill: Drill) -> Bool {
  (lesson, ends) = (drill.lesson(), drill.board.ends)
  if not drill.learner.open.has(lesson) or drill.learner.streak(lesson) != 2 { return false }
  match (lesson, drill.question()) {
    (:lost_hammer, some(:hammer(end))) =>
      end < 3 or ends[end - 3] == :blank or ends[end - 2] != :blank
    (:misread_gap, some(:past_end(end))) => ends[end - 1] is :scored(team, _)
      and every earlier in ends[..end - 1] { earlier.points_for(team) == 0 }
    else => false
  }
}

// A mistake with the hammer is never cleared by an answer that the habit behind it would give.
pub spec fn habit_never_clears_hammer(was: Drill, now: Drill, answer: Answer) -> Bool {
  if not is_cleared_between(was.learner, now.learner, :lost_hammer) { return true }
  was.question() is some(:hammer(end)) and every first: Team {
    answer != :hammer(hammer_by_habit(was.board.ends[..end - 1], first))
  }
}

// Nor is one with the gap, by the painted number where the card hangs.
pub spec fn habit_never_clears_gap(was: Drill, now: Drill, answer: Answer) -> Bool {
  if not is_cleared_between(was.learner, now.learner, :misread_gap) { return true }
  was.question() is some(:past_end(end))
    and was.board.hook_of(end) is :at(_, number)
    and answer is :score(:scored(_, points))
    and points != number
}

spec fn is_cleared_between(was: Learner, now: Learner, mistake: Confusion) -> Bool {
  was.open.has(mistake) and not now.open.has(mistake)
}

// Where someone who thinks that a blank passes the hammer would have it after these ends.
spec fn hammer_by_habit(ends: [Score], first: Team) -> Team {
  last = ends.last() else return first
  match last {
    :scored(team, _) => team.other()
    :blank => hammer_by_habit(ends[..ends.size - 1], first).other()
  }
}

// Going on to the next end.

// An end can't be skipped. Her skills stay as they are, and so do the cards until the game is over.
pub spec fn advance_skips_and_loses_nothing(was: Drill, now: Drill) -> Bool {
  if was.stage != :posted { return identical(now, was) }
  now.stage == :counting
    and identical(now.learner, was.learner)
    and (was.is_game_over() or identical(now.board, was.board))
}

// The new end is hers, has no answers yet, and is built around her latest mistake.
pub spec fn new_end_tests_latest_mistake(was: Drill, now: Drill) -> Bool {
  if was.stage != :posted { return true }
  now.current.is_players
    and now.current.mistakes().is_empty()
    and tests_latest_mistake(now.current, now.board, now.learner)
    and has_score_for_lessons(now.current, now.board)
}

pub spec fn sixth_end_is_big(was: Drill, now: Drill) -> Bool {
  if was.stage != :posted or not is_big_end_due(now.board, now.learner.open.last()) { return true }
  is_big(now.score())
}

// A new game keeps none of her cards. Every second one has three of a teammate's, and the others
// have at most one.
pub spec fn games_alternate(was: Drill, now: Drill) -> Bool {
  if not was.is_game_over() { return now.is_takeover == was.is_takeover }
  now.is_takeover != was.is_takeover
    and (if now.is_takeover { now.posted.size == 3 } else { now.posted.size <= 1 })
    and every end in now.posted { not end.is_players }
}
