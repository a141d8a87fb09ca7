// One end of the drill: its stones, what it tests, and the wrong answers that it got.
import random { Rng }
import ./board { Board, Hook }
import ./confusion { Confusion }
import ./house { House, Stone }
import ./layout
import ./learner { Learner }
import ./plan {
  Plan, can_test, is_big, is_big_end_due, is_ready_to_test, may_be_dealt, plan_end,
  plan_teammates_end,
}
import ./quiz { Reading, WrongAnswer }
import ./score { Score }

pub data WrongCall { call: Score, cause: Confusion }
pub data WrongHook { hook: Hook, cause: Confusion }

// A wrong answer to any of an end's three questions.
pub type Slip = call(WrongCall) | hook(WrongHook) | reading(WrongAnswer)

pub fn Slip.cause(self) -> Confusion {
  match self {
    :call(wrong) => wrong.cause
    :hook(wrong) => wrong.cause
    :reading(wrong) => wrong.cause
  }
}

pub data End {
  house: House,
  count_lesson: Confusion,
  hang_lesson: Confusion,
  wrong_calls: List<WrongCall> = [],
  wrong_hooks: List<WrongHook> = [],
  // This is none until her card is up, and stays so if there's nothing to ask about the board.
  reading: Reading? = none,
  // This is false for an end that a teammate hung before the player took over the board.
  is_players: Bool = true,
}

// Her latest open mistake is one of the end's lessons, or can be its reading's, if any end on this
// board could test it.
pub spec fn tests_latest_mistake(end: End, board: Board, learner: Learner) -> Bool {
  latest = learner.open.last() else return true
  if not is_ready_to_test(latest, board) { return true }
  if latest.step == :read { return can_test(latest, board, end.house.score()) }
  latest == end.count_lesson or latest == end.hang_lesson
}

// What the stones really score may be dealt, and suits both of the end's lessons.
pub spec fn has_score_for_lessons(end: End, board: Board) -> Bool {
  score = end.house.score()
  may_be_dealt(board, score)
    and can_test(end.count_lesson, board, score)
    and can_test(end.hang_lesson, board, score)
}

pub fn End.deal(board: Board, learner: Learner, edit rng: Rng) -> End {
  proved require not board.is_full()
  claim board.has_room_for(result.house.score())
  claim tests_latest_mistake(result, board, learner)
  claim has_score_for_lessons(result, board)
  claim if is_big_end_due(board, learner.open.last()) { is_big(result.house.score()) }

  End.from_plan(plan_end(board, learner, edit rng), edit rng)
}

// An end that a teammate hangs before the board is hers.
pub fn End.deal_to_teammate(board: Board, edit rng: Rng) -> End {
  proved require not board.is_full()
  claim board.has_room_for(result.house.score())
  claim may_be_dealt(board, result.house.score())
  claim not result.is_players

  End { ..End.from_plan(plan_teammates_end(board, edit rng), edit rng), is_players: false }
}

fn End.from_plan(planned: Plan, edit rng: Rng) -> End {
  house = layout.lay_out(planned.score, planned.count_lesson, edit rng)
  if house.score() != planned.score { panic("a layout always has its planned score") }
  End { house, count_lesson: planned.count_lesson, hang_lesson: planned.hang_lesson }
}

// Everyone's first end. There's no mistake to build on yet, so it tests the commonest one.
pub fn End.opening() -> End {
  stones = [
    Stone { team: :yellow, distance: 238, bearing: 190 },
    Stone { team: :red, distance: 78, bearing: 235 },
    Stone { team: :yellow, distance: 112, bearing: 120 },
    Stone { team: :red, distance: 240, bearing: 150 },
    Stone { team: :red, distance: 156, bearing: 315 },
    Stone { team: :yellow, distance: 128, bearing: 40 },
    Stone { team: :red, distance: 28, bearing: 50 },
  ]
  house = House.of(stones) else panic("the opening house is clear")
  End { house, count_lesson: :past_opponent, hang_lesson: :hung_at_end }
}

pub fn End.is_opening(self) -> Bool { @house == End.opening().house }

pub fn End.wrong_readings(self) -> List<WrongAnswer> { @reading?.wrong_answers else [] }

// The causes of its wrong answers, in the order that each was last given.
pub fn End.mistakes(self) -> List<Confusion> {
  @wrong_calls.map(wrong => wrong.cause)
    + @wrong_hooks.map(wrong => wrong.cause)
    + @wrong_readings().map(wrong => wrong.cause)
}

// The confusions that it was built to test, and any others that she showed on it.
pub fn End.confusions_met(self) -> List<Confusion> {
  shown = @mistakes()
  Confusion.all.filter(
    one => one == @count_lesson or one == @hang_lesson or one == @reading?.lesson or shown.has(one)
  )
}
