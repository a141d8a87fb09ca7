// What the coach draws on the house and the board, as a guide or to explain a mistake.
import ./board { Board, Hook }
import ./confusion { Confusion }
import ./drill { Drill }
import ./house { House, Stone }
import ./promises { wrong_answers }
import ./reading { last_score_before }

// What the marks are there to clear up: her latest slip on this question, or else its lesson while
// that still has its guide. With neither, nothing is marked.
fn confusion_to_mark(drill: Drill) -> Confusion? {
  if drill.slips().last() is some(slip) { return slip.cause() }
  if drill.help() == :guide { drill.lesson() } else { none }
}

pub data HouseMarks {
  // The stones to look at.
  arrowed: List<Stone> = [],
  // The opponent's nearest stone. The ice beyond it is shaded.
  cutoff: Stone? = none,
  // Stones at the edge of the rings, to show magnified.
  close_ups: List<Stone> = [],
  // The stones that count, from the center outward, once that's no longer a secret.
  counted: List<Stone>? = none,
}

pub fn house_marks(drill: Drill) -> HouseMarks {
  claim never panics

  // Once the guide has faded, her first call is made on a bare house.
  claim if drill.stage == :counting and wrong_answers(drill) == 0 and drill.help() != :guide {
    result == HouseMarks {}
  }

  // The stones are numbered only once she has the answer, and then just those that count.
  claim (result.counted is none) == (drill.stage == :counting and wrong_answers(drill) < 2)
  claim if result.counted is some(counted) {
    is_permutation(
      counted,
      drill.current.house.stones.filter(stone => drill.current.house.counts(stone)),
    )
  }

  house = drill.current.house
  var marks = HouseMarks {}
  if drill.stage == :counting and confusion_to_mark(drill) is some(confusion) {
    marks = point_out(confusion, house)
  }

  if drill.stage != :counting or drill.is_stuck() {
    counting = house.stones.filter(stone => house.counts(stone))
    marks.counted = counting.sorted_by(stone => stone.distance)
  }

  marks
}

fn point_out(confusion: Confusion, house: House) -> HouseMarks {
  shot = house.shot_stone() else return mark_edge(house.stones, house.stones)
  own = house.stones.filter(stone => stone.team == shot.team)
  match confusion {
    :wrong_scorer => HouseMarks { arrowed: [shot] }
    :missed_biter => mark_edge(own.filter(stone => stone.is_biter()), own)
    :counted_outside => mark_edge(own.filter(stone => not stone.is_in_house()), own)
    else => {
      rival = house.best(shot.team.other()) else return HouseMarks {}
      HouseMarks { arrowed: [rival], cutoff: rival }
    }
  }
}

// Magnifies a stone from each side of the edge if it can, so that the two can be compared.
fn mark_edge(arrowed: [Stone], stones: [Stone]) -> HouseMarks {
  var close_ups = List<Stone>()
  if stones.first_where(stone => stone.is_biter()) is some(biter) { close_ups.push(biter) }
  if stones.first_where(stone => stone.is_near_miss()) is some(miss) { close_ups.push(miss) }
  HouseMarks { arrowed, close_ups }
}

// A word or a sign to write on some of the hooks.
pub fn hook_marks(drill: Drill) -> Map<Hook, Text> {
  claim never panics

  // The board never gives away the count, and once the guide has faded it's bare for her first
  // hook.
  claim if drill.stage != :hanging or (wrong_answers(drill) == 0 and drill.help() != :guide) {
    result.size == 0
  }

  // The right hook is never crossed out.
  claim result.get(drill.board.hook_for(drill.score())) != "✕"

  var marks = Map<Hook, Text>()
  if drill.stage != :hanging or confusion_to_mark(drill) is none { return marks }

  match drill.score() {
    :blank => marks[:blank] = "Here"
    :scored(team, points) => for point in 1..=points {
      invariant every _, mark in marks { mark.starts_with("+") }
      invariant point == 1 or marks.has(:at(team, drill.board.total(team) + point - 1))

      marks[:at(team, drill.board.total(team) + point)] = "+{point}"
    }
  }

  for wrong in drill.current.wrong_hooks {
    invariant marks.get(drill.board.hook_for(drill.score())) is some(mark) and mark != "✕"

    if not marks.has(wrong.hook) { marks[wrong.hook] = "✕" }
  }

  marks
}

// The cards to ring and the hooks to light. They carry no words, so she still does the reading.
pub data ReadingMarks { cards: List<Int> = [], hooks: List<Hook> = [] }

pub fn reading_marks(drill: Drill) -> ReadingMarks {
  claim never panics

  // Once the guide has faded, her first reading is of a bare board.
  claim if drill.stage != :reading or (wrong_answers(drill) == 0 and drill.help() != :guide) {
    result == ReadingMarks {}
  }

  question = drill.question() else return ReadingMarks {}
  if confusion_to_mark(drill) is none { return ReadingMarks {} }
  match question {
    :total(team) => mark_card(drill.board, drill.board.last_card(team) else panic("it has a card"))
    :past_end(end) => mark_gap(drill.board, end)
    :hammer(end) => mark_hammer(drill.board, end)
  }
}

fn mark_card(board: Board, end: Int) -> ReadingMarks {
  ReadingMarks { cards: [end], hooks: [board.hook_of(end)] }
}

// Marks an end's card, its team's card before that, and a hook for each point between them.
fn mark_gap(board: Board, end: Int) -> ReadingMarks {
  :scored(team, points) = board.ends[end - 1] else return mark_card(board, end)
  had = board.total_before(team, end)
  ReadingMarks {
    cards: board.cards_on(:at(team, had)) + [end],
    hooks: List.filled_by(points, index => Hook.at(team, had + index + 1)),
  }
}

// Marks the last card that moved the hammer before this end, and any blanks since.
fn mark_hammer(board: Board, end: Int) -> ReadingMarks {
  last = last_score_before(board, end) else panic("it's asked only after a score")
  ReadingMarks {
    cards: List.filled_by(end - last.end, index => last.end + index),
    hooks: [board.hook_of(last.end)],
  }
}
