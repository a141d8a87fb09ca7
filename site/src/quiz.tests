import ./samples { board_of, five_ends }
import ./score { Score }

// The past ends that a test of this lesson may ask about.
fn ends_asked(lesson: Confusion, board: Board, stale: Question? = none) -> List<Int> {
  var rng = random.new(1), ends = List<Int>()
  for _ in 0..100 {
    some(:past_end(end)) = choose_reading(board, [lesson], stale, edit rng)?.question else continue
    if not ends.has(end) { ends.push(end) }
  }

  ends.sorted()
}

test "the gap is tested on a scored end, and on a first card only if there's no other" {
  expect ends_asked(:misread_gap, five_ends()) == [3]
  expect ends_asked(:misread_gap, five_ends(), stale: :past_end(3)) == [3]
  first_cards = board_of([:scored(:red, 2), :blank, :scored(:yellow, 1), :scored(:red, 1)])
  expect ends_asked(:misread_gap, first_cards) == [1, 3]
  expect ends_asked(:misread_gap, first_cards, stale: :past_end(3)) == [1]
  expect ends_asked(:misread_gap, board_of([:blank, :scored(:red, 2)])) == []
}

test "the row is tested on any end but the one just hung, or the one just asked about" {
  expect ends_asked(:misread_row, five_ends()) == [1, 2, 3, 4]
  expect ends_asked(:misread_row, five_ends(), stale: :past_end(2)) == [1, 3, 4]
  expect ends_asked(:misread_row, board_of([:scored(:red, 2)])) == []
}

test "after a first end of Red 1, only the hammer can be asked about" {
  var rng = random.new(1)
  board = board_of([:scored(:red, 1)])
  expect Confusion.all.filter(confusion => can_quiz(confusion, board)) == [:lost_hammer]
  expect choose_reading(board, Confusion.all, none, edit rng)?.question == :hammer(2)
  expect Question.hammer(2).answer(board) == :hammer(:yellow)
}

test "the hammer isn't asked about until somebody has scored before its end" {
  blanks = List.filled(7, Score.blank)
  expect not can_quiz(:lost_hammer, board_of(blanks))
  expect not can_quiz(:lost_hammer, board_of(blanks + [Score.scored(:red, 2)]))
}
