import ./samples { board_of }

fn led_by(urgent: [Confusion]) -> List<Confusion> { urgent + Confusion.all[..] }

// One board for each end and pair of totals that a game can reach before its last end.
fn reachable_boards() -> List<Board> {
  var boards: List<Board> = [Board()], seen = Set<(Int, Int, Int)>(), visited = 0
  while visited < boards.size {
    board = copy boards[visited]
    visited += 1
    for score in possible_scores(board) {
      var next = copy board
      next.post(score)
      position = (next.next_end(), next.total(:red), next.total(:yellow))
      if next.is_full() or seen.has(position) { continue }
      seen.add(position)
      boards.push(next)
    }
  }

  boards
}

test "the most urgent confusion is tested next, on every board that a game can reach" {
  set_time_limit(120s)
  boards = reachable_boards()
  expect boards.size > 500
  var rng = random.new(1)
  for board in boards {
    has_points = board.total(:red) + board.total(:yellow) > 0
    for urgent in Confusion.all {
      plan = plan_end(board, led_by([urgent]), edit rng)
      is_tested = urgent == plan.count_lesson or urgent == plan.hang_lesson
      expect is_tested == (has_points or urgent is not :hung_at_points | :wrong_total)
      expect is_tested == is_ready_to_test(urgent, board)
      expect board.has_room_for(plan.score)
    }
  }
}

test "hanging at the points is tested on a team that has already scored" (seed: u32) {
  var rng = random.new(seed)
  board = board_of([:scored(:yellow, 2)])
  plan = plan_end(board, led_by([:hung_at_points]), edit rng)
  expect plan.score is :scored(:yellow, _)
}

test "when two confusions can't share an end, the more urgent has it" {
  var rng = random.new(1)
  blank_first = led_by([:misplaced_blank, :missed_biter])
  expect plan_end(Board(), blank_first, edit rng)
    == Plan { score: :blank, count_lesson: :counted_outside, hang_lesson: :misplaced_blank }

  biter_first = led_by([:missed_biter, :misplaced_blank])
  plan = plan_end(Board(), biter_first, edit rng)
  expect plan.count_lesson == :missed_biter and plan.hang_lesson != :misplaced_blank
}
