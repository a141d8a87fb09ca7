import ./samples { board_of, house_of, red, yellow }

test "a wrong call is read for its cause" {
  house = house_of([red(20), red(50), yellow(90), red(130), red(150), red(210), red(230)])
  expect diagnose_call(house, :scored(:red, 2)) is none
  expect diagnose_call(house, :scored(:red, each(3, 4))) == :past_opponent
  expect diagnose_call(house, :scored(:red, 5)) == :counted_outside
  expect diagnose_call(house, :scored(:red, each(1, 6))) == :miscounted_stones
  expect diagnose_call(house, :scored(:yellow, 1)) == :wrong_scorer
  expect diagnose_call(house, :blank) == :wrong_scorer
}

test "a mistake at the edge of the rings is told apart by its direction" {
  house = house_of([yellow(40), yellow(90), yellow(190), yellow(208), red(210)])
  expect diagnose_call(house, :scored(:yellow, 1)) == :miscounted_stones
  expect diagnose_call(house, :scored(:yellow, 2)) == :missed_biter
  expect diagnose_call(house, :scored(:yellow, 4)) == :counted_outside
  expect diagnose_call(house_of([red(190)]), :blank) == :missed_biter
  expect diagnose_call(house_of([red(208)]), :scored(:red, 1)) == :counted_outside
}

test "extra points are put down to near misses only if there are enough of them" {
  house = house_of([red(53), red(75), red(207), red(209), red(249), red(252)])
  expect diagnose_call(house, :scored(:red, each(3, 4))) == :counted_outside
  expect diagnose_call(house, :scored(:red, each(5..=8))) == :miscounted_stones
}

test "a near miss is the team's own, and is under 30 cm off the rings" {
  call = Score.scored(:red, 2)
  expect diagnose_call(house_of([red(50), red(227), yellow(207)]), call) == :counted_outside
  expect diagnose_call(house_of([red(50), red(228), yellow(207)]), call) == :miscounted_stones
}

test "on a blank end, any points are put down to counting a stone that's out" {
  house = house_of([red(each(204, 250)), yellow(240)])
  expect diagnose_call(house, :scored(each(Team.all), each(1..=8))) == :counted_outside
}

test "a biter that doesn't count isn't blamed for a short call" {
  house = house_of([red(20), red(50), yellow(90), red(190)])
  expect diagnose_call(house, :scored(:red, 1)) == :miscounted_stones
}

test "a wrong hook is read for its cause" {
  board = board_of([:scored(:red, 3), :scored(:yellow, 4), :scored(:red, 2)])
  score = Score.scored(:red, 2)
  expect diagnose_hook(board, score, :at(:red, 7)) is none
  expect diagnose_hook(board, score, :at(:red, 2)) == :hung_at_points
  expect diagnose_hook(board, score, :at(:red, 4)) == :hung_at_end
  expect diagnose_hook(board, score, :at(:red, 6)) == :wrong_total
  expect diagnose_hook(board, score, :at(:red, 8)) == :miscounted_hooks
  expect diagnose_hook(board, score, :at(:yellow, 7)) == :wrong_row
  expect diagnose_hook(board, score, :blank) == :wrong_row
  expect diagnose_hook(board, :blank, :at(:red, 4)) == :misplaced_blank
}

test "a hook that fits several causes gets the first" {
  score = Score.scored(:red, 2)

  // Red 2 is the end's points, its number, and Yellow's total plus the points.
  expect diagnose_hook(board_of([:scored(:red, 1)]), score, :at(:red, 2)) == :hung_at_points

  // Red 3 is the end's number, and Yellow's total plus the points.
  board = board_of([:scored(:red, 3), :scored(:yellow, 1)])
  expect diagnose_hook(board, score, :at(:red, 3)) == :hung_at_end
}
