import ./samples { board_of }

test "each card hangs at its team's running total, and blank ends hang at the side" {
  board = board_of([:scored(:red, 2), :blank, :scored(:yellow, 1), :scored(:red, 3), :blank])
  expect board.cards_on(:at(:red, 2)) == [1]
  expect board.cards_on(:at(:yellow, 1)) == [3]
  expect board.cards_on(:at(:red, 5)) == [4]
  expect board.cards_on(:at(:red, 3)).is_empty()
  expect board.cards_on(:blank) == [2, 5]
  expect board.hook_for(:scored(:yellow, 2)) == :at(:yellow, 3)
}

test "there's no room past the last number, or after the last end" {
  board = board_of([:scored(:red, 8), :scored(:red, 7)])
  expect board.has_room_for(:scored(:red, 1))
  expect not board.has_room_for(:scored(:red, 2))
  expect not board_of(List.filled(8, Score.blank)).has_room_for(:blank)
}

test "a team's furthest card is at its total, and no two share a hook" (scores: List<Score>) {
  team = each(Team.red, Team.yellow)
  var board = Board(), total = 0
  for score in scores {
    if not board.has_room_for(score) { continue }
    board.post(score)
    if score is :scored(scorer, points) and scorer == team { total += points }
  }

  var furthest = 0
  for number in 1..=last_number {
    cards = board.cards_on(:at(team, number))
    expect cards.size <= 1
    if cards.size == 1 { furthest = number }
  }

  expect furthest == total
}

test "a saved board whose total runs off the end isn't read" {
  eight = `{"scored":["red",8]}`
  expect json.try_decode<Board>(`{"ends":[` + "{eight},{eight}" + `]}`) is not none
  expect json.try_decode<Board>(`{"ends":[` + "{eight},{eight},{eight}" + `]}`) is none
}
