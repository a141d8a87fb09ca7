import ./samples { house_of, red, yellow }

test "counting stops at the opponent's nearest stone, in whatever order the stones come" {
  expect house_of([red(150), yellow(100), red(20), red(70)]).score() == :scored(:red, 2)
  expect house_of([red(50), red(60), red(70), yellow(30)]).score() == :scored(:yellow, 1)
}

test "a stone that bites the outer ring counts, and one that's just off it doesn't" {
  expect house_of([red(20), red(192), red(204)]).score() == :scored(:red, 2)
  expect house_of([yellow(192), red(204)]).score() == :scored(:yellow, 1)
}

test "an end with nothing in the house is blank" {
  expect house_of([]).score() == :blank
  expect house_of([red(204), yellow(204)]).score() == :blank
}

test "a team can count all eight of its stones, but can't have a ninth" {
  expect house_of(List.filled(8, red(100))).score() == :scored(:red, 8)
  expect House.of(List.filled(9, red(100))) is none
}

test "a position that would need measuring is refused" {
  expect House.of([red(80), yellow(each(61, 80, 99))]) is none
  expect House.of([red(80), yellow(each(60, 100))]) is not none
  expect House.of([red(each(193, 198, 203))]) is none
}
