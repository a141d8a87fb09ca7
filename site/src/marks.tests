import test_tabs { css, open_tab }
import ./games { finish_end, game_with_blank_start, play_until_mistake }
import ./player { Count, count_by_eye, drawn_distances, hook, play_end, total_on_board }
import ./samples { board_of, five_ends, house_of, red, yellow }
import ./saves { open_saved }

test "each confusion points to the stones that clear it up" {
  house = house_of([yellow(208), red(190), red(40), red(210), red(240)])
  expect point_out(:wrong_scorer, house) == HouseMarks { arrowed: [red(40)] }
  expect point_out(:missed_biter, house)
    == HouseMarks { arrowed: [red(190)], close_ups: [red(190), red(210)] }
  expect point_out(:counted_outside, house).arrowed == [red(210), red(240)]
}

test "the cutoff is at the opponent's nearest stone, if that's in the house" {
  confusion = each(Confusion.past_opponent, Confusion.miscounted_stones)
  expect point_out(confusion, house_of([red(150), yellow(120), red(90), yellow(30)]))
    == HouseMarks { arrowed: [red(90)], cutoff: red(90) }
  expect point_out(confusion, house_of([yellow(30), red(208)])) == HouseMarks {}
}

test "a correction's marks are for her latest mistake, and not for the end's lesson" {
  var drill = Drill()
  drill.call(:scored(:red, 3))
  drill.call(:scored(:yellow, 1))
  marks = house_marks(drill)
  expect marks.arrowed.map(stone => stone.distance) == [28] and marks.cutoff is none
}

test "on a blank end, the marks show a gap and then the Blank ends rail" {
  expect point_out(:counted_outside, house_of([red(240), yellow(208)]))
    == HouseMarks { arrowed: [red(240), yellow(208)], close_ups: [yellow(208)] }

  var drill = play_until_mistake(:misplaced_blank, 0)
  finish_end(edit drill)
  drill.advance(1)
  drill.call(:blank)
  drill.hang(:at(:red, 2))
  marks = hook_marks(drill)
  expect marks.size == 2 and marks.get(:blank) == "Here" and marks.get(:at(:red, 2)) == "✕"
}

test "a past end's guide marks its card, the team's card before, and the hooks between" {
  board = five_ends()
  expect mark_gap(board, 3) == ReadingMarks {
    cards: [1, 3],
    hooks: [:at(:red, 3), :at(:red, 4), :at(:red, 5), :at(:red, 6)],
  }

  expect mark_gap(board, 2) == ReadingMarks { cards: [2], hooks: [:at(:yellow, 1)] }
  expect mark_gap(board, 4) == ReadingMarks { cards: [4], hooks: [:blank] }
}

test "the hammer's guide marks the last card that moved it, and the blanks since" {
  expect mark_hammer(five_ends(), 6) == ReadingMarks { cards: [5], hooks: [:at(:yellow, 4)] }
  expect mark_hammer(board_of(five_ends().ends[..4]), 5)
    == ReadingMarks { cards: [3, 4], hooks: [:at(:red, 6)] }
}

test "the cutoff is drawn for the mistake and the next end, and then no more" with test_tabs {
  tab = open_tab("/")
  expect tab.count(css(".cutoff")) == 0
  tab.click("Red scores 3")
  expect tab.attribute(css(".cutoff"), "r") == "112" and tab.count(css(".rank")) == 0
  play_end(tab)
  expect tab.texts(css(".rank")) == ["1", "2"] and tab.count(css(".faded")) == 5

  // The first is the stone that's 28 cm from the center, on a bearing of 50 degrees.
  expect (tab.attribute(css(".rank text", text: "1"), "x") else "").starts_with("21.4")

  tab.click("Next end")
  rival = if count_by_eye(tab).team == "Red" { "Yellow" } else { "Red" }
  expect tab.attribute(css(".cutoff"), "r") == drawn_distances(tab, rival)[0].to_fixed(0)
  play_end(tab)
  tab.click("Next end")
  expect tab.count(css(".cutoff, .arrow, .rank, .faded")) == 0
}

test "after a wrong hook, the points are counted out along the row" with test_tabs {
  tab = open_tab("/")
  play_end(tab)
  tab.click("Next end")
  count = count_by_eye(tab)
  tab.click(count.button())
  expect tab.count(css(".hook-mark")) == 0

  tab.click(hook(count.team, 16))
  had = total_on_board(tab, count.team)
  expect had == 2 and tab.count(css(".hook-mark")) == count.points + 1
  expect tab.texts(hook(count.team, had + count.points)) == ["+{count.points}"]
  expect tab.texts(hook(count.team, 16)) == ["✕"]
}

test "a missed biter is pointed out, and magnified" with test_tabs {
  tab = open_tab("/")
  for _ in 1..=2 {
    play_end(tab)
    tab.click("Next end")
  }

  count = count_by_eye(tab)
  biter = drawn_distances(tab, count.team)[count.points - 1]
  expect 183.0 < biter < 198.0
  tab.click(Count { ..count, points: count.points - 1 }.button())
  transform = tab.attribute(css(".arrow"), "transform") else ""
  place = transform.replace("translate(", "").cut(')').0.split(' ').list()
  [x, y] = place.filter_map(word => word.to_float()) else panic("the arrow has no place")
  expect x.hypot(y) == biter
  expect tab.texts(css(".close-up")).first() == "Touches: in"
}

test "a stone that's just off the rings is magnified, and said to be out" with test_tabs {
  tab = open_saved(game_with_blank_start())
  expect count_by_eye(tab).points == 0 and tab.count(css(".close-up")) == 0
  tab.click("Red scores 1")
  expect tab.texts(css(".close-up")) == ["A gap: out"]
}
