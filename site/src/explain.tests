import ./board { Hook }
import ./confusion { diagnose_call, diagnose_hook }
import ./samples { board_of, house_of, red, yellow }

fn reply_to_call(house: House, call: Score) -> Text {
  cause = diagnose_call(house, call) else panic("the call is right")
  explain_call(house, WrongCall { call, cause })
}

fn reply_to_hook(score: Score, hook: Hook) -> Text {
  board = board_of([:scored(:red, 3), :scored(:yellow, 1), :scored(:red, 2)])
  cause = diagnose_hook(board, score, hook) else panic("the hook is right")
  explain_hook(board, score, WrongHook { hook, cause })
}

test "a wrong call is explained with the facts of its house" {
  crowded = house_of([yellow(20), yellow(40), red(70), red(90), red(120)])
  expect reply_to_call(crowded, :scored(:red, 3))
    == "Red has more stones in the house, but that doesn't decide it. "
      + "The stone nearest the center is Yellow's, so Yellow scores."
  expect reply_to_call(crowded, :blank).starts_with("An end is blank only when")
  expect reply_to_call(crowded, :scored(:yellow, 1)).contains("until you meet a Red stone")
  expect reply_to_call(crowded, :scored(:yellow, 5)).starts_with("Yellow doesn't have that many")

  edgy = house_of([red(50), red(190), red(210), yellow(210)])
  expect reply_to_call(edgy, :scored(:red, 1)).contains("biter")
  expect reply_to_call(edgy, :scored(:red, 3)).contains("off the rings")
  expect reply_to_call(edgy, :scored(:yellow, 1)).starts_with("Only one team scores")
  expect reply_to_call(house_of([red(210)]), :scored(:red, 1)).starts_with("Close isn't enough")
}

test "a wrong hook is explained with the figures on the board" {
  score = Score.scored(:red, 2)
  expect reply_to_hook(score, :at(:red, 2))
    == "2 is this end's points, but the painted numbers are running totals. "
      + "Red already had 5, so count 2 on from there."
  expect reply_to_hook(score, :at(:red, 4)).contains("it's end 4.")
  expect reply_to_hook(score, :at(:red, 3)).contains("Yellow's total of 1.")
  expect reply_to_hook(score, :at(:red, 6)).starts_with("That's the right row")
  expect reply_to_hook(score, :at(:yellow, 7)).starts_with("That's Yellow's row, and Red scored.")
  expect reply_to_hook(score, :blank).contains("and Red scored.")
  expect reply_to_hook(:blank, :at(:red, 6)).starts_with("Nobody scored")
}
