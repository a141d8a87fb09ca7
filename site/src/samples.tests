// Short ways for tests to write down a position.
import ./board { Board, Hook }
import ./confusion { Confusion, diagnose_call, diagnose_hook }
import ./drill { Drill }
import ./house { Distance, House, Stone }
import ./score { Score, Team }

pub fn red(distance: Distance) -> Stone { Stone { team: :red, distance, bearing: 90 } }
pub fn yellow(distance: Distance) -> Stone { Stone { team: :yellow, distance, bearing: 270 } }

pub fn house_of(stones: [Stone]) -> House { House.of(stones) else panic("too close to judge") }

pub fn board_of(ends: [Score]) -> Board {
  var board = Board()
  for score in ends { board.post(score) }
  board
}

pub fn all_scores() -> List<Score> {
  var scores: List<Score> = [:blank]
  for team in Team.all {
    for points in 1..=8 { scores.push(:scored(team, points)) }
  }

  scores
}

pub fn finish_end(edit drill: Drill) {
  score = drill.score()
  drill.call(score)
  drill.hang(drill.board.hook_for(score))
}

// Plays without a fault until there's a chance to show this confusion, and stops on that mistake.
pub fn play_until_mistake(confusion: Confusion, first_seed: Int) -> Drill {
  var drill = Drill()
  for end in 0..24 {
    (house, board, score) = (copy drill.current.house, copy drill.board, drill.score())
    if all_scores().first_where(one => diagnose_call(house, one) == confusion) is some(call) {
      drill.call(call)
      return drill
    }

    drill.call(score)
    hooks = Hook.all_on_board()
    if hooks.first_where(one => diagnose_hook(board, score, one) == confusion) is some(hook) {
      drill.hang(hook)
      return drill
    }

    finish_end(edit drill)
    drill.advance(first_seed + end)
  }

  panic("three games gave no chance to show it")
}
