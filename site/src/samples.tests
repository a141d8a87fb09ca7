// Short ways for tests to write down a position.
import json
import test_tabs { BrowserTab, open_tab }
import ./board { Board, Hook }
import ./confusion { Confusion, diagnose_call, diagnose_hook }
import ./drill { Drill }
import ./house { Distance, House, Stone }
import ./score { Score, Team }

pub fn red(distance: Distance) -> Stone { Stone { team: :red, distance, bearing: 90 } }
pub fn yellow(distance: Distance) -> Stone { Stone { team: :yellow, distance, bearing: 270 } }

pub fn house_of(stones: [Stone]) -> House { House.of(stones) else panic("too close to judge") }

pub fn board_of(ends: [Score]) -> Board {
  var board = Board()
  for score in ends { board.post(score) }
  board
}

pub fn all_scores() -> List<Score> {
  var scores: List<Score> = [:blank]
  for team in Team.all {
    for points in 1..=8 { scores.push(:scored(team, points)) }
  }

  scores
}

pub fn finish_end(edit drill: Drill) {
  score = drill.score()
  drill.call(score)
  drill.hang(drill.board.hook_for(score))
}

// Plays without a fault to the end of this game, or of the next if this one is over.
pub fn finish_game(edit drill: Drill, first_seed: Int = 0) {
  loop {
    drill.advance(first_seed + drill.end_number())
    finish_end(edit drill)
    if drill.is_game_over() { return }
  }
}

// Plays without a fault until there's a chance to show this confusion, and stops on that mistake.
pub fn play_until_mistake(confusion: Confusion, first_seed: Int) -> Drill {
  var drill = Drill()
  for end in 0..24 {
    (house, board, score) = (copy drill.current.house, copy drill.board, drill.score())
    if all_scores().first_where(one => diagnose_call(house, one) == confusion) is some(call) {
      drill.call(call)
      return drill
    }

    drill.call(score)
    hooks = Hook.all_on_board()
    if hooks.first_where(one => diagnose_hook(board, score, one) == confusion) is some(hook) {
      drill.hang(hook)
      return drill
    }

    finish_end(edit drill)
    drill.advance(first_seed + end)
  }

  panic("three games gave no chance to show it")
}

// A new game whose first end is blank, since she hung the last game's blank cards in a row.
pub fn game_with_blank_start() -> Drill {
  var drill = play_until_mistake(:misplaced_blank, 0)
  loop {
    finish_end(edit drill)
    drill.advance(drill.end_number())
    if drill.end_number() == 1 { return drill }
    drill.call(:blank)
    drill.hang(:at(:red, 1))
  }
}

pub fn open_saved(drill: Drill) -> BrowserTab {
  tab = open_tab("/")
  tab.store(:local, "hang-the-score", json.encode(drill))
  tab.reload()
  tab
}
