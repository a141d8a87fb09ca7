// Short ways for tests to write down a position.
import ./board { Board }
import ./house { Distance, House, Stone }
import ./score { Score }

pub fn red(distance: Distance) -> Stone { Stone { team: :red, distance, bearing: 90 } }
pub fn yellow(distance: Distance) -> Stone { Stone { team: :yellow, distance, bearing: 270 } }

pub fn house_of(stones: [Stone]) -> House { House.of(stones) else panic("too close to judge") }

pub fn board_of(ends: [Score]) -> Board {
  var board = Board()
  for score in ends { board.post(score) }
  board
}
