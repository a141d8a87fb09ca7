// Short ways for tests to write down a position.
import ./house { Distance, House, Stone }

pub fn red(distance: Distance) -> Stone { Stone { team: :red, distance, bearing: 90 } }
pub fn yellow(distance: Distance) -> Stone { Stone { team: :yellow, distance, bearing: 270 } }

pub fn house_of(stones: [Stone]) -> House { House.of(stones) else panic("too close to judge") }
