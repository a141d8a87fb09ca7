// The stones at the close of an end, and how they're counted. Lengths are in centimeters.
import json { Json }
import ./score { Score, Team, stones_per_team }

pub const house_radius = 183
pub const stone_radius = 15

// A stone whose middle is this far from the center just touches the outer ring.
pub const touching_distance = house_radius + stone_radius

// These margins are what "not too close to judge by eye" means.
pub const clear_lead = 20
pub const clear_edge = 6

pub type Distance = Int where 0 <= it <= 300

// Degrees clockwise from the top of the picture.
pub type Bearing = Int where 0 <= it < 360

// A stone is placed by its distance from the center, so that counting needs no rounding.
pub data Stone { team: Team, distance: Distance, bearing: Bearing }

pub fn Stone.is_in_house(self) -> Bool { @distance <= touching_distance }

// A biter is mostly outside the rings, but touches them.
pub fn Stone.is_biter(self) -> Bool { house_radius < @distance <= touching_distance }

// A near miss is off the rings by less than its own width.
pub fn Stone.is_near_miss(self) -> Bool {
  touching_distance < @distance < touching_distance + 2 * stone_radius
}

pub type House { pub readonly stones: List<Stone> }
  claim every team in Team.all {
    @stones.count(stone => stone.team == team) <= stones_per_team
  }
  // Every stone plainly overlaps the outer ring, or is plainly off it.
  claim every stone in @stones { (stone.distance - touching_distance).abs() >= clear_edge }
  // Of any two opposing stones in the house, one is plainly the nearer.
  // allow(slow-guard): a house has at most sixteen stones.
  claim every a in @stones {
    every b in @stones {
      if a.team != b.team and a.is_in_house() and b.is_in_house() {
        (a.distance - b.distance).abs() >= clear_lead
      }
    }
  }

pub House is Json

// Rule 2 in README.md's own figures, so that a change to a constant above can't loosen it.
spec fn is_fair_to_ask(stones: [Stone]) -> Bool {
  has_legal_teams = every team: Team { stones.count(stone => stone.team == team) <= 8 }
  has_clear_edge = every stone in stones { stone.distance <= 192 or stone.distance >= 204 }
  has_clear_leads = every near in stones {
    every far in stones {
      if near.team != far.team and near.distance <= far.distance <= 198 {
        far.distance - near.distance >= 20
      }
    }
  }

  has_legal_teams and has_clear_edge and has_clear_leads
}

// This covers a house that's read from a save, as well as one that's dealt.
pub proof fn every_house_is_fair(house: House) { claim is_fair_to_ask(house.stones) }

// Returns none if a team has too many stones, or if anything would need a measuring stick.
pub fn House.of(stones: [Stone]) -> House? {
  claim (result is not none) == is_fair_to_ask(stones)
  claim if result is some(house) { house.stones == stones }

  if Team.all.any(team => stones.count(stone => stone.team == team) > stones_per_team) {
    return none
  }

  if stones.any(stone => (stone.distance - touching_distance).abs() < clear_edge) { return none }
  if stones.any(a => stones.any(b => needs_measuring(a, b))) { return none }
  House { stones }
}

fn needs_measuring(a: Stone, b: Stone) -> Bool {
  are_rivals = a.team != b.team and a.is_in_house() and b.is_in_house()
  are_rivals and (a.distance - b.distance).abs() < clear_lead
}

// Curlers call the nearest stone in the house the shot stone.
pub fn House.shot_stone(self) -> Stone? {
  @stones.filter(stone => stone.is_in_house()).min_by(stone => stone.distance)
}

// The team's nearest stone, if it has any in the house.
pub fn House.best(self, team: Team) -> Stone? {
  @stones
    .filter(stone => stone.team == team and stone.is_in_house())
    .min_by(stone => stone.distance)
}

pub fn House.stones_in(self, team: Team) -> Int {
  @stones.count(stone => stone.team == team and stone.is_in_house())
}

pub fn House.near_misses(self, team: Team) -> Int {
  @stones.count(stone => stone.team == team and stone.is_near_miss())
}

// The rule as the spec gives it: a stone counts if it's in or touching the rings, and nearer the
// center than every opposing stone.
pub spec fn counts_by_the_book(stone: Stone, stones: [Stone]) -> Bool {
  stone.distance - stone_radius <= house_radius
    and every other in stones { other.team == stone.team or stone.distance < other.distance }
}

pub fn House.counts(self, stone: Stone) -> Bool {
  claim result == counts_by_the_book(stone, @stones)

  rival = @best(stone.team.other()) else return stone.is_in_house()
  stone.distance < rival.distance
}

pub fn House.score(self) -> Score {
  claim every team: Team {
    result.points_for(team)
      == @stones.count(stone => stone.team == team and counts_by_the_book(stone, @stones))
  }

  // Nobody is given a point for a stone that isn't in the house.
  claim every team: Team { result.points_for(team) <= @stones_in(team) }

  // An end is never written off as blank while a stone touches the rings.
  claim (result == :blank) == (every stone in @stones { not stone.is_in_house() })

  shot = @shot_stone() else return :blank
  :scored(shot.team, @stones.count(stone => stone.team == shot.team and @counts(stone)))
}
