// Lays out stones that come to a given score, and that tempt a given mistake.
import random { Rng }
import ./confusion { Confusion }
import ./house { Distance, House, Stone, clear_lead }
import ./score { Points, Score, Team, stones_per_team }
import ./sheet

// A range of distances from the center.
data Band { nearest: Distance, farthest: Distance }

const rings = Band { nearest: 10, farthest: 165 }
const biting = Band { nearest: 189, farthest: 192 }
const just_off = Band { nearest: 205, farthest: 209 }
const guarding = Band { nearest: 230, farthest: 252 }

// Even two of a team's stones differ by this much, which leaves room for both near the center.
const teammate_lead = 14
const least_ice_between = 3.0

// A big end can have too many stones for that, so away from the center they may differ by less.
const crowded_lead = 8
const stones_near_center = 4
const most_uncrowded = 8

// Whose stones lie where, before any has a position. Those `inside` go from the center outward.
data Sketch { inside: List<Team> = [], biters: List<Team> = [], near_misses: List<Team> = [] }

pub fn lay_out(score: Score, lesson: Confusion, edit rng: Rng) -> House {
  sketch = match score {
    :blank => Sketch { near_misses: a_few(:red, 1, 2, edit rng) + a_few(:yellow, 1, 2, edit rng) }
    :scored(team, points) => sketch_trap(lesson, team, points, edit rng)
  }

  thrown = sketch.inside + sketch.biters + sketch.near_misses
  var guards = List<Team>()
  for team in Team.all {
    guards += a_few_of(stones_per_team - thrown.count(one => one == team), team, 1, 2, edit rng)
  }

  var stones = List<Stone>()
  for index, distance in spread_out(sketch.inside, edit rng) {
    place(edit stones, sketch.inside[index], distance, edit rng)
  }

  scatter(edit stones, sketch.biters, biting, edit rng)
  scatter(edit stones, sketch.near_misses, just_off, edit rng)
  scatter(edit stones, guards, guarding, edit rng)

  // The stones slide into the picture in this order, so it mustn't give the answer away.
  rng.shuffle(edit stones)
  House.of(stones) else panic("the bands and leads keep every layout clear")
}

// Both lessons about the outer ring can have stones on either side of it, so that "always count
// it" and "never count it" both fail.
fn sketch_trap(lesson: Confusion, team: Team, points: Points, edit rng: Rng) -> Sketch {
  rival = team.other()
  counting = List.filled(points, team)
  spare = stones_per_team - points
  match lesson {
    :wrong_scorer => Sketch {
      inside: counting + a_few_of(stones_per_team, rival, points + 1, points + 2, edit rng),
    }
    :past_opponent => {
      beyond = a_few_of(spare, team, 1, 2, edit rng) + a_few(rival, 0, 2, edit rng)
      Sketch { inside: counting + [rival] + beyond }
    }
    :missed_biter => Sketch {
      inside: List.filled(points - 1, team),
      biters: [team],
      near_misses: a_few_of(spare, team, 0, 1, edit rng) + a_few(rival, 1, 2, edit rng),
    }
    :counted_outside => {
      biters = a_few(team, 0, min(points - 1, 1), edit rng)
      near_misses = a_few_of(spare, team, 1, 2, edit rng) + a_few(rival, 0, 2, edit rng)
      Sketch { inside: List.filled(points - biters.size, team), biters, near_misses }
    }
    else => Sketch { inside: counting + a_few(rival, 1, 2, edit rng) }
  }
}

fn a_few(team: Team, fewest: Int, most: Int, edit rng: Rng) -> List<Team> {
  List.filled(rng.between(fewest, most), team)
}

// The same, for a team that has only this many stones left to throw.
fn a_few_of(left: Int, team: Team, fewest: Int, most: Int, edit rng: Rng) -> List<Team> {
  a_few(team, min(fewest, left), min(most, left), edit rng)
}

// Gives rising distances to stones of these teams. It packs them as tightly as can be judged by
// eye, and then shares out the room that's left.
fn spread_out(teams: [Team], edit rng: Rng) -> List<Int> {
  var packed = List<Int>(), distance: Int = rings.nearest
  for index, team in teams {
    if index > 0 {
      is_crowded = teams.size > most_uncrowded and index >= stones_near_center
      own_lead = if is_crowded { crowded_lead } else { teammate_lead }
      distance += if team == teams[index - 1] { own_lead } else { clear_lead }
    }

    packed.push(distance)
  }

  shifts = List.filled_by(teams.size, _ => rng.between(0, rings.farthest - distance)).sorted()
  List.filled_by(teams.size, index => packed[index] + shifts[index])
}

fn scatter(edit stones: List<Stone>, teams: [Team], band: Band, edit rng: Rng) {
  for team in teams {
    distance = rng.between(band.nearest, band.farthest)
    place(edit stones, team, distance, edit rng)
  }
}

// Adds a stone at this distance, on any bearing where it fits.
fn place(edit stones: List<Stone>, team: Team, distance: Distance, edit rng: Rng) {
  var bearings = List.filled_by(360, bearing => bearing)
  rng.shuffle(edit bearings)
  for bearing in bearings {
    stone = Stone { team, distance, bearing }
    has_room = stones.all(other => sheet.ice_between(stone, other) >= least_ice_between)
    if has_room and sheet.is_in_play(stone) and is_likely(stone) { return stones.push(stone) }
  }

  panic("there are too few stones to fill a circle")
}

// Stones that stop well short of the rings are guards, which lie in front of them.
fn is_likely(stone: Stone) -> Bool {
  stone.distance < guarding.nearest or 125 <= stone.bearing <= 235
}
