// What the coach draws on the house and the board, as a guide or to explain a mistake.
import ./board { Hook }
import ./confusion { Confusion }
import ./drill { Drill }
import ./house { House, Stone }

pub data HouseMarks {
  // The stones to look at.
  arrowed: List<Stone> = [],
  // The opponent's nearest stone. The ice beyond it is shaded.
  cutoff: Stone? = none,
  // Stones at the edge of the rings, to show magnified.
  close_ups: List<Stone> = [],
  // The stones that count, from the center outward, once that's no longer a secret.
  counted: List<Stone>? = none,
}

pub fn house_marks(drill: Drill) -> HouseMarks {
  claim never panics

  house = drill.current.house
  var marks = HouseMarks {}
  if drill.stage == :counting {
    if drill.current.wrong_calls.last() is some(wrong) {
      marks = point_out(wrong.cause, house)
    } else if drill.help() == :guide {
      marks = point_out(drill.lesson(), house)
    }
  }

  if drill.stage != :counting or drill.is_stuck() {
    counting = house.stones.filter(stone => house.counts(stone))
    marks.counted = counting.sorted_by(stone => stone.distance)
  }

  marks
}

fn point_out(confusion: Confusion, house: House) -> HouseMarks {
  shot = house.shot_stone() else return mark_edge(house.stones, house.stones)
  own = house.stones.filter(stone => stone.team == shot.team)
  match confusion {
    :wrong_scorer => HouseMarks { arrowed: [shot] }
    :missed_biter => mark_edge(own.filter(stone => stone.is_biter()), own)
    :counted_outside => mark_edge(own.filter(stone => not stone.is_in_house()), own)
    else => {
      rival = house.best(shot.team.other()) else return HouseMarks {}
      HouseMarks { arrowed: [rival], cutoff: rival }
    }
  }
}

// Magnifies a stone from each side of the edge if it can, so that the two can be compared.
fn mark_edge(arrowed: [Stone], stones: [Stone]) -> HouseMarks {
  var close_ups = List<Stone>()
  if stones.first_where(stone => stone.is_biter()) is some(biter) { close_ups.push(biter) }
  if stones.first_where(stone => stone.is_near_miss()) is some(miss) { close_ups.push(miss) }
  HouseMarks { arrowed, close_ups }
}

// A word or a sign to write on some of the hooks.
pub fn hook_marks(drill: Drill) -> Map<Hook, Text> {
  claim never panics

  var marks = Map<Hook, Text>()
  if drill.stage != :hanging { return marks }
  if drill.help() != :guide and drill.current.wrong_hooks.is_empty() { return marks }

  match drill.score() {
    :blank => marks[:blank] = "Here"
    :scored(team, points) => for point in 1..=points {
      marks[:at(team, drill.board.total(team) + point)] = "+{point}"
    }
  }

  for wrong in drill.current.wrong_hooks {
    if not marks.has(wrong.hook) { marks[wrong.hook] = "✕" }
  }

  marks
}
