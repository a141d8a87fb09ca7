// Finds bare ice for the arrow that points to a stone.
import ./house { House, Stone, house_radius, stone_radius }
import ./sheet { Point, back_edge, front_edge, half_width }

// An arrow fits in a circle of this radius, whose center is this far from its stone's.
const radius = 13.5
const offset = 25

// This much is kept clear around the white between the outer ring and a near miss.
const gap_radius = 3

// The side of the stone that its arrow lies on. That's as near the far side as there's room for,
// or else wherever it hides the least.
pub fn bearing_from(stone: Stone, house: House) -> Int {
  turns = List.filled_by(36, step => step * 10 - 180)
  best = turns.min_by(turn => (overlap(stone, stone.bearing + turn, house), turn.abs()))
  stone.bearing + (best else panic("there are turns to choose from"))
}

// How many centimeters an arrow on this side would reach over a stone, a gap or the picture's edge.
fn overlap(stone: Stone, bearing: Int, house: House) -> F64 {
  (from, step) = (sheet.position(stone), sheet.point_at(offset, bearing))
  center = Point { x: from.x + step.x, y: from.y + step.y }

  var room = min(center.y - F64(back_edge), F64(front_edge) - center.y)
  room = min(room, F64(half_width) - center.x.abs())
  for other in house.stones {
    if other != stone {
      room = min(room, center.distance_to(sheet.position(other)) - F64(stone_radius))
    }

    if other.is_near_miss() {
      gap = sheet.point_at(house_radius + gap_radius, other.bearing)
      room = min(room, center.distance_to(gap) - F64(gap_radius))
    }
  }

  max(radius - room, 0.0)
}
