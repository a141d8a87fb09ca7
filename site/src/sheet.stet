// Where stones lie on the ice, in centimeters right of and below the center of the rings.
import ./house { Stone, house_radius, stone_radius }

pub const half_width = 237
pub const back_edge = -215
pub const front_edge = 275

const radians_per_degree = 3.141592653589793 / 180.0

pub data Point { x: F64, y: F64 }

pub fn Point.distance_to(self, other: Point) -> F64 { (@x - other.x).hypot(@y - other.y) }

pub fn point_at(distance: Int, bearing: Int) -> Point {
  angle = F64(bearing) * radians_per_degree
  Point { x: F64(distance) * angle.sin(), y: -F64(distance) * angle.cos() }
}

pub fn position(stone: Stone) -> Point { point_at(stone.distance, stone.bearing) }

// A stone that touches a side line or crosses the back line would have been taken off the ice.
pub fn is_in_play(stone: Stone) -> Bool {
  point = position(stone)
  point.x.abs() < F64(half_width - stone_radius) and point.y > -F64(house_radius)
}

// The width of bare ice between two stones, which is negative if they overlap.
pub fn ice_between(a: Stone, b: Stone) -> F64 {
  position(a).distance_to(position(b)) - F64(2 * stone_radius)
}
