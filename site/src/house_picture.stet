// The house as it's seen from above.
import ./house { House, Stone }
import ./ice { Rings, StoneShape }
import ./sheet { back_edge, front_edge, half_width }

pub view HousePicture(house: House) {
  <svg
    id="house"
    viewBox="-{half_width} {back_edge} {2 * half_width} {front_edge - back_edge}"
    role="img"
    aria-label={describe(house)}
  >
    <Rings/>
    for index, stone in house.stones key stone {
      <g class="sliding" style.animation-delay="{index * 35}ms"><StoneShape stone={stone}/></g>
    }
  </svg>
}

// Gives a screen reader all that the eye would get, and still leaves the counting to the player.
fn describe(house: House) -> Text {
  stones = house.stones.sorted_by(stone => stone.distance)
  places = stones.map(stone => "{stone.team.label} {place_of(stone)}")
  "The stones, from the center outward: {places.join(", ")}."
}

fn place_of(stone: Stone) -> Text {
  if stone.is_biter() { return "touching the outer ring" }
  if stone.is_in_house() { return "in the rings" }
  if stone.is_near_miss() { "just off the outer ring" } else { "short of the rings" }
}
