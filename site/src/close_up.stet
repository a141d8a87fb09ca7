// A stone at the edge of the rings, as if through a magnifying glass.
import ./house { Stone }
import ./ice { Rings, StoneShape }
import ./sheet

const reach = 24.0

pub view CloseUp(stone: Stone) {
  // The glass is held a little toward the rings, where the gap or the overlap is.
  middle = sheet.point_at(stone.distance - 9, stone.bearing)

  <figure class="close-up">
    <svg
      viewBox="{middle.x - reach} {middle.y - reach} {2.0 * reach} {2.0 * reach}"
      aria-hidden="true"
    >
      <Rings/>
      <StoneShape stone={stone}/>
    </svg>
    <figcaption>
      if stone.is_in_house() { "Touches: in" } else { "A gap: out" }
    </figcaption>
  </figure>
}
