// The house as it's seen from above.
import ./arrow
import ./house { House, Stone }
import ./ice { Rings, StoneShape }
import ./marks { HouseMarks }
import ./sheet { back_edge, front_edge, half_width }

const view_box = "-{half_width} {back_edge} {2 * half_width} {front_edge - back_edge}"

pub view HousePicture(house: House, marks: HouseMarks) {
  <svg id="house" viewBox={view_box} role="img" aria-label={describe(house)}>
    <Rings/>
    if marks.cutoff is some(stone) { <Cutoff radius={stone.distance}/> }
    for index, stone in house.stones key stone {
      is_faded = marks.counted is some(counted) and not counted.has(stone)
      <g class="sliding" style.animation-delay="{index * 35}ms">
        <StoneShape stone={stone} is_faded={is_faded}/>
      </g>
    }
    for stone in marks.arrowed key stone { <Arrow stone={stone} house={house}/> }
    if marks.counted is some(counted) {
      for index, stone in counted key stone { <Rank stone={stone} rank={index + 1}/> }
    }
  </svg>
}

pub view Thumbnail(house: House) {
  <svg class="thumbnail" viewBox={view_box} role="img" aria-label={describe(house)}>
    <Rings/>
    for stone in house.stones key stone { <StoneShape stone={stone}/> }
  </svg>
}

// The shade is one very wide stroke, which begins at the cutoff and runs off the picture.
view Cutoff(radius: Int) {
  <circle class="shade" r={radius + half_width} stroke-width={2 * half_width}/>
  <circle class="cutoff" r={radius}/>
}

view Arrow(stone: Stone, house: House) {
  point = sheet.position(stone)

  <path
    class="arrow"
    d="M0 -13l-9 -13h5.5v-11h7v11h5.5z"
    transform="translate({point.x} {point.y}) rotate({arrow.bearing_from(stone, house)})"
  />
}

view Rank(stone: Stone, rank: Int) {
  point = sheet.position(stone)

  <g class="rank team-{stone.team.name}" style.animation-delay="{(rank - 1) * 160}ms">
    <circle cx={point.x} cy={point.y} r="12"/>
    <text x={point.x} y={point.y}>"{rank}"</text>
  </g>
}

// Gives a screen reader all that the eye would get, and still leaves the counting to the player.
fn describe(house: House) -> Text {
  stones = house.stones.sorted_by(stone => stone.distance)
  places = stones.map(stone => "{stone.team.label} {place_of(stone)}")
  "The stones, from the center outward: {places.join(", ")}."
}

fn place_of(stone: Stone) -> Text {
  if stone.is_biter() { return "touching the outer ring" }
  if stone.is_in_house() { return "in the rings" }
  if stone.is_near_miss() { "just off the outer ring" } else { "short of the rings" }
}
