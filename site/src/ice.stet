// The parts of a picture of the sheet, drawn to scale with one unit for a centimeter.
import ./house { Stone, house_radius, stone_radius }
import ./sheet

pub view Rings() {
  <g>
    <circle class="twelve-foot" r={house_radius}/>
    <circle class="bare" r="122"/>
    <circle class="four-foot" r="61"/>
    <circle class="bare" r="15"/>
    <path class="lines" d="M0 -300V300M-300 0H300M-300 -{house_radius}H300"/>
  </g>
}

// A stone has no shadow, and its rim is drawn inside its radius. Either would blur whether it
// touches the rings.
pub view StoneShape(stone: Stone, is_faded: Bool = false) {
  point = sheet.position(stone)

  <g class="stone team-{stone.team.name}">
    <circle class="rim" cx={point.x} cy={point.y} r={stone_radius}/>
    <g transform="translate({point.x} {point.y}) rotate({stone.bearing * 7})">
      <circle class="granite" r="13.8"/>
      <circle class="cap" r="10.6"/>
      <rect class="handle" x="-7.5" y="-2.4" width="15" height="4.8" rx="2.4"/>
      <path class="gleam" d="M-5 -0.6H3"/>
    </g>
    if is_faded {
      <circle class="faded" cx={point.x} cy={point.y} r={stone_radius}/>
    }
  </g>
}
