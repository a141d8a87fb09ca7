// Helpers for page tests. They know only what's on the screen, and share no code with the page.
import test_tabs { BrowserTab, css }

// How far each of a team's stones is drawn from the center.
pub fn drawn_distances(tab: BrowserTab, team: Str) -> List<F64> {
  var distances = List<F64>()
  for index in 1..=tab.count(css("#house .sliding")) {
    rim = css("#house > :nth-child({index} of .sliding) .team-{team.lower_ascii()} .rim")
    if tab.count(rim) == 0 { continue }
    distances.push(number(tab.attribute(rim, "cx")).hypot(number(tab.attribute(rim, "cy"))))
  }

  distances.sorted()
}

fn number(attribute: Text?) -> F64 { attribute?.to_float() else panic("it isn't a number") }
