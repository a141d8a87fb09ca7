// Helpers for page tests. They know only what's on the screen, and share no code with the page.
import test_tabs { BrowserTab, css }

// How far each of a team's stones is drawn from the center.
pub fn drawn_distances(tab: BrowserTab, team: Str) -> List<F64> {
  var distances = List<F64>()
  for index in 1..=tab.count(css("#house .sliding")) {
    rim = css("#house > :nth-child({index} of .sliding) .team-{team.lower_ascii()} .rim")
    if tab.count(rim) == 0 { continue }
    distances.push(number(tab.attribute(rim, "cx")).hypot(number(tab.attribute(rim, "cy"))))
  }

  distances.sorted()
}

fn number(attribute: Text?) -> F64 { attribute?.to_float() else panic("it isn't a number") }

pub data Count { team: Text, points: Int }

// Counts the stones as they're drawn. A blank end has no points.
pub fn count_by_eye(tab: BrowserTab) -> Count {
  for (team, rival) in [("Red", "Yellow"), ("Yellow", "Red")] {
    limit = min(drawn_distances(tab, rival).first() else 198.0, 198.0)
    points = drawn_distances(tab, team).count(distance => distance < limit)
    if points > 0 { return Count { team, points } }
  }

  Count { team: "Nobody", points: 0 }
}

pub fn Count.button(self) -> Text {
  if @points == 0 { "Nobody scores" } else { "{@team} scores {@points}" }
}

pub fn hook(team: Str, total: Int) -> Text { css("#hook-{team.lower_ascii()}-{total}") }

// A team's cards from left to right, each with the painted number that it hangs at.
pub fn cards(tab: BrowserTab, team: Str) -> List<(Text, Int)> {
  var found = List<(Text, Int)>()
  for total in 1..=16 {
    for card in tab.texts(css("#hook-{team.lower_ascii()}-{total} .end-card")) {
      found.push((card, total))
    }
  }

  found
}

pub fn total_on_board(tab: BrowserTab, team: Str) -> Int { cards(tab, team).last()?.1 else 0 }

pub fn right_hook(tab: BrowserTab, count: Count) -> Text {
  if count.points == 0 { return css("#hook-blank") }
  hook(count.team, total_on_board(tab, count.team) + count.points)
}

// Counts the end and hangs its card, with no mistakes.
pub fn count_and_hang(tab: BrowserTab) -> ignorable Count {
  count = count_by_eye(tab)
  tab.click(count.button())
  tab.click(right_hook(tab, count))
  count
}

// What a card says that its end came to.
pub fn score_on_board(tab: BrowserTab, end: Str) -> Count {
  for team in ["Red", "Yellow"] {
    var had = 0
    for (card, total) in cards(tab, team) {
      if card == end { return Count { team, points: total - had } }
      had = total
    }
  }

  Count { team: "Nobody", points: 0 }
}

// The button that answers the question about the board, if she's being asked one.
pub fn right_reading(tab: BrowserTab) -> Text? {
  if headline(tab).strip_prefix("Who scored in end ") is some(rest) {
    return score_on_board(tab, rest[..1]).button()
  }

  if headline(tab).cut_text(" the hammer in end ").1 is some(rest) {
    scorers =
      List.filled_by((try rest[..1].to_int()) - 1, index => score_on_board(tab, "{index + 1}").team)
    return if scorers.last_where(scorer => scorer != "Nobody") == "Red" { "Yellow" } else { "Red" }
  }

  team = try headline(tab).strip_prefix("What's ")?.strip_suffix("'s total?")
  "{total_on_board(tab, team)}"
}

pub fn read_board(tab: BrowserTab) {
  if right_reading(tab) is some(button) { tab.click(button) }
}

// Plays a whole end, with no mistakes.
pub fn play_end(tab: BrowserTab) -> ignorable Count {
  count = count_and_hang(tab)
  read_board(tab)
  count
}

pub fn headline(tab: BrowserTab) -> Text { tab.texts(css(".coach h2")).join("") }

pub fn advice_shown(tab: BrowserTab) -> Text { tab.texts(css(".advice .reason")).join("") }

// The skills that the panel shows as being practiced.
pub fn open_skills(tab: BrowserTab) -> List<Text> { tab.texts(css(".skills .practicing")) }

// How many passes those skills have between them.
pub fn open_passes(tab: BrowserTab) -> Int { tab.count(css(".skills .practicing .lit")) }

pub fn cleared_skills(tab: BrowserTab) -> List<Text> { tab.texts(css(".skills .cleared")) }
