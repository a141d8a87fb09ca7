import test_tabs { BrowserTab, css, open_tab }
import ./confusion { Confusion }
import ./drill { Drill }
import ./games { finish_end, play_until_mistake, sixth_end, slip }
import ./marks { house_marks }
import ./player { drawn_distances }
import ./samples { big_houses, house_of, red, yellow }
import ./saves { save_game }
import ./sheet { Point }

test "a screen reader is told which stones at the edge touch the rings" {
  expect describe(house_of([red(204), yellow(240), yellow(192), red(165)]))
    == "The stones, from the center outward: Red in the rings, Yellow touching the outer ring, "
      + "Red just off the outer ring, Yellow short of the rings."
}

fn apart(a: Point, b: Point) -> F64 { (a.x - b.x).hypot(a.y - b.y) }

// Where an SVG transform that's made of rotations and translations puts a point.
fn transformed(transform: Str, start: Point) -> Point {
  var point = start
  for step in reverse transform.split(')').list() {
    (name, some(rest)) = step.cut('(') else continue
    by = rest.split(' ').list().map(word => word.to_float() else panic("it isn't a number"))
    point = if name.trim() == "translate" {
      Point { x: point.x + by[0], y: point.y + by[1] }
    } else {
      angle = by[0] * 3.141592653589793 / 180.0
      (sin, cos) = (angle.sin(), angle.cos())
      Point { x: point.x * cos - point.y * sin, y: point.x * sin + point.y * cos }
    }
  }

  point
}

// The corners of an arrow as it's drawn, beginning with its tip.
fn corners(transform: Str) -> List<Point> {
  [(0.0, -13.0), (-9.0, -26.0), (9.0, -26.0), (-3.5, -37.0), (3.5, -37.0)].map(
    ((x, y)) => transformed(transform, Point { x, y })
  )
}

test "each arrow of a guide touches its own stone, hides nothing, and is whole" with test_tabs {
  set_time_limit(120s)
  var missed = play_until_mistake(each(Confusion.all.filter(one => one.step == :count)), 0)
  finish_end(edit missed)
  tab = open_tab("/")
  for seed in 0..40 {
    var drill = copy missed
    drill.advance(seed)
    expect_clear_arrows(tab, drill)
  }
}

test "a big end's arrows are as clear, and its marks are on the right stones" with test_tabs {
  set_time_limit(120s)
  tab = open_tab("/")
  for big in big_houses(each(0..4)) {
    (house, team) = (big.house, big.team.label)
    for cause in Confusion.all {
      var drill = sixth_end(house)
      if not slip(edit drill, cause) { continue }
      expect_clear_arrows(tab, drill)
      if tab.count(css(".cutoff")) > 0 and tab.attribute(css(".cutoff"), "r") is some(radius) {
        expect radius == drawn_distances(tab, big.team.other().label)[0].to_fixed(0)
      }
    }

    // The numbers go outward from the center, on just the stones that count.
    tab.click("{team} scores {big.points}")
    expect tab.count(css(".rank")) == big.points
    expect tab.count(css(".faded")) == house.stones.size - big.points
    for index, distance in drawn_distances(tab, team)[..big.points] {
      rank = css(".rank.team-{big.team.name} text", text: "{index + 1}")
      [x, y] = ["x", "y"].filter_map(name => tab.attribute(rank, name)?.to_float())
        else panic("it has no place")
      expect x.hypot(y) == distance
    }
  }
}

fn expect_clear_arrows(tab: BrowserTab, drill: Drill) {
  save_game(tab, drill)
  for index, stone in house_marks(drill).arrowed {
    drawn = css("#house > :nth-child({index + 1} of .arrow)")
    expect tab.attribute(drawn, "d") == "M0 -13l-9 -13h5.5v-11h7v11h5.5z"
    outline = corners(tab.attribute(drawn, "transform") else "")
    expect apart(outline[0], sheet.position(stone)) < 15.0

    for corner in outline[1..] {
      expect corner.x.abs() < 237.0 and -215.0 < corner.y < 275.0
      for other in drill.current.house.stones {
        expect apart(corner, sheet.position(other)) > 15.0
        expect not other.is_near_miss() or apart(corner, sheet.point_at(186, other.bearing)) > 3.0
      }
    }
  }
}
