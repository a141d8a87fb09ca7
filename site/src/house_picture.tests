import json
import test_tabs { css, open_tab }
import ./confusion { Confusion }
import ./marks { house_marks }
import ./samples { finish_end, house_of, play_until_mistake, red, yellow }
import ./sheet { Point }

test "a screen reader is told which stones at the edge touch the rings" {
  expect describe(house_of([red(204), yellow(240), yellow(192), red(165)]))
    == "The stones, from the center outward: Red in the rings, Yellow touching the outer ring, "
      + "Red just off the outer ring, Yellow short of the rings."
}

fn apart(a: Point, b: Point) -> F64 { (a.x - b.x).hypot(a.y - b.y) }

// Where an SVG transform that's made of rotations and translations puts a point.
fn transformed(transform: Str, start: Point) -> Point {
  var point = start
  for step in reverse transform.split(')').list() {
    (name, some(rest)) = step.cut('(') else continue
    by = rest.split(' ').list().map(word => word.to_float() else panic("it isn't a number"))
    point = if name.trim() == "translate" {
      Point { x: point.x + by[0], y: point.y + by[1] }
    } else {
      angle = by[0] * 3.141592653589793 / 180.0
      (sin, cos) = (angle.sin(), angle.cos())
      Point { x: point.x * cos - point.y * sin, y: point.x * sin + point.y * cos }
    }
  }

  point
}

// The corners of an arrow as it's drawn, beginning with its tip.
fn corners(transform: Str) -> List<Point> {
  [(0.0, -13.0), (-9.0, -26.0), (9.0, -26.0), (-3.5, -37.0), (3.5, -37.0)].map(
    ((x, y)) => transformed(transform, Point { x, y })
  )
}

test "each arrow of a guide touches its own stone, hides nothing, and is whole" with test_tabs {
  set_time_limit(120s)
  var missed = play_until_mistake(each(Confusion.all.filter(one => one.step == :count)), 0)
  finish_end(edit missed)
  tab = open_tab("/")
  for seed in 0..40 {
    var drill = copy missed
    drill.advance(seed)
    tab.store(:local, "hang-the-score", json.encode(drill))
    for index, stone in house_marks(drill).arrowed {
      drawn = css("#house > :nth-child({index + 1} of .arrow)")
      expect tab.attribute(drawn, "d") == "M0 -13l-9 -13h5.5v-11h7v11h5.5z"
      outline = corners(tab.attribute(drawn, "transform") else "")
      expect apart(outline[0], sheet.position(stone)) < 15.0

      for corner in outline[1..] {
        expect corner.x.abs() < 237.0 and -215.0 < corner.y < 275.0
        for other in drill.current.house.stones {
          expect apart(corner, sheet.position(other)) > 15.0
          expect not other.is_near_miss() or apart(corner, sheet.point_at(186, other.bearing)) > 3.0
        }
      }
    }
  }
}
