import ./samples { house_of, red, yellow }

test "a screen reader is told which stones at the edge touch the rings" {
  expect describe(house_of([red(204), yellow(240), yellow(192), red(165)]))
    == "The stones, from the center outward: Red in the rings, Yellow touching the outer ring, "
      + "Red just off the outer ring, Yellow short of the rings."
}
