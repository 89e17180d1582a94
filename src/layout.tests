// Slides a body in from the left, at the height where it's to end up.
fn slide_in(edit layout: Layout, name: Str, body: [Cell]) {
  layout.add(name, grid.shifted(body, Cell(-40, 0)))
  for distance in reverse 0..40 { layout.nudge(name, grid.shifted(body, Cell(-distance, 0))) }
}

test "the neck is the only way in" {
  var layout = Layout(:flask)
  slide_in(edit layout, "fits", [Cell(9, 5), Cell(9, 8)])

  y = each(-1, 0, 4, 9, 13, 14)
  expect slide_in(edit layout, "misses", [Cell(9, y)]) fails Collision { obstacle: :glass, .. }
  expect layout.body("misses") == [Cell(-1, y)]
}

test "a part stops at another" {
  var layout = Layout(:flask)
  slide_in(edit layout, "first", [Cell(9, 5)])
  expect slide_in(edit layout, "second", [Cell(12, 5)]) fails Collision {
    obstacle: :part("first"),
    at: Cell { x: 9, y: 5 },
  }

  expect layout.body("second") == [Cell(8, 5)]
}

test "leaning parts can lie side by side, but can't cross between cells" {
  var layout = Layout(:flask)
  slide_in(edit layout, "rising", [Cell(9, 5), Cell(10, 6)])
  expect layout.collision("parallel", [Cell(8, 5), Cell(9, 6)]) is none
  expect layout.collision("falling", [Cell(10, 5), Cell(9, 6)])?.obstacle == :part("rising")
}
