import ./bottle { Bottle }

fn box(width: Int, height: Int) -> List<Cell> {
  List.filled_by(width * height, i => Cell(i % width, i / width))
}

test "a part as tall as the neck slides to the far end, and a taller one stays out" {
  kind = each(Bottle.all)
  fed = feed(Layout(kind), "a", box(5, kind.neck_height()))
  expect grid.corner(fed.body("a")) == Cell(kind.length - 5, kind.neck_bottom)
  expect feed(Layout(kind), "a", box(5, kind.neck_height() + 1)) fails Collision {
    obstacle: :glass,
    ..,
  }
}

test "parts queue up until one would stick out of the mouth" {
  first = feed(Layout(:flask), "a", box(24, 1))
  expect grid.corner(feed(first, "b", box(6, 1)).body("b")) == Cell(0, 8)
  expect feed(first, "b", box(7, 1)) fails Collision { obstacle: :part("a"), .. }
}

test "a part is carried around another, but not into it or the putty" {
  both = feed(feed(Layout(:flask), "a", box(8, 4)), "b", box(3, 3))
  expect move(both, "b", Cell(27, 0)).body("b") == grid.shifted(box(3, 3), Cell(27, 0))
  expect move(both, "b", Cell(27, 3)) fails Collision { obstacle: :part("a"), .. }
  expect move(both, "b", Cell(27, -1)) fails Collision { obstacle: :glass, .. }
}

test "a part can't get out past one that plugs the neck" {
  plugged = move(feed(feed(Layout(:flask), "a", box(2, 2)), "plug", box(3, 3)), "plug", Cell(0, 5))
  expect withdraw(plugged, "a") fails Collision { obstacle: :part("plug"), .. }
  expect withdraw(withdraw(plugged, "plug"), "a").bodies.is_empty()
}
