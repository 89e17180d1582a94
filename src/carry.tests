import random
import ./samples { hull }
import ./ship

fn box(width: Int, height: Int) -> List<Cell> {
  List.filled_by(width * height, i => Cell(i % width, i / width))
}

test "a part as tall as the neck slides to the far end, and a taller one stays out" {
  kind = each(Bottle.all)
  fed = feed(Layout(kind), "a", box(5, kind.neck_height()))
  expect grid.corner(fed.body("a")) == Cell(kind.length - 5, kind.neck_bottom)
  expect feed(Layout(kind), "a", box(5, kind.neck_height() + 1)) fails Collision {
    obstacle: :glass,
    ..,
  }
}

test "parts queue up until one would stick out of the mouth, and then it has to fit underneath" {
  first = feed(Layout(:flask), "a", box(24, 1))
  expect grid.corner(feed(first, "b", box(6, 1)).body("b")) == Cell(0, 8)
  expect grid.corner(feed(first, "b", box(7, 3)).body("b")) == Cell(23, 5)
  expect feed(first, "b", box(7, 4)) fails Collision { obstacle: :part("a"), .. }
}

test "a part is carried around another, but not into it or the putty" {
  both = feed(feed(Layout(:flask), "a", box(8, 4)), "b", box(3, 3))
  expect move(both, "b", Cell(27, 0)).body("b") == grid.shifted(box(3, 3), Cell(27, 0))
  expect move(both, "b", Cell(27, 3)) fails Collision { obstacle: :part("a"), .. }
  expect move(both, "b", Cell(27, -1)) fails Collision { obstacle: :glass, .. }
}

test "a part can't get out past one that plugs the neck" {
  plugged = move(feed(feed(Layout(:flask), "a", box(2, 2)), "plug", box(3, 3)), "plug", Cell(0, 5))
  expect withdraw(plugged, "a") fails Collision { obstacle: :part("plug"), .. }
  expect withdraw(withdraw(plugged, "plug"), "a").bodies.is_empty()
}

test "a part leaves by any row of the neck that's clear" {
  both = feed(feed(Layout(:flask), "a", box(2, 1)), "wedge", box(1, 1))
  expect withdraw(move(both, "wedge", Cell(0, 8)), "a").bodies.keys() == ["wedge"]
}

test "a part is fed by any row of the neck that's clear" {
  wedged = move(feed(Layout(:flask), "wedge", box(1, 1)), "wedge", Cell(0, 8))
  expect feed(wedged, "a", box(2, 1)).body("a") == [Cell(28, 7), Cell(29, 7)]
}

test "a part can go out of the mouth, and back in by another row" {
  // The shelf splits the neck into two lanes, and the plug shuts the lower one's inner end.
  var split = Layout(:flask)
  places = [("a", 1, Cell(1, 5)), ("plug", 1, Cell(3, 5)), ("shelf", 4, Cell(0, 6))]
  for (name, width, corner) in places {
    split = move(feed(split, name, box(width, 1)), name, corner)
  }

  expect move(split, "a", Cell(20, 0)).body("a") == [Cell(20, 0)]
}

// ## Against a plain search

// Every corner that a part can be carried to, out to well beyond the mouth.
fn reachable(within: Layout, name: Str) -> Set<Cell> {
  start = grid.corner(within.body(name))
  shape = within.body(name).map(cell => cell.minus(start))
  var found = Set.of([start]), unvisited: List<Cell> = [start]
  while unvisited.pop() is some(at) {
    for (x, y) in [(at.x - 1, at.y), (at.x + 1, at.y), (at.x, at.y - 1), (at.x, at.y + 1)] {
      next = Cell(x, y)
      if x < -9 or not -4 <= y <= 24 or found.has(next) { continue }
      if within.collision(name, grid.shifted(shape, next)) is none {
        found.add(next)
        unvisited.push(next)
      }
    }
  }

  found
}

// Usually in or near the neck, where parts get in each other's way.
fn random_place(edit rng: random.Rng, kind: Bottle) -> Cell {
  if rng.below(4) == 0 { return Cell(rng.below(kind.length), rng.below(kind.height)) }
  Cell(rng.below(7), kind.neck_bottom + rng.below(kind.neck_height()))
}

fn random_shape(edit rng: random.Rng) -> List<Cell> {
  drawings = ["#", "#", "##", "####", "# #", "#. ##", "## .#", "#.# ###", "# # #"]
  ship.folded_body(hull(drawings[rng.below(drawings.size)]))
}

fn random_clutter(edit rng: random.Rng, kind: Bottle) -> Layout {
  var clutter = Layout(kind)
  for i in 0..6 {
    clutter = feed(clutter, "part{i}", random_shape(edit rng)) catch _ { continue }
    clutter = move(clutter, "part{i}", random_place(edit rng, kind)) catch _ { continue }
  }

  clutter
}

test "a part is moved or withdrawn exactly when a plain search finds a way" (
  kind: Bottle,
  seed: u32,
) {
  var rng = random.new(seed)
  clutter = random_clutter(edit rng, kind)
  for name, body in clutter.bodies {
    corners = reachable(clutter, name)
    if corners.has(Cell(-9, 0)) {
      expect withdraw(clutter, name).bodies.keys() == clutter.bodies.keys().filter(it => it != name)
    } else {
      expect withdraw(clutter, name) fails Collision { .. }
    }

    for _ in 0..4 {
      goal = random_place(edit rng, kind)
      if corners.has(goal) {
        offset = goal.minus(grid.corner(body))
        expect move(clutter, name, goal).body(name) == grid.shifted(body, offset)
      } else {
        expect move(clutter, name, goal) fails Collision { .. }
      }
    }
  }
}

test "a part is fed by the highest row with a straight way past the mouth, if there is one" (
  kind: Bottle,
  seed: u32,
) {
  var rng = random.new(seed)
  clutter = random_clutter(edit rng, kind)
  shape = random_shape(edit rng)

  // Where the part would stop in each row, from the floor up, if that's past the mouth.
  var stops = List<Cell>()
  for y in 0..kind.height {
    var x = -9
    while clutter.collision("new", grid.shifted(shape, Cell(x + 1, y))) is none { x += 1 }
    if x >= 0 { stops.push(Cell(x, y)) }
  }

  if stops.last() is some(stop) {
    expect feed(clutter, "new", shape).body("new") == grid.shifted(shape, stop)
  } else {
    expect feed(clutter, "new", shape) fails Collision { .. }
  }
}
