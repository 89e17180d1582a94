// Gets folded parts in, around and out of a bottle. This only finds the way, and the layout checks
// every step of it.
import ./bottle { Bottle }
import ./grid { Cell }
import ./layout { Collision, Layout }

// Whether `after` is `before` with a new part of this shape, which is wholly past the mouth.
spec fn is_fed(before: Layout, after: Layout, name: Str, body: [Cell]) -> Bool {
  after.differs_only_in(before, name)
    and after.bodies.get(name) is some(fed)
    and fed.size > 0
    and grid.is_shifted(body, fed, fed[0].x - body[0].x, fed[0].y - body[0].y)
    and every cell in fed { cell.x >= 0 }
}

// Slides a part in by the highest row that lets all of it past the mouth. If there's none, it fails
// with what stopped it under the roof of the neck.
pub fn feed(before: Layout, name: Str, body: [Cell]) -> Layout fails Collision {
  claim if succeeds { is_fed(before, result, name, body) }

  slide_in(before, name, body, before.bottle.neck_top) catch collision {
    for top in reverse before.bottle.neck_bottom..before.bottle.neck_top {
      return slide_in(before, name, body, top) catch _ { continue }
    }

    fail collision
  }
}

// Slides a part as far as it will go, with its top in the row `top`.
fn slide_in(before: Layout, name: Str, body: [Cell], top: Int) -> Layout fails Collision {
  claim if succeeds { is_fed(before, result, name, body) }

  var after = copy before
  start = Cell(-1, top).minus(grid.far_corner(body))

  // allow(slow-guard): every step is meant to be checked.
  after.add(name, grid.shifted(body, start))
  loop {
    invariant after.differs_only_in(before, name)
    invariant after.bodies.get(name) is some(fed)
      and fed.size > 0
      and grid.is_shifted(body, fed, fed[0].x - body[0].x, fed[0].y - body[0].y)

    // allow(slow-guard): every step is meant to be checked.
    after.nudge(name, grid.shifted(after.body(name), Cell(1, 0))) catch collision {
      if grid.corner(after.body(name)).x < 0 { fail collision }
      return after
    }
  }
}

// Carries a part, without turning it, until its lower left corner is at `corner`.
pub fn move(before: Layout, name: Str, corner: Cell) -> Layout fails Collision {
  spec from = grid.corner(before.body(name))
  claim if succeeds {
    result.differs_only_in(before, name)
      and result.bodies.get(name) is some(moved)
      and grid.is_shifted(before.body(name), moved, corner.x - from.x, corner.y - from.y)
  }

  var after = copy before
  body = before.body(name)
  way = route(before, name, corner.minus(grid.corner(body)))
  for done, offset in way {
    spec last = if done == 0 { Cell(0, 0) } else { way[done - 1] }

    invariant after.bodies.get(name) is some(moved) and grid.is_shifted(body, moved, last.x, last.y)

    // allow(slow-guard): every step is meant to be checked.
    after.nudge(name, grid.shifted(body, offset))
  }

  after
}

// Takes a part back out through the neck.
pub fn withdraw(before: Layout, name: Str) -> Layout fails Collision {
  claim if succeeds {
    result.differs_only_in(before, name) and not result.bodies.has(name)
  }

  size = grid.far_corner(before.body(name)).minus(grid.corner(before.body(name)))
  var after = move(before, name, Cell(-1, before.bottle.neck_top).minus(size))

  // allow(slow-guard): every step is meant to be checked.
  after.remove(name)
  after
}

// The offsets along a shortest way to `goal`. If there's none, it fails with the obstacle that
// turned the search back closest to the goal.
fn route(within: Layout, name: Str, goal: Cell) -> List<Cell> fails Collision {
  claim if succeeds { (result.last() else Cell(0, 0)) == goal }

  body = within.body(name)
  if within.collision(name, grid.shifted(body, goal)) is some(collision) { fail collision }

  far = grid.far_corner(body)
  start = Cell(0, 0)
  var previous = Map.of_pairs([(start, start)]), blocked = Map<Cell, Collision>()
  var frontier = Deque<Cell>()
  frontier.push_back(start)
  while frontier.pop_front() is some(offset) {
    if offset == goal { return retrace(previous, goal) }
    for step in grid.steps {
      next = offset.plus(step)
      if previous.has(next) or blocked.has(next) or is_astray(within.bottle, far.plus(next)) {
        continue
      }

      if within.collision(name, grid.shifted(body, next)) is some(collision) {
        blocked[next] = collision
      } else {
        previous[next] = offset
        frontier.push_back(next)
      }
    }
  }

  entries = blocked.entry_list()
  closest = entries.min_by(entry => (entry.key.x - goal.x).abs() + (entry.key.y - goal.y).abs())
    else panic("a search that ended was turned back by something")
  fail closest.value
}

// The open air has no end, so a search keeps to the strip that's just outside the mouth. That's
// enough for a part to leave by one row of the neck and come back by another.
fn is_astray(kind: Bottle, far_corner: Cell) -> Bool {
  far_corner.x < -1 or (far_corner.x == -1 and not 0 <= far_corner.y < kind.height)
}

fn retrace(previous: Map<Cell, Cell>, goal: Cell) -> List<Cell> {
  claim (result.last() else Cell(0, 0)) == goal

  var backward = List<Cell>(), offset = goal
  while offset != Cell(0, 0) {
    invariant (backward.first() else offset) == goal

    backward.push(offset)
    offset = previous.get(offset) else panic("the search reached this offset")
  }

  backward.reversed()
}
