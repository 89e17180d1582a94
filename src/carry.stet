// Gets folded parts in, around and out of a bottle. This only finds the way, and the layout checks
// every step of it.
import ./grid { Cell }
import ./layout { Collision, Layout }

// Slides a part in under the roof of the neck, as far as it will go. It fails unless all of the
// part gets past the mouth.
pub fn feed(before: Layout, name: Str, body: [Cell]) -> Layout fails Collision {
  var after = copy before
  start = Cell(-1, before.bottle.neck_top).minus(grid.far_corner(body))

  // allow(slow-guard): every step is meant to be checked.
  after.add(name, grid.shifted(body, start))
  loop {
    // allow(slow-guard): every step is meant to be checked.
    after.nudge(name, grid.shifted(after.body(name), Cell(1, 0))) catch collision {
      if grid.corner(after.body(name)).x < 0 { fail collision }
      return after
    }
  }
}

// Carries a part, without turning it, until its lower left corner is at `corner`.
pub fn move(before: Layout, name: Str, corner: Cell) -> Layout fails Collision {
  var after = copy before
  body = before.body(name)
  for offset in route(before, name, corner.minus(grid.corner(body))) {
    // allow(slow-guard): every step is meant to be checked.
    after.nudge(name, grid.shifted(body, offset))
  }

  after
}

// Takes a part back out through the neck.
pub fn withdraw(before: Layout, name: Str) -> Layout fails Collision {
  size = grid.far_corner(before.body(name)).minus(grid.corner(before.body(name)))
  var after = move(before, name, Cell(-1, before.bottle.neck_top).minus(size))

  // allow(slow-guard): every step is meant to be checked.
  after.remove(name)
  after
}

// The offsets along a shortest way to `goal`. If there's none, it fails with the obstacle that
// turned the search back closest to the goal.
fn route(within: Layout, name: Str, goal: Cell) -> List<Cell> fails Collision {
  body = within.body(name)
  if within.collision(name, grid.shifted(body, goal)) is some(collision) { fail collision }

  // The open air has no end, so the search only leaves the bottle to reach its goal.
  leftmost = -grid.far_corner(body).x
  start = Cell(0, 0)
  var previous = Map.of_pairs([(start, start)]), blocked = Map<Cell, Collision>()
  var frontier = Deque<Cell>()
  frontier.push_back(start)
  while frontier.pop_front() is some(offset) {
    if offset == goal { return retrace(previous, goal) }
    for step in grid.steps {
      next = offset.plus(step)
      if previous.has(next) or blocked.has(next) or (next.x < leftmost and next != goal) {
        continue
      }

      if within.collision(name, grid.shifted(body, next)) is some(collision) {
        blocked[next] = collision
      } else {
        previous[next] = offset
        frontier.push_back(next)
      }
    }
  }

  entries = blocked.entry_list()
  closest = entries.min_by(entry => (entry.key.x - goal.x).abs() + (entry.key.y - goal.y).abs())
    else panic("a search that ended was turned back by something")
  fail closest.value
}

fn retrace(previous: Map<Cell, Cell>, goal: Cell) -> List<Cell> {
  var backward = List<Cell>(), offset = goal
  while offset != Cell(0, 0) {
    backward.push(offset)
    offset = previous.get(offset) else panic("the search reached this offset")
  }

  backward.reversed()
}
