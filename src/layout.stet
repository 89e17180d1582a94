// Which cells each part fills. A part can only get anywhere through this module, a step at a time.
import server/store
import ./bottle { Bottle }
import ./grid { Cell }

// Two bodies meet if they share a cell, or if they cross like an X at the corner of four cells, as
// two leaning masts could without sharing one.
spec fn meet(one: [Cell], other: [Cell]) -> Bool {
  any a in one {
    any b in other { a == b or cross(one, a, other, b) }
  }
}

spec fn cross(one: [Cell], a: Cell, other: [Cell], b: Cell) -> Bool {
  a.y == b.y
    and (a.x == b.x + 1 or b.x == a.x + 1)
    and (any c in one { c.x == b.x and c.y == b.y + 1 })
    and (any c in other { c.x == a.x and c.y == a.y + 1 })
}

pub type Layout { pub readonly bottle: Bottle, pub readonly bodies: Map<Text, List<Cell>> = Map() }
  // No part is ever in the glass, or in another part.
  claim every _, body in @bodies {
    every cell in body { not @bottle.is_glass(cell) }
  }
  // allow(slow-guard): the largest bottle has room for under 700 cells.
  claim every name, body in @bodies {
    every other_name, other in @bodies {
      if name != other_name { not meet(body, other) }
    }
  }
  // Nothing jumps. A part comes and goes in the open air, and otherwise moves by a cell at most.
  claim every method {
    @bottle == old @bottle and follows(self, old self) and follows(old self, self)
  }

// Whether each part of `one` is within a cell of where it is in `other`, or else in the open air.
spec fn follows(one: Layout, other: Layout) -> Bool {
  every name, body in one.bodies {
    if other.bodies.get(name) is some(there) {
      grid.keeps_near(body, there)
    } else {
      every cell in body { cell.x < 0 }
    }
  }
}

// Whether this is the layout `was`, but for the named part.
pub spec fn Layout.differs_only_in(self, was: Layout, name: Str) -> Bool {
  @bottle == was.bottle
    and every other: Text { other == name or @bodies.get(other) == was.bodies.get(other) }
}

pub Layout is store.Row

pub type Obstacle = glass | part(Text)
pub data Collision { obstacle: Obstacle, at: Cell }

pub fn Collision.describe(self) -> Text {
  match @obstacle {
    :glass => "the {if @at.y < 0 { "putty" } else { "glass" }} at {@at}"
    :part(name) => "{name} at {@at}"
  }
}

pub fn Layout.new(bottle: Bottle) -> Layout { Layout { bottle } }

pub fn Layout.body(self, name: Str) -> [Cell] {
  @bodies.get(name) else panic("every part in a bottle has a body")
}

fn has_cell_above(body: [Cell], cell: Cell) -> Bool {
  body.any(other => other.x == cell.x and other.y == cell.y + 1)
}

fn meeting_point(body: [Cell], other: [Cell]) -> Cell? {
  claim (result is not none) == meet(body, other)
  claim (result is not none) == meet(other, body)

  for cell in body {
    for beside in other {
      if cell.y != beside.y { continue }
      if cell.x == beside.x { return cell }
      is_next = (cell.x - beside.x).abs() == 1
      if is_next and has_cell_above(body, beside) and has_cell_above(other, cell) { return cell }
    }
  }

  none
}

spec fn Layout.has_room(self, name: Str, body: [Cell]) -> Bool {
  (every cell in body { not @bottle.is_glass(cell) }) and every other_name, other in @bodies {
    if other_name != name { not meet(body, other) }
  }
}

// What the named part would hit if it filled these cells.
pub fn Layout.collision(self, name: Str, body: [Cell]) -> Collision? {
  claim (result is none) == @has_room(name, body)

  for at in body {
    if @bottle.is_glass(at) { return Collision { obstacle: :glass, at } }
  }

  for other_name, other in @bodies {
    if other_name != name and meeting_point(body, other) is some(at) {
      return Collision { obstacle: :part(other_name), at }
    }
  }

  none
}

// Holds a new part in the open air outside the mouth.
pub fn Layout.add(edit self, name: Str, take body: List<Cell>) {
  require not @bodies.has(name), body.all(cell => cell.x < 0)

  if @collision(name, body) is some(collision) { fail collision }
  @bodies[name] = body
}

// Moves a part by so little that it can't have jumped over anything.
pub fn Layout.nudge(edit self, name: Str, take body: List<Cell>) {
  require grid.is_small_move(@body(name), body)
  claim succeeds == (old self).has_room(name, body)
  claim @differs_only_in(old self, name)
  claim if succeeds { @bodies.get(name) == body } else { identical(self, old self) }

  if @collision(name, body) is some(collision) { fail collision }
  @bodies[name] = body
}

// Takes away a part that's back in the open air.
pub fn Layout.remove(edit self, name: Str) {
  require @body(name).all(cell => cell.x < 0)

  @bodies.retain((other, _) => other != name)
}
