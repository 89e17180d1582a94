// A ship at one moment of a raising.
import ./grid { Cell }
import ./layout { Collision, Layout }
import ./ship { Ship }
import ./swing { Notch, Point, Swing, upright }
import ./thread { Thread }

pub type Pose {
  pub readonly ship: Frozen<Ship>,  // as it was before the raising
  pub readonly layout: Layout,
  notches: Map<Text, Notch> = Map(),  // of the masts that have begun to rise
  spreads: Map<Text, Int> = Map(),    // of the sails that have begun to open
}

pub data Hit { part: Text, collision: Collision }

pub fn Pose.new(ship: Ship) -> Pose { Pose { ship: Frozen.of(ship), layout: ship.layout } }

// The swing of a fastened mast, or of the mast that a sail is on.
pub fn Pose.swing(self, name: Str) -> Swing { @ship.swing(@ship.mast_of(name), @notch(name)) }

fn Pose.notch(self, name: Str) -> Notch { @notches.get(@ship.mast_of(name)) else 0 }

fn Pose.spread(self, name: Str) -> Int { @spreads.get(name) else 1 }

// Whether a mast is upright, or a sail is on an upright mast with every row drawn out in full.
pub spec fn Pose.is_up(self, name: Str) -> Bool {
  match @ship.parts.get(name)?.design {
    some(:mast(_)) => @notches.get(name) == upright
    some(:sail(sail)) => @ship.joints.all.get(name)?.to is some(mast)
      and @notches.get(mast) == upright
      and every width in sail.widths { width <= (@spreads.get(name) else 1) }
    some(:hull(_)) | none => true
  }
}

// Whether every part is wholly past the mouth. A sail can swing out of it.
pub spec fn Pose.is_in_bottle(self) -> Bool {
  every _, body in @layout.bodies {
    every cell in body { cell.x >= 0 }
  }
}

// What a pull on a fastened part has to move next. That's its mast until it's upright, and then a
// sail until it's set. It's none once the part is all the way up.
pub fn Pose.next_to_move(self, name: Str) -> Text? {
  claim (result is none) == @is_up(name)
  claim if result is some(next) {
    not @is_up(next) and (next == name or @ship.is_sail_on(name, next))
  }

  match @ship.design(name) {
    :hull(_) => none
    :mast(_) | :sail(_) if @swing(name).notch < upright => @ship.mast_of(name)
    :sail(sail) if @spread(name) < sail.width() => name
    :mast(_) | :sail(_) => none
  }
}

// The pose after a mast has risen by a notch, or a sail has opened by a cell.
pub fn Pose.advanced(self, name: Str) -> Pose fails Hit {
  proved require not @is_up(name)

  // Nothing else moves but the sails on that mast.
  claim if succeeds {
    identical(result.ship, @ship) and result.layout.bottle == @layout.bottle and every part: Text {
      part == name
        or @ship.is_sail_on(part, name)
        or result.layout.bodies.get(part) == @layout.bodies.get(part)
    }
  }

  // What's up stays up.
  claim if succeeds {
    every part: Text {
      if @is_up(part) { result.is_up(part) }
    }
  }

  // A mast and its sails really go to the new notch, which is where their knots are measured.
  claim if succeeds {
    result.is_placed(name) and every part, _ in @ship.parts {
      if @ship.is_sail_on(part, name) { result.is_placed(part) }
    }
  }

  var after = self
  if @ship.design(name) is :mast(_) {
    after.notches[name] = @swing(name).notch + 1
    spec turned = after
    parts = @swinging_with(name)
    for done, part in parts {
      invariant identical(after, Pose { ..turned, layout: after.layout })
      invariant every i in 0..done { after.is_placed(parts[i]) }

      after.place(part)
    }
  } else {
    after.spreads[name] = @spread(name) + 1
    after.place(name)
  }

  after
}

// A mast and its sails, uppermost first, so that each makes way for the next.
fn Pose.swinging_with(self, mast: Str) -> List<Text> {
  claim every part: Text {
    result.has(part) == (part == mast or @ship.is_sail_on(part, mast))
  }

  var parts: List<Text> = [mast]
  for name, joint in @ship.joints.all {
    if joint.to == mast and @ship.design(name) is :sail(sail) {
      if sail.side == @swing(mast).mast.folds { parts.push(name) } else { parts.insert(0, name) }
    }
  }

  parts
}

// The cells that a fastened mast or sail fills, at a notch of its mast and a spread.
fn cells(ship: Ship, part: Str, notch: Notch, spread: Int) -> List<Cell> {
  mast = ship.swing(ship.mast_of(part), notch)
  :sail(sail) = ship.design(part) else return mast.mast_body()
  mast.sail_body(sail, ship.sail_height(part), spread)
}

spec fn Pose.is_placed(self, part: Str) -> Bool {
  @layout.bodies.get(part) == cells(@ship, part, @notch(part), @spread(part))
}

fn Pose.place(edit self, part: Str) {
  claim if succeeds { @is_placed(part) }
  claim @layout.differs_only_in(old @layout, part)

  body = cells(@ship, part, @notch(part), @spread(part))

  // allow(slow-guard): every step is meant to be checked.
  @layout.nudge(part, body) catch collision { fail Hit { part, collision } }
}

// The points that a part's thread runs between, from its knot to the ring in the neck.
pub fn Pose.route(self, name: Str, tied: Thread) -> List<Point> {
  mast = @swing(name)
  knot = if @ship.design(name) is :sail(sail) {
    mast.point(@ship.sail_height(name) + sail.widest_row(), sail.side.sign * @spread(name))
  } else {
    mast.point(tied.knot else mast.mast.length)
  }

  ring = swing.center(@layout.bottle.ring())
  if tied.eye is some(eye) { [knot, swing.center(eye), ring] } else { [knot, ring] }
}

pub fn Pose.route_length(self, name: Str, tied: Thread) -> Int {
  points = @route(name, tied)
  List.filled_by(points.size - 1, i => points[i].distance(points[i + 1])).sum()
}
