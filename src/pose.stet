// A ship at one moment of a raising.
import ./grid { Cell }
import ./layout { Collision, Layout }
import ./ship { Ship }
import ./swing { Notch, Point, Swing, upright }
import ./thread { Thread }

pub type Pose {
  pub readonly ship: Frozen<Ship>,  // as it was before the raising
  pub readonly layout: Layout,
  notches: Map<Text, Notch> = Map(),  // of the masts that have begun to rise
  spreads: Map<Text, Int> = Map(),    // of the sails that have begun to open
}

pub data Hit { part: Text, collision: Collision }

pub fn Pose.new(ship: Ship) -> Pose { Pose { ship: Frozen.of(ship), layout: ship.layout } }

// The swing of a fastened mast, or of the mast that a sail is on.
pub fn Pose.swing(self, name: Str) -> Swing {
  mast = @ship.mast_of(name)
  @ship.swing(mast, @notches.get(mast) else 0)
}

fn Pose.spread(self, name: Str) -> Int { @spreads.get(name) else 1 }

// What a pull on a fastened part has to move next. That's its mast until it's upright, and then a
// sail until it's set. It's none once the part is all the way up.
pub fn Pose.next_to_move(self, name: Str) -> Text? {
  match @ship.design(name) {
    :hull(_) => none
    :mast(_) | :sail(_) if @swing(name).notch < upright => @ship.mast_of(name)
    :sail(sail) if @spread(name) < sail.width() => name
    :mast(_) | :sail(_) => none
  }
}

// The pose after a mast has risen by a notch, or a sail has opened by a cell.
pub fn Pose.advanced(self, name: Str) -> Pose fails Hit {
  var after = self
  if @ship.design(name) is :mast(_) {
    after.notches[name] = @swing(name).notch + 1
    for part in @swinging_with(name) { after.place(part) }
  } else {
    after.spreads[name] = @spread(name) + 1
    after.place(name)
  }

  after
}

// A mast and its sails, uppermost first, so that each makes way for the next.
fn Pose.swinging_with(self, mast: Str) -> List<Text> {
  var parts: List<Text> = [mast]
  for name, joint in @ship.joints.all {
    if joint.to == mast and @ship.design(name) is :sail(sail) {
      if sail.side == @swing(mast).mast.folds { parts.push(name) } else { parts.insert(0, name) }
    }
  }

  parts
}

fn Pose.place(edit self, part: Str) {
  body = if @ship.design(part) is :sail(sail) {
    @swing(part).sail_body(sail, @ship.sail_height(part), @spread(part))
  } else {
    @swing(part).mast_body()
  }

  // allow(slow-guard): every step is meant to be checked.
  @layout.nudge(part, body) catch collision { fail Hit { part, collision } }
}

// The points that a part's thread runs between, from its knot to the ring in the neck.
pub fn Pose.route(self, name: Str, tied: Thread) -> List<Point> {
  mast = @swing(name)
  knot = if @ship.design(name) is :sail(sail) {
    mast.point(@ship.sail_height(name) + sail.widest_row(), sail.side.sign * @spread(name))
  } else {
    mast.point(tied.knot else mast.mast.length)
  }

  ring = swing.center(@layout.bottle.ring())
  if tied.eye is some(eye) { [knot, swing.center(eye), ring] } else { [knot, ring] }
}

pub fn Pose.route_length(self, name: Str, tied: Thread) -> Int {
  points = @route(name, tied)
  List.filled_by(points.size - 1, i => points[i].distance(points[i + 1])).sum()
}
