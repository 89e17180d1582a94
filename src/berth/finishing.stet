// When a ship is finished, and what's in the way if it isn't.
part of berth

pub type Hindrance =
  | no_sail
  | on_bench(Text)
  | loose(Text)
  | not_raised(Text)
  | sticks_out(Text)
  | snagged
  | still_inside(Text)

// Nobody is inside, and every part is connected, has gone all the way up and is still behind the
// mouth. One is a sail.
pub spec fn Berth.is_finished_by(self, raising: Raising) -> Bool {
  @inside.is_empty()
    and raising.snag is none
    and (any _, part in @ship.parts { part.design is :sail(_) })
    and raising.end.is_in_bottle()
    and every name, _ in @ship.parts { @ship.joints.all.has(name) and raising.end.is_up(name) }
}

// Why the giant won't cork the bottle after this raising. If there's nothing, the ship is finished.
pub fn Berth.hindrances(self, raising: Raising) -> List<Hindrance> {
  claim result.is_empty() == @is_finished_by(raising)

  var found = List<Hindrance>()
  for name, _ in @ship.parts {
    invariant found.is_empty() == every done, _ in @ship.parts {
      _rest.has(done) or (@ship.joints.all.has(done) and raising.end.is_up(done))
    }

    if @part_hindrance(name, raising.end) is some(hindrance) { found.push(hindrance) }
  }

  found += sticking_out(raising.end)
  if not @ship.parts.any((_, part) => part.design is :sail(_)) { found.push(:no_sail) }
  if raising.snag is not none { found.push(:snagged) }
  found + @inside.map(worker => Hindrance.still_inside(worker))
}

fn sticking_out(raised: Pose) -> List<Hindrance> {
  claim result.is_empty() == raised.is_in_bottle()

  var found = List<Hindrance>()
  for name, body in raised.layout.bodies {
    if body.any(cell => cell.x < 0) { found.push(:sticks_out(name)) }
  }

  found
}

fn Berth.part_hindrance(self, name: Str, raised: Pose) -> Hindrance? {
  match @ship.stage(name) {
    :bench => :on_bench(name)
    :loose => :loose(name)
    :fastened => if raised.next_to_move(name) is none { none } else { :not_raised(name) }
  }
}
