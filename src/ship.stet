// A ship as its crew leaves it between tugs, with every mast flat and every sail furled.
import server/store
import ./bottle { Bottle }
import ./carry
import ./design { Design, Mast, Sail }
import ./grid { Cell }
import ./joints { Joints }
import ./layout { Collision, Layout }
import ./refusal { Refusal }
import ./swing { Swing }
import ./thread { Slack, Slacks, Thread }

pub const max_parts = 40

pub data Part { design: Design, designer: Text }

// A part is on the bench until it's in the layout, and then loose until it has a joint.
pub type Ship {
  pub readonly parts: Map<Text, Part> = Map(),
  pub readonly layout: Layout,
  pub readonly joints: Joints = Joints(),
  pub readonly threads: Map<Text, Thread> = Map(),  // by the part that each is tied to
}
  // Whatever is in the layout is one of the ship's parts, as designed and past the mouth.
  claim every name, body in @layout.bodies {
    @parts.get(name) is some(part)
      and has_shape(part.design, body)
      and every cell in body { cell.x >= 0 }
  }
  // A part with a joint is in the bottle, and touches what supports it. The keel is in the putty.
  claim every name, joint in @joints.all {
    @parts.get(name) is some(part)
      and @layout.bodies.get(name) is some(body)
      and if joint.to is some(to) {
        @parts.get(to) is some(support)
          and can_support(support.design, part.design)
          and @layout.bodies.get(to) is some(other)
          and grid.share_an_edge(body, other)
      } else {
        part.design is :hull(_) and any cell in body { cell.y == 0 }
      }
  }
  // A thread is tied to a fastened mast or sail.
  claim every name, _ in @threads {
    @joints.has(name) and @parts.get(name) is some(part) and part.design is not :hull(_)
  }
  // A part stays as it was fastened, and where, until it's unfastened.
  claim every method {
    @layout.bottle == old @layout.bottle and every name, joint in old @joints.all {
      @layout.bodies.get(name) == (old @layout).bodies.get(name)
        and @parts.get(name) == (old @parts).get(name)
        and (@joints.all.get(name) else joint) == joint
    }
  }

pub Ship is store.Row

// Whether these cells are a folded part of this design, wherever it is.
spec fn has_shape(made: Design, body: [Cell]) -> Bool {
  body.size > 0 and match made {
    :hull(hull) => body.size == hull.blocks.size and every i in 0..body.size {
      body[i].x - body[0].x == hull.blocks[i].at.x - hull.blocks[0].at.x
        and body[i].y - body[0].y == hull.blocks[i].at.y - hull.blocks[0].at.y
    }
    :mast(mast) => swing.lies_flat(mast, body)
    :sail(sail) => body.size == sail.widths.size
      and every i in 0..body.size { body[i].x == body[0].x + i and body[i].y == body[0].y }
  }
}

spec fn can_support(support: Design, part: Design) -> Bool {
  if part is :sail(_) { support is :mast(_) } else { support is :hull(_) }
}

pub type Stage = bench | loose | fastened

pub fn Ship.new(bottle: Bottle) -> Ship { Ship { layout: Layout(bottle) } }

pub fn Ship.design(self, name: Str) -> Design {
  @parts.get(name)?.design else panic("the caller found this name in the ship")
}

pub fn Ship.stage(self, name: Str) -> Stage {
  if @joints.has(name) { :fastened } else if @layout.bodies.has(name) { :loose } else { :bench }
}

// Where players say that a part in the bottle is: a mast's foot, or another's lower left corner.
pub fn Ship.position(self, name: Str) -> Cell {
  body = @layout.body(name)
  if @design(name) is :mast(_) { body[0] } else { grid.corner(body) }
}

// Whether `part` is a sail that's fastened on `mast`.
pub spec fn Ship.is_sail_on(self, part: Str, mast: Str) -> Bool {
  @parts.get(part)?.design is some(:sail(_)) and @joints.all.get(part)?.to == mast
}

// The mast that a fastened mast or sail swings with.
pub fn Ship.mast_of(self, name: Str) -> Text {
  if @design(name) is :mast(_) { return name }
  @joints.all.get(name)?.to else panic("a fastened sail is on a mast")
}

pub fn Ship.swing(self, mast_name: Str, notch: swing.Notch = 0) -> Swing {
  :mast(mast) = @design(mast_name) else panic("only a mast swings")
  Swing { mast, foot: @position(mast_name), notch }
}

// How far up its mast the bottom row of a fastened sail is.
pub fn Ship.sail_height(self, name: Str) -> Int {
  foot = @position(@mast_of(name))
  @layout.body(name).map(cell => (cell.x - foot.x).abs()).min() else panic("a sail has a row")
}

// The fastened hull section that fills a cell.
fn Ship.hull_at(self, cell: Cell) -> Text? {
  claim if result is some(name) {
    @joints.has(name) and @design(name) is :hull(_) and @layout.body(name).has(cell)
  }

  for name, _ in @joints.all {
    if @design(name) is :hull(_) and @layout.body(name).has(cell) { return name }
  }

  none
}

fn Ship.check_stage(self, name: Str, needed: Stage) {
  if not @parts.has(name) { fail Refusal("There's no part called {name}.") }
  stage = @stage(name)
  if stage == needed { return }
  fail Refusal(match stage {
    :bench => "{name} is still on the bench."
    :loose => "{name} is loose in the bottle."
    :fastened => "{name} is already fastened."
  })
}

fn blocked(name: Str, collision: Collision) -> Refusal {
  Refusal("{name} won't go: it hits {collision.describe()}.")
}

// ## At the bench

// This replaces a part of the same name that's still on the bench.
pub fn Ship.make(edit self, name: Str, take part: Part) {
  if @parts.has(name) {
    @check_stage(name, :bench)
  } else if @parts.size >= max_parts {
    fail Refusal("A ship has at most {max_parts} parts.")
  }

  @parts[name] = part
}

pub fn Ship.scrap(edit self, name: Str) {
  @check_stage(name, :bench)
  @parts.retain((other, _) => other != name)
}

pub fn folded_body(folded: Design) -> List<Cell> {
  claim result.is_empty() or has_shape(folded, result)

  match folded {
    :hull(hull) => hull.blocks.map(block => block.at)
    :mast(mast) => Swing { mast, foot: Cell(0, 0) }.mast_body()
    :sail(sail) => List.filled_by(sail.widths.size, x => Cell(x, 0))
  }
}

pub fn Ship.feed(edit self, name: Str) {
  @check_stage(name, :bench)
  @layout = carry.feed(@layout, name, folded_body(@design(name))) catch collision {
    if collision.obstacle is :part(_) { fail blocked(name, collision) }
    fail Refusal(
      "{name} is too tall for the neck, which takes {@layout.bottle.neck_height()} rows."
    )
  }
}

pub fn Ship.withdraw(edit self, name: Str) {
  @check_stage(name, :loose)
  @layout = carry.withdraw(@layout, name) catch collision { fail blocked(name, collision) }
}

// ## In the bottle

pub fn Ship.move(edit self, name: Str, to: Cell) {
  // The part ends up where it was sent, and nothing else moves.
  spec from = (old self).position(name)
  claim if succeeds {
    @layout.bodies.get(name) is some(moved)
      and grid.is_shifted((old @layout).body(name), moved, to.x - from.x, to.y - from.y)
  }

  claim @layout.differs_only_in(old @layout, name)

  @check_stage(name, :loose)
  corner = grid.corner(@layout.body(name)).plus(to.minus(@position(name)))
  if corner.x < 0 { fail Refusal("{name} would stick out of the mouth.") }
  @layout = carry.move(@layout, name, corner) catch collision { fail blocked(name, collision) }
}

// Carries a hull section or a mast to a place, and fastens it there.
pub fn Ship.fasten(edit self, name: Str, at: Cell, by: Str) {
  @check_stage(name, :loose)
  support = @find_support(name, at)
  @move(name, at)
  if support is some(to) { @joints.join(name, to, by) } else { @joints.lay_keel(name, by) }
}

// The hull section that would support a part at this place, or none if it would be the keel.
fn Ship.find_support(self, name: Str, at: Cell) -> Text? {
  claim if succeeds { @design(name) is not :sail(_) }
  claim if succeeds and result is none { @design(name) is :hull(_) and at.y == 0 }
  claim if succeeds and result is some(to) {
    from = @position(name)
    @design(to) is :hull(_) and @joints.has(to) and any a in @layout.body(name) {
      any b in @layout.body(to) {
        (a.x + at.x - from.x - b.x).abs() + (a.y + at.y - from.y - b.y).abs() == 1
      }
    }
  }

  offset = at.minus(@position(name))
  match @design(name) {
    :hull(_) if @joints.all.is_empty() => {
      if at.y != 0 {
        fail Refusal("The first hull section has to sit in the putty, on row 0.")
      }

      none
    }
    :hull(_) => {
      body = grid.shifted(@layout.body(name), offset)
      for other, _ in @joints.all {
        if @design(other) is :hull(_) and grid.touch(body, @layout.body(other)) { return other }
      }

      fail Refusal("{name} wouldn't touch the rest of the hull there.")
    }
    :mast(_) => {
      deck = @hull_at(at.plus(Cell(0, -1)))
      if deck is none {
        fail Refusal("A mast's foot has to stand right on top of the hull.")
      }

      deck
    }
    :sail(_) => fail Refusal("A sail goes on a mast: fasten {name} on MAST")
  }
}

// Carries a sail to a mast, and fastens it with its bottom row `height` up from the hinge. With no
// height, it goes just under the masthead.
pub fn Ship.fasten_sail(edit self, name: Str, mast_name: Str, height: Int?, by: Str) {
  // This helps the proof that every job is credited, in `Berth.keeps_credit_rules`.
  claim if succeeds { @joints.all.get(name) is some(joint) and joint.by == by }

  @check_stage(name, :loose)
  @check_stage(mast_name, :fastened)
  :sail(sail) = @design(name) else fail Refusal("{name} isn't a sail.")
  :mast(mast) = @design(mast_name) else fail Refusal("{mast_name} isn't a mast.")
  for other, joint in @joints.all {
    if joint.to == mast_name and @design(other) is :sail(rival) and rival.side == sail.side {
      fail Refusal("{mast_name} already has {other} on its {sail.side.name}.")
    }
  }

  spare = mast.length - sail.widths.size
  bottom = height else max(spare, 1)
  if not 1 <= bottom <= spare + 1 { fail Refusal("{name} would run off the end of {mast_name}.") }
  place = sail_place(mast, @layout.body(mast_name), sail, bottom)
  @move(name, place) catch refusal {
    if sail.side != mast.folds { fail refusal }
    fail Refusal("{refusal.reason} Try moving it to {place} before {mast_name} is laid over it.")
  }

  prove @layout.body(name)[0] == place
  prove grid.share_an_edge(@layout.body(name), @layout.body(mast_name))
  @joints.join(name, mast_name, by)
}

// Where the left end of a furled sail goes, if its bottom row is `height` up a flat mast.
fn sail_place(mast: Mast, mast_body: [Cell], sail: Sail, height: Int) -> Cell {
  proved require swing.lies_flat(mast, mast_body)
  proved require 1 <= height <= mast.length + 1 - sail.widths.size

  // That's just over a cell of the mast, or just under one.
  claim any cell in mast_body { cell.x == result.x and (cell.y - result.y).abs() == 1 }

  furled = Swing { mast, foot: mast_body[0] }.sail_body(sail, height)
  place = grid.corner(furled)

  // The mast's cell that's beside the sail's left end.
  spec leftmost = if mast.folds is :right { 0 } else { furled.size - 1 }
  spec beside = mast_body[mast.post + height + leftmost]
  prove beside.x == place.x and (beside.y - place.y).abs() == 1
  place
}

pub fn Ship.unfasten(edit self, name: Str) {
  @check_stage(name, :fastened)
  for part, tied in @threads {
    if part == name or (tied.eye is some(eye) and @layout.body(name).has(eye)) {
      fail Refusal("Untie the thread on {part} first.")
    }
  }

  @joints.release(name)
}

// A part has one thread, so this replaces any that it had.
pub fn Ship.tie(edit self, name: Str, take tied: Thread) {
  @check_stage(name, :fastened)
  match @design(name) {
    :hull(_) => fail Refusal("Threads go on masts and sails.")
    :mast(mast) => if tied.knot is some(knot) and not 1 <= knot <= mast.length {
      fail Refusal("A knot on {name} goes from 1 to {mast.length} up from the hinge.")
    }
    :sail(_) => if tied.knot is not none {
      fail Refusal("A sail is always tied at its outer edge.")
    }
  }

  if tied.eye is some(eye) and @hull_at(eye) is none {
    fail Refusal("An eye has to be screwed into the hull, and there's no hull at {eye}.")
  }

  @threads[name] = tied
}

// Whether this is the ship `was` with these slacks, tied by `by` where they differ, and nothing
// else changed. The threads' order matters, since it settles which of two taut ones pulls first.
pub spec fn Ship.is_retied(self, was: Ship, slacks: Slacks, by: Str) -> Bool {
  identical(@parts, was.parts)
    and identical(@layout, was.layout)
    and identical(@joints, was.joints)
    and @threads.keys() == was.threads.keys()
    and every part, tied in was.threads { @threads.get(part) == retied(tied, slacks.get(part), by) }
}

spec fn retied(tied: Thread, named: Slack?, by: Str) -> Thread {
  if named is some(slack) and slack != tied.slack { Thread { ..tied, slack, by } } else { tied }
}

// Whether any of these slacks differs from the one that its thread has.
pub spec fn Ship.is_changed_by(self, slacks: Slacks) -> Bool {
  any part, slack in slacks { @threads.get(part)?.slack != slack }
}

// Ties some threads again with other slacks, at the knots and eyes that they have. One that has its
// slack already is left alone, so its rigger keeps the credit.
pub fn Ship.retie(edit self, slacks: Slacks, by: Str) {
  claim succeeds == every part, _ in slacks { (old @threads).has(part) }
  claim if succeeds { @is_retied(old self, slacks, by) } else { identical(self, old self) }

  // This helps the proof that every job is credited, in `Berth.keeps_credit_rules`.
  claim if succeeds and (old self).is_changed_by(slacks) {
    any _, tied in @threads { tied.by == by }
  }

  @check_threads(slacks.keys())
  for part, slack in slacks {
    invariant @threads.keys() == (old @threads).keys()
    invariant every name, was in old @threads {
      @threads.get(name) == retied(was, if _rest.has(name) { none } else { slacks.get(name) }, by)
    }

    edit tied = @threads.get(part) else panic("each of these parts has a thread")
    if tied.slack == slack { continue }
    tied.slack = slack
    tied.by = by
  }
}

pub fn Ship.check_threads(self, names: [Text]) {
  for name in names {
    if not @threads.has(name) { fail Refusal("There's no thread on {name}.") }
  }
}

pub fn Ship.untie(edit self, name: Str) {
  @check_threads([name])
  @threads.retain((part, _) => part != name)
}
