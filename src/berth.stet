// One bottle in the yard: its ship, its crew, who's inside and who holds the giant back. This
// decides who may do what, and when a ship is finished.
import server/store
import ./bottle { Bottle }
import ./design { Design }
import ./grid { Cell }
import ./pose { Pose }
import ./refusal { Refusal }
import ./ship { Part, Ship }
import ./thread { Thread }
import ./tug { Raising }

const max_crew = 20

pub type Berth {
  pub readonly title: Text,
  pub readonly owner: Text,
  pub readonly crew: List<Text>,
  pub readonly inside: List<Text> = [],
  pub readonly holders: List<Text> = [],
  pub readonly ship: Ship,

  // Who fed each part, and who last carried it by `move`. These are kept beside the ship, since any
  // change to that brings the giant back, and a move may leave its part where it was.
  feeders: Map<Text, Text> = Map(),
  carriers: Map<Text, Text> = Map(),
}
  claim @crew.has(@owner)
  // Nobody outside the crew keeps the giant away.
  // allow(slow-guard): a crew has at most 20 people.
  claim every holder in @holders { @crew.has(holder) }
  // Nobody has credit for handling a part that's no longer in the bottle.
  claim every part, _ in @feeders { @ship.layout.bodies.has(part) }
  claim every part, _ in @carriers { @ship.layout.bodies.has(part) }

pub Berth is store.Row

pub type Job =
  | make(part: Text, made: Design)
  | scrap(part: Text)
  | feed(part: Text)
  | withdraw(part: Text)
  | move(part: Text, to: Cell)
  | fasten(part: Text, at: Cell)
  | fasten_sail(part: Text, mast: Text, height: Int?)
  | unfasten(part: Text)
  | tie(part: Text, knot: Int?, eye: Cell?, slack: thread.Slack)
  | retie(slacks: thread.Slacks)
  | untie(part: Text)
  | climb_in
  | climb_out
  | fetch(worker: Text)
  | invite(player: Text)
  | dismiss(player: Text)
  | hold
  | release(holder: Text?)  // With no name, it's the worker's own hold.

type Place = inside | outside | either

fn Job.place(self) -> Place {
  match self {
    :feed(_) | :climb_in => :outside
    :move(_, _) | :fasten(_, _) | :fasten_sail(_, _, _) | :unfasten(_) => :inside
    :tie(_, _, _, _) | :untie(_) | :climb_out => :inside
    :make(_, _) | :scrap(_) | :withdraw(_) | :fetch(_) | :invite(_) | :dismiss(_) => :either
    :retie(_) => :either  // The threads' ends hang outside the neck.
    :hold | :release(_) => :either
  }
}

spec fn Job.takes_out(self, name: Str, worker: Str) -> Bool {
  if self is :fetch(other) | :dismiss(other) {
    name == other
  } else {
    self is :climb_out and name == worker
  }
}

spec fn Job.lifts_hold_of(self, name: Str, worker: Str) -> Bool {
  match self {
    :release(none) => name == worker
    :release(some(other)) | :dismiss(other) => name == other
    else => false
  }
}

spec fn Job.earns_credit(self, before: Ship) -> Bool {
  match self {
    :make(_, _) | :feed(_) | :move(_, _) => true
    :fasten(_, _) | :fasten_sail(_, _, _) | :tie(_, _, _, _) => true
    :retie(slacks) => before.is_changed_by(slacks)
    :scrap(_) | :withdraw(_) | :unfasten(_) | :untie(_) => false
    :climb_in | :climb_out | :fetch(_) | :invite(_) | :dismiss(_) | :hold | :release(_) => false
  }
}

spec fn Berth.is_handled_by(self, part: Str, feeder: Text?, carrier: Text?) -> Bool {
  @feeders.get(part) == feeder and @carriers.get(part) == carrier
}

pub spec fn Berth.differs_only_in_ship(self, was: Berth) -> Bool {
  identical(self, Berth { ..was, ship: @ship })
}

pub fn Berth.new(title: Str, kind: Bottle, owner: Str) -> Berth {
  Berth { title, owner, crew: [owner], ship: Ship(kind) }
}

// This is the only way for other modules to change a berth.
pub fn Berth.work(edit self, worker: Str, job: Job) {
  // Nobody but its crew can change a ship.
  claim if not (old @crew).has(worker) { fails and identical(self, old self) }

  // The ship stays its owner's, and only they choose the crew.
  claim @owner == old @owner and (worker == @owner or @crew == old @crew)

  // A worker counts as inside from when they climb in until they climb out or are sent out.
  claim if succeeds and job is :climb_in { @inside.has(worker) }
  claim every name in old @inside { @inside.has(name) or job.takes_out(name, worker) }

  // A hold lasts from when its holder puts it on until it's released or they're dismissed.
  claim every name: Text {
    @holders.has(name)
      == if (old @holders).has(name) {
        not (succeeds and job.lifts_hold_of(name, worker))
      } else {
        succeeds and job is :hold and name == worker
      }
  }

  // Only the owner can take away someone else's hold.
  claim every name in old @holders { @holders.has(name) or worker == name or worker == @owner }

  // Only a worker who's inside can fasten or rig a part, apart from changing its thread's slack.
  claim (old @inside).has(worker)
    or (succeeds and job is :retie(slacks) and @ship.is_retied(old @ship, slacks, worker))
    or (identical(@ship.joints, old @ship.joints) and identical(@ship.threads, old @ship.threads))

  // Any of the crew can retie threads that are there. That sets all of their slacks or none, and
  // changes nothing else.
  claim if job is :retie(slacks) {
    if (old @crew).has(worker) and every part, _ in slacks { (old @ship).threads.has(part) } {
      succeeds and @ship.is_retied(old @ship, slacks, worker) and @differs_only_in_ship(old self)
    } else {
      fails and identical(self, old self)
    }
  }

  // No work on a part goes without credit.
  claim if succeeds and job.earns_credit(old @ship) { @is_builder(worker) }

  // A thread whose slack stays the same keeps its rigger, unless it's tied anew by `tie`.
  claim every part, was in (old @ship).threads {
    if @ship.threads.get(part) is some(tied) and tied.slack == was.slack {
      tied.by == was.by or (job is :tie(named, _, _, _) and named == part)
    }
  }

  // A part's feeder and carrier only change when it's fed, moved or withdrawn.
  claim every part: Text {
    spec feeder = (old @feeders).get(part)
    spec carrier = (old @carriers).get(part)
    match job {
      :feed(fed) if succeeds and fed == part => @is_handled_by(part, worker, carrier)
      :move(moved, _) if succeeds and moved == part => @is_handled_by(part, feeder, worker)
      :withdraw(withdrawn) if succeeds and withdrawn == part => @is_handled_by(part, none, none)
      else => @is_handled_by(part, feeder, carrier)
    }
  }

  if not @crew.has(worker) {
    fail Refusal("You aren't in this crew. Ask {@owner} to invite you.")
  }

  match (job.place(), @inside.has(worker)) {
    (:inside, false) => fail Refusal("You're outside the bottle. To climb in, type: in")
    (:outside, true) => fail Refusal("You're inside the bottle. To climb out, type: out")
    else => @carry_out(worker, job)
  }
}

fn Berth.carry_out(edit self, worker: Str, job: Job) {
  proved require @crew.has(worker)

  match job {
    :make(part, made) => @ship.make(part, Part { design: made, designer: worker })
    :scrap(part) => @ship.scrap(part)
    :feed(part) => {
      @ship.feed(part)
      @feeders[part] = worker
    }
    :withdraw(part) => {
      @ship.withdraw(part)
      _ = @feeders.swap_remove(part)
      _ = @carriers.swap_remove(part)
    }
    :move(part, to) => {
      @ship.move(part, to)
      @carriers[part] = worker
    }
    :fasten(part, at) => @ship.fasten(part, at, worker)
    :fasten_sail(part, mast, height) => @ship.fasten_sail(part, mast, height, worker)
    :unfasten(part) => @ship.unfasten(part)
    :tie(part, knot, eye, slack) => @ship.tie(part, Thread { knot, eye, slack, by: worker })
    :retie(slacks) => @ship.retie(slacks, worker)
    :untie(part) => @ship.untie(part)
    :climb_in => @inside.push(worker)
    :climb_out => @inside.retain(name => name != worker)
    :fetch(other) => {
      at = @inside.find(other) else fail Refusal("{other} isn't in the bottle.")
      _ = @inside.remove(at)
    }
    :invite(player) => @invite(worker, player)
    :dismiss(player) => @dismiss(worker, player)
    :hold => @hold(worker)
    :release(holder) => @release(worker, holder else worker)
  }
}

pub fn Berth.check_owner(self, player: Str) {
  if player != @owner {
    fail Refusal("Only {@owner}, who began this ship, can do that.")
  }
}

fn Berth.invite(edit self, by: Str, player: Str) {
  @check_owner(by)
  if @crew.has(player) { fail Refusal("{player} is in the crew already.") }
  if @crew.size >= max_crew { fail Refusal("A crew has at most {max_crew} people.") }
  @crew.push(player)
}

fn Berth.dismiss(edit self, by: Str, player: Str) {
  @check_owner(by)
  if player == @owner { fail Refusal("You can't dismiss yourself.") }
  at = @crew.find(player) else fail Refusal("{player} isn't in the crew.")
  _ = @crew.remove(at)
  @inside.retain(name => name != player)
  @holders.retain(name => name != player)
}

fn Berth.hold(edit self, holder: Str) {
  proved require @crew.has(holder)

  if @holders.has(holder) { fail Refusal("You're holding the giant back already.") }
  @holders.push(holder)
}

fn Berth.release(edit self, by: Str, holder: Str) {
  if holder != by { @check_owner(by) }
  if not @holders.has(holder) { fail Refusal("{holder} has no hold on this bottle.") }
  @holders.retain(name => name != holder)
}

pub fn Berth.is_held(self) -> Bool { not @holders.is_empty() }

pub fn Berth.holder_names(self) -> Text { @holders.sorted().join(", ") }

// ## Finishing

pub type Hindrance =
  | no_sail
  | on_bench(Text)
  | loose(Text)
  | not_raised(Text)
  | sticks_out(Text)
  | snagged
  | still_inside(Text)

// Nobody is inside, and every part is connected, has gone all the way up and is still behind the
// mouth. One is a sail.
pub spec fn Berth.is_finished_by(self, raising: Raising) -> Bool {
  @inside.is_empty()
    and raising.snag is none
    and (any _, part in @ship.parts { part.design is :sail(_) })
    and raising.end.is_in_bottle()
    and every name, _ in @ship.parts { @ship.joints.all.has(name) and raising.end.is_up(name) }
}

// Why the giant won't cork the bottle after this raising. If there's nothing, the ship is finished.
pub fn Berth.hindrances(self, raising: Raising) -> List<Hindrance> {
  claim result.is_empty() == @is_finished_by(raising)

  var found = List<Hindrance>()
  for name, _ in @ship.parts {
    invariant found.is_empty() == every done, _ in @ship.parts {
      _rest.has(done) or (@ship.joints.all.has(done) and raising.end.is_up(done))
    }

    if @part_hindrance(name, raising.end) is some(hindrance) { found.push(hindrance) }
  }

  found += sticking_out(raising.end)
  if not @ship.parts.any((_, part) => part.design is :sail(_)) { found.push(:no_sail) }
  if raising.snag is not none { found.push(:snagged) }
  found + @inside.map(worker => Hindrance.still_inside(worker))
}

fn sticking_out(raised: Pose) -> List<Hindrance> {
  claim result.is_empty() == raised.is_in_bottle()

  var found = List<Hindrance>()
  for name, body in raised.layout.bodies {
    if body.any(cell => cell.x < 0) { found.push(:sticks_out(name)) }
  }

  found
}

fn Berth.part_hindrance(self, name: Str, raised: Pose) -> Hindrance? {
  match @ship.stage(name) {
    :bench => :on_bench(name)
    :loose => :loose(name)
    :fastened => if raised.next_to_move(name) is none { none } else { :not_raised(name) }
  }
}

// A builder designed, fed, last carried or fastened one of the ship's parts, or tied a thread.
pub spec fn Berth.is_builder(self, name: Str) -> Bool {
  (any _, part in @ship.parts { part.designer == name })
    or (any _, feeder in @feeders { feeder == name })
    or (any _, carrier in @carriers { carrier == name })
    or (any _, joint in @ship.joints.all { joint.by == name })
    or (any _, tied in @ship.threads { tied.by == name })
}

pub fn Berth.builders(self) -> List<Text> {
  claim every name: Text { result.has(name) == @is_builder(name) }
  claim every i in 1..result.size { result[i - 1] < result[i] }

  names = @ship.parts.map((_, part) => part.designer)
    + @feeders.values()
    + @carriers.values()
    + @ship.joints.all.map((_, joint) => joint.by)
    + @ship.threads.map((_, tied) => tied.by)
  Set.of(names).keys().sorted()
}
