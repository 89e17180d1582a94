// One bottle in the yard: its ship, its crew, who's inside and who holds the giant back. Every job
// on it goes through `Berth.work`. Each subject has a part of its own, in berth/.
part berth/jobs, berth/crew, berth/holds, berth/credit, berth/finishing

import server/store
import ./bottle { Bottle }
import ./design { Design }
import ./grid { Cell }
import ./pose { Pose }
import ./refusal { Refusal }
import ./ship { Part, Ship }
import ./thread { Thread }
import ./tug { Raising }

pub type Berth {
  pub readonly title: Text,
  pub readonly owner: Text,
  pub readonly crew: List<Text>,
  pub readonly inside: List<Text> = [],
  pub readonly holders: List<Text> = [],
  pub readonly ship: Ship,

  // Who fed each part, and who last carried it. Only berth/credit.stet uses these.
  feeders: Map<Text, Text> = Map(),
  carriers: Map<Text, Text> = Map(),
}
  claim @crew.has(@owner)
  // Nobody outside the crew keeps the giant away.
  // allow(slow-guard): a crew has at most 20 people.
  claim every holder in @holders { @crew.has(holder) }
  // Nobody has credit for handling a part that's no longer in the bottle.
  claim every part, _ in @feeders { @ship.layout.bodies.has(part) }
  claim every part, _ in @carriers { @ship.layout.bodies.has(part) }

pub Berth is store.Row

pub spec fn Berth.differs_only_in_ship(self, was: Berth) -> Bool {
  identical(self, Berth { ..was, ship: @ship })
}

pub fn Berth.new(title: Str, kind: Bottle, owner: Str) -> Berth {
  Berth { title, owner, crew: [owner], ship: Ship(kind) }
}

// This is the only way for other modules to change a berth.
pub fn Berth.work(edit self, worker: Str, job: Job) {
  // Nobody but its crew can change a ship.
  claim if not (old @crew).has(worker) { fails and identical(self, old self) }

  // The ship stays its owner's, and only they choose the crew.
  claim @owner == old @owner and (worker == @owner or @crew == old @crew)

  // A worker counts as inside from when they climb in until they climb out or are sent out.
  claim if succeeds and job is :climb_in { @inside.has(worker) }
  claim every name in old @inside { @inside.has(name) or job.takes_out(name, worker) }

  // A hold lasts from when its holder puts it on until it's released or they're dismissed.
  claim every name: Text {
    @holders.has(name)
      == if (old @holders).has(name) {
        not (succeeds and job.lifts_hold_of(name, worker))
      } else {
        succeeds and job is :hold and name == worker
      }
  }

  // Only the owner can take away someone else's hold.
  claim every name in old @holders { @holders.has(name) or worker == name or worker == @owner }

  // Only a worker who's inside can fasten or rig a part, apart from changing its thread's slack.
  claim (old @inside).has(worker)
    or (succeeds and job is :retie(slacks) and @ship.is_retied(old @ship, slacks, worker))
    or (identical(@ship.joints, old @ship.joints) and identical(@ship.threads, old @ship.threads))

  // Any of the crew can retie threads that are there. That sets all of their slacks or none, and
  // changes nothing else.
  claim if job is :retie(slacks) {
    if (old @crew).has(worker) and every part, _ in slacks { (old @ship).threads.has(part) } {
      succeeds and @ship.is_retied(old @ship, slacks, worker) and @differs_only_in_ship(old self)
    } else {
      fails and identical(self, old self)
    }
  }

  // No work on a part goes without credit.
  claim if succeeds and job.earns_credit(old @ship) { @is_builder(worker) }

  // A thread whose slack stays the same keeps its rigger, unless it's tied anew by `tie`.
  claim every part, was in (old @ship).threads {
    if @ship.threads.get(part) is some(tied) and tied.slack == was.slack {
      tied.by == was.by or (job is :tie(named, _, _, _) and named == part)
    }
  }

  // A part's feeder and carrier only change when it's fed, moved or withdrawn.
  claim every part: Text {
    spec feeder = (old @feeders).get(part)
    spec carrier = (old @carriers).get(part)
    match job {
      :feed(fed) if succeeds and fed == part => @is_handled_by(part, worker, carrier)
      :move(moved, _) if succeeds and moved == part => @is_handled_by(part, feeder, worker)
      :withdraw(withdrawn) if succeeds and withdrawn == part => @is_handled_by(part, none, none)
      else => @is_handled_by(part, feeder, carrier)
    }
  }

  if not @crew.has(worker) {
    fail Refusal("You aren't in this crew. Ask {@owner} to invite you.")
  }

  match (job.place(), @inside.has(worker)) {
    (:inside, false) => fail Refusal("You're outside the bottle. To climb in, type: in")
    (:outside, true) => fail Refusal("You're inside the bottle. To climb out, type: out")
    else => @carry_out(worker, job)
  }
}

fn Berth.carry_out(edit self, worker: Str, job: Job) {
  proved require @crew.has(worker)

  match job {
    :make(part, made) => @ship.make(part, Part { design: made, designer: worker })
    :scrap(part) => @ship.scrap(part)
    :feed(part) => @feed(worker, part)
    :withdraw(part) => @withdraw(part)
    :move(part, to) => @move(worker, part, to)
    :fasten(part, at) => @ship.fasten(part, at, worker)
    :fasten_sail(part, mast, height) => @ship.fasten_sail(part, mast, height, worker)
    :unfasten(part) => @ship.unfasten(part)
    :tie(part, knot, eye, slack) => @ship.tie(part, Thread { knot, eye, slack, by: worker })
    :retie(slacks) => @ship.retie(slacks, worker)
    :untie(part) => @ship.untie(part)
    :climb_in => @inside.push(worker)
    :climb_out => @inside.retain(name => name != worker)
    :fetch(other) => @fetch(other)
    :invite(player) => @invite(worker, player)
    :dismiss(player) => @dismiss(worker, player)
    :hold => @hold(worker)
    :release(holder) => @release(worker, holder else worker)
  }
}
