// One bottle in the yard: its ship, its crew, who's inside and who holds the giant back. Every job
// on it goes through `Berth.work`. Each subject has a part of its own, in berth/.
part berth/jobs, berth/crew, berth/holds, berth/credit, berth/finishing

import server/store
import ./bottle { Bottle }
import ./design { Design }
import ./grid { Cell }
import ./pose { Pose }
import ./refusal { Refusal }
import ./ship { Part, Ship }
import ./thread { Thread }
import ./tug { Raising }

pub type Berth {
  pub readonly title: Text,
  pub readonly owner: Text,
  pub readonly crew: List<Text>,
  pub readonly inside: List<Text> = [],
  pub readonly holders: List<Text> = [],
  pub readonly ship: Ship,

  // Who fed each part, and who last carried it. Only berth/credit.stet uses these.
  feeders: Map<Text, Text> = Map(),
  carriers: Map<Text, Text> = Map(),
}
  claim @crew.has(@owner)
  // Nobody outside the crew keeps the giant away.
  // allow(slow-guard): a crew has at most 20 people.
  claim every holder in @holders { @crew.has(holder) }
  // Nobody has credit for handling a part that's no longer in the bottle.
  claim every part, _ in @feeders { @ship.layout.bodies.has(part) }
  claim every part, _ in @carriers { @ship.layout.bodies.has(part) }

pub Berth is store.Row

pub fn Berth.new(title: Str, kind: Bottle, owner: Str) -> Berth {
  Berth { title, owner, crew: [owner], ship: Ship(kind) }
}

// This is the only way for other modules to change a berth.
pub fn Berth.work(edit self, worker: Str, job: Job) {
  // Each compares the berth before and after the job, and is spelled out in its subject's part.
  claim @keeps_crew_rules(old self, worker, succeeds)
  claim @keeps_inside_rules(old self, worker, job, succeeds)
  claim @keeps_hold_rules(old self, worker, job, succeeds)
  claim @keeps_rigging_rules(old self, worker, job, succeeds)
  claim @keeps_credit_rules(old self, worker, job, succeeds)

  if not @crew.has(worker) {
    fail Refusal("You aren't in this crew. Ask {@owner} to invite you.")
  }

  match (job.place(), @inside.has(worker)) {
    (:inside, false) => fail Refusal("You're outside the bottle. To climb in, type: in")
    (:outside, true) => fail Refusal("You're inside the bottle. To climb out, type: out")
    else => @carry_out(worker, job)
  }
}

fn Berth.carry_out(edit self, worker: Str, job: Job) {
  proved require @crew.has(worker)

  match job {
    :make(part, made) => @ship.make(part, Part { design: made, designer: worker })
    :scrap(part) => @ship.scrap(part)
    :feed(part) => @feed(worker, part)
    :withdraw(part) => @withdraw(part)
    :move(part, to) => @move(worker, part, to)
    :fasten(part, at) => @ship.fasten(part, at, worker)
    :fasten_sail(part, mast, height) => @ship.fasten_sail(part, mast, height, worker)
    :unfasten(part) => @ship.unfasten(part)
    :tie(part, knot, eye, slack) => @ship.tie(part, Thread { knot, eye, slack, by: worker })
    :retie(slacks) => @ship.retie(slacks, worker)
    :untie(part) => @ship.untie(part)
    :climb_in => @inside.push(worker)
    :climb_out => @inside.retain(name => name != worker)
    :fetch(other) => @fetch(other)
    :invite(player) => @invite(worker, player)
    :dismiss(player) => @dismiss(worker, player)
    :hold => @hold(worker)
    :release(holder) => @release(worker, holder else worker)
  }
}
