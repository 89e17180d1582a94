// The jobs that can be done on a bottle, and where a worker has to be for each.
part of berth

pub type Job =
  | make(part: Text, made: Design)
  | scrap(part: Text)
  | feed(part: Text)
  | withdraw(part: Text)
  | move(part: Text, to: Cell)
  | fasten(part: Text, at: Cell)
  | fasten_sail(part: Text, mast: Text, height: Int?)
  | unfasten(part: Text)
  | tie(part: Text, knot: Int?, eye: Cell?, slack: thread.Slack)
  | retie(slacks: thread.Slacks)
  | untie(part: Text)
  | climb_in
  | climb_out
  | fetch(worker: Text)
  | invite(player: Text)
  | dismiss(player: Text)
  | hold
  | release(holder: Text?)  // With no name, it's the worker's own hold.

type Place = inside | outside | either

fn Job.place(self) -> Place {
  match self {
    :feed(_) | :climb_in => :outside
    :move(_, _) | :fasten(_, _) | :fasten_sail(_, _, _) | :unfasten(_) => :inside
    :tie(_, _, _, _) | :untie(_) | :climb_out => :inside
    :make(_, _) | :scrap(_) | :withdraw(_) | :fetch(_) | :invite(_) | :dismiss(_) => :either
    :retie(_) => :either  // The threads' ends hang outside the neck.
    :hold | :release(_) => :either
  }
}

// ## What every job keeps to

spec fn Berth.keeps_rigging_rules(self, was: Berth, worker: Str, job: Job, is_done: Bool) -> Bool {
  // Only a worker who's inside can fasten or rig a part, apart from changing its thread's slack.
  is_rigged_from_inside = was.inside.has(worker)
    or (is_done and job is :retie(slacks) and @ship.is_retied(was.ship, slacks, worker))
    or (identical(@ship.joints, was.ship.joints) and identical(@ship.threads, was.ship.threads))

  // Any of the crew can retie threads that are there. That sets all of their slacks or none, and
  // changes nothing else.
  is_retied_whole = if job is :retie(slacks) {
    if was.crew.has(worker) and every part, _ in slacks { was.ship.threads.has(part) } {
      is_done and @ship.is_retied(was.ship, slacks, worker) and @differs_only_in_ship(was)
    } else {
      not is_done and identical(self, was)
    }
  }

  is_rigged_from_inside and is_retied_whole
}

pub spec fn Berth.differs_only_in_ship(self, was: Berth) -> Bool {
  identical(self, Berth { ..was, ship: @ship })
}
