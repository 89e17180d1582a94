// Who has built a ship. The ship itself records who designed and fastened each part, and who tied
// each thread. Who fed a part and who last carried it are kept beside it, in the berth, since any
// change to the ship brings the giant back, and a move may leave its part where it was.
part of berth

// A builder designed, fed, last carried or fastened one of the ship's parts, or tied a thread.
pub spec fn Berth.is_builder(self, name: Str) -> Bool {
  (any _, part in @ship.parts { part.designer == name })
    or (any _, feeder in @feeders { feeder == name })
    or (any _, carrier in @carriers { carrier == name })
    or (any _, joint in @ship.joints.all { joint.by == name })
    or (any _, tied in @ship.threads { tied.by == name })
}

pub fn Berth.builders(self) -> List<Text> {
  claim every name: Text { result.has(name) == @is_builder(name) }
  claim every i in 1..result.size { result[i - 1] < result[i] }

  names = @ship.parts.map((_, part) => part.designer)
    + @feeders.values()
    + @carriers.values()
    + @ship.joints.all.map((_, joint) => joint.by)
    + @ship.threads.map((_, tied) => tied.by)
  Set.of(names).keys().sorted()
}

fn Berth.feed(edit self, worker: Str, part: Str) {
  @ship.feed(part)
  @feeders[part] = worker
}

fn Berth.move(edit self, worker: Str, part: Str, to: Cell) {
  @ship.move(part, to)
  @carriers[part] = worker
}

fn Berth.withdraw(edit self, part: Str) {
  @ship.withdraw(part)
  _ = @feeders.swap_remove(part)
  _ = @carriers.swap_remove(part)
}

// ## What every job keeps to

spec fn Berth.keeps_credit_rules(self, was: Berth, worker: Str, job: Job, is_done: Bool) -> Bool {
  // No work on a part goes without credit.
  work_is_credited = if is_done and job.earns_credit(was.ship) { @is_builder(worker) }

  // A thread whose slack stays the same keeps its rigger, unless it's tied anew by `tie`.
  riggers_stay = every part, before in was.ship.threads {
    if @ship.threads.get(part) is some(tied) and tied.slack == before.slack {
      tied.by == before.by or (job is :tie(named, _, _, _) and named == part)
    }
  }

  // A part's feeder and carrier only change when it's fed, moved or withdrawn.
  handlers_stay = every part: Text {
    feeder = was.feeders.get(part)
    carrier = was.carriers.get(part)
    match job {
      :feed(fed) if is_done and fed == part => @is_handled_by(part, worker, carrier)
      :move(moved, _) if is_done and moved == part => @is_handled_by(part, feeder, worker)
      :withdraw(withdrawn) if is_done and withdrawn == part => @is_handled_by(part, none, none)
      else => @is_handled_by(part, feeder, carrier)
    }
  }

  work_is_credited and riggers_stay and handlers_stay
}

spec fn Job.earns_credit(self, before: Ship) -> Bool {
  match self {
    :make(_, _) | :feed(_) | :move(_, _) => true
    :fasten(_, _) | :fasten_sail(_, _, _) | :tie(_, _, _, _) => true
    :retie(slacks) => before.is_changed_by(slacks)
    :scrap(_) | :withdraw(_) | :unfasten(_) | :untie(_) => false
    :climb_in | :climb_out | :fetch(_) | :invite(_) | :dismiss(_) | :hold | :release(_) => false
  }
}

spec fn Berth.is_handled_by(self, part: Str, feeder: Text?, carrier: Text?) -> Bool {
  @feeders.get(part) == feeder and @carriers.get(part) == carrier
}
