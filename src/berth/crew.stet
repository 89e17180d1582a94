// Who's in the crew, and who's inside the bottle.
part of berth

const max_crew = 20

pub fn Berth.check_owner(self, player: Str) {
  if player != @owner {
    fail Refusal("Only {@owner}, who began this ship, can do that.")
  }
}

fn Berth.invite(edit self, by: Str, player: Str) {
  @check_owner(by)
  if @crew.has(player) { fail Refusal("{player} is in the crew already.") }
  if @crew.size >= max_crew { fail Refusal("A crew has at most {max_crew} people.") }
  @crew.push(player)
}

fn Berth.dismiss(edit self, by: Str, player: Str) {
  @check_owner(by)
  if player == @owner { fail Refusal("You can't dismiss yourself.") }
  at = @crew.find(player) else fail Refusal("{player} isn't in the crew.")
  _ = @crew.remove(at)
  @inside.retain(name => name != player)
  @holders.retain(name => name != player)
}

fn Berth.fetch(edit self, worker: Str) {
  at = @inside.find(worker) else fail Refusal("{worker} isn't in the bottle.")
  _ = @inside.remove(at)
}

// ## What every job keeps to

spec fn Berth.keeps_crew_rules(self, was: Berth, worker: Str, is_done: Bool) -> Bool {
  // Nobody but its crew can change a ship.
  refuses_outsiders = was.crew.has(worker) or (not is_done and identical(self, was))

  // The ship stays its owner's, and only they choose the crew.
  obeys_owner = @owner == was.owner and (worker == @owner or @crew == was.crew)
  refuses_outsiders and obeys_owner
}

// A worker counts as inside from when they climb in until they climb out or are sent out.
spec fn Berth.keeps_inside_rules(self, was: Berth, worker: Str, job: Job, is_done: Bool) -> Bool {
  (if is_done and job is :climb_in { @inside.has(worker) })
    and every name in was.inside { @inside.has(name) or job.takes_out(name, worker) }
}

spec fn Job.takes_out(self, name: Str, worker: Str) -> Bool {
  if self is :fetch(other) | :dismiss(other) {
    name == other
  } else {
    self is :climb_out and name == worker
  }
}
