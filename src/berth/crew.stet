// Who's in the crew, and who's inside the bottle.
part of berth

const max_crew = 20

pub fn Berth.check_owner(self, player: Str) {
  if player != @owner {
    fail Refusal("Only {@owner}, who began this ship, can do that.")
  }
}

fn Berth.invite(edit self, by: Str, player: Str) {
  @check_owner(by)
  if @crew.has(player) { fail Refusal("{player} is in the crew already.") }
  if @crew.size >= max_crew { fail Refusal("A crew has at most {max_crew} people.") }
  @crew.push(player)
}

fn Berth.dismiss(edit self, by: Str, player: Str) {
  @check_owner(by)
  if player == @owner { fail Refusal("You can't dismiss yourself.") }
  at = @crew.find(player) else fail Refusal("{player} isn't in the crew.")
  _ = @crew.remove(at)
  @inside.retain(name => name != player)
  @holders.retain(name => name != player)
}

fn Berth.fetch(edit self, worker: Str) {
  at = @inside.find(worker) else fail Refusal("{worker} isn't in the bottle.")
  _ = @inside.remove(at)
}

spec fn Job.takes_out(self, name: Str, worker: Str) -> Bool {
  if self is :fetch(other) | :dismiss(other) {
    name == other
  } else {
    self is :climb_out and name == worker
  }
}
