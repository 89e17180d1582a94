// The jobs that can be done on a bottle, and where a worker has to be for each.
part of berth

pub type Job =
  | make(part: Text, made: Design)
  | scrap(part: Text)
  | feed(part: Text)
  | withdraw(part: Text)
  | move(part: Text, to: Cell)
  | fasten(part: Text, at: Cell)
  | fasten_sail(part: Text, mast: Text, height: Int?)
  | unfasten(part: Text)
  | tie(part: Text, knot: Int?, eye: Cell?, slack: thread.Slack)
  | retie(slacks: thread.Slacks)
  | untie(part: Text)
  | climb_in
  | climb_out
  | fetch(worker: Text)
  | invite(player: Text)
  | dismiss(player: Text)
  | hold
  | release(holder: Text?)  // With no name, it's the worker's own hold.

type Place = inside | outside | either

fn Job.place(self) -> Place {
  match self {
    :feed(_) | :climb_in => :outside
    :move(_, _) | :fasten(_, _) | :fasten_sail(_, _, _) | :unfasten(_) => :inside
    :tie(_, _, _, _) | :untie(_) | :climb_out => :inside
    :make(_, _) | :scrap(_) | :withdraw(_) | :fetch(_) | :invite(_) | :dismiss(_) => :either
    :retie(_) => :either  // The threads' ends hang outside the neck.
    :hold | :release(_) => :either
  }
}
