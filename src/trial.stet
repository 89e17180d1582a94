// A trial pull, which tells one player what the giant's tug would do. It only sees a copy of one
// berth, so it can't change the yard.
import ./berth { Berth, Hindrance }
import ./film
import ./refusal { Refusal }
import ./ship { Ship }
import ./thread { Arm, Slack, Thread }
import ./tug { Raising }

// `slacks` has the parts in the order that they were named.
pub data Plan { arm: Arm = thread.reach, slacks: Map<Text, Slack> = Map() }

pub type Verdict = stopped_short | would_shelve | would_not_shelve(List<Hindrance>)

pub data Trial { raising: Raising, verdict: Verdict }

pub fn run(berth: Berth, plan: Plan) -> Trial {
  if berth.ship.threads.is_empty() { fail Refusal("There are no threads to pull.") }
  raising = tug.play(with_slacks(berth.ship, plan.slacks), plan.arm)
  hindrances = berth.hindrances(raising)
  verdict: Verdict = if plan.arm < thread.reach and raising.snag == :out_of_reach {
    :stopped_short
  } else if hindrances.is_empty() and not berth.is_held() {
    :would_shelve
  } else {
    :would_not_shelve(hindrances)
  }

  Trial { raising, verdict }
}

fn with_slacks(ship: Ship, slacks: Map<Text, Slack>) -> Ship {
  var rigged = ship
  for part, slack in slacks {
    tied = ship.threads.get(part) else fail Refusal("There's no thread on {part}.")
    rigged.tie(part, Thread { ..tied, slack })
  }

  rigged
}

// Returns the reply.
pub fn report(berth: Berth, plan: Plan) -> Text {
  Trial { raising, verdict } = run(berth, plan)
  threads = berth.ship.parts.filter_map((part, _) => thread_line(raising, part))
  film.in_one_frame(raising) + threads.join("") + match verdict {
    :stopped_short => "You stop at {plan.arm.with_noun("span", "spans")}.\n"
    :would_shelve => "The giant would shelve this ship.\n"
    :would_not_shelve(hindrances) => film.objections(
      raising.snag,
      "The giant wouldn't shelve this ship yet.",
      hindrances,
    ) + if berth.is_held() { "  Held by: {berth.holder_names()}\n" } else { "" }
  }
}

fn thread_line(raising: Raising, part: Str) -> Text? {
  tied = try raising.end.pose.ship.threads.get(part)
  first_pull = raising.events.first_where(((event, _)) => event == :taut(part))
  taut = first_pull.map(((_, scene)) => "taut at {film.spans_drawn(scene)}") else "never taut"
  up = raising.up_by(part).map(arm => "up by {arm}") else "not up"
  "  {part}: slack {tied.slack}, {taut}, {up}\n"
}
