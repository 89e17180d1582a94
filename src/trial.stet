// A trial pull, which tells one player what the giant's tug would do. It only sees a copy of one
// berth, so it can't change the yard.
import ./berth { Berth, Hindrance }
import ./film
import ./giant
import ./refusal { Refusal }
import ./ship { Ship }
import ./state { State }
import ./thread { Arm, Slack, Thread }
import ./tug { Raising }

// `slacks` has the parts in the order that they were named.
pub data Plan { arm: Arm = thread.reach, slacks: Map<Text, Slack> = Map() }

pub type Verdict = stopped_short | would_shelve | would_not_shelve(List<Hindrance>)

pub data Trial { raising: Raising, verdict: Verdict }

// Whether `rigged` is the ship `was`, apart from how its threads are tied. Their order
// matters, since it settles which of two taut ones pulls first.
spec fn is_retied(rigged: Ship, was: Ship) -> Bool {
  identical(rigged.parts, was.parts)
    and identical(rigged.layout, was.layout)
    and identical(rigged.joints, was.joints)
    and rigged.threads.keys() == was.threads.keys()
}

// Whether it has these slacks, and nothing else changed.
spec fn has_slacks(rigged: Ship, was: Ship, slacks: Map<Text, Slack>) -> Bool {
  is_retied(rigged, was) and every part, tied in was.threads {
    rigged.threads.get(part) == Thread { ..tied, slack: slacks.get(part) else tied.slack }
  }
}

pub fn run(berth: Berth, plan: Plan) -> Trial {
  claim if succeeds {
    has_slacks(result.raising.end.pose.ship, berth.ship, plan.slacks)
  }

  if berth.ship.threads.is_empty() { fail Refusal("There are no threads to pull.") }
  raising = tug.play(with_slacks(berth.ship, plan.slacks), plan.arm)
  hindrances = berth.hindrances(raising)
  verdict: Verdict = if plan.arm < thread.reach and raising.snag == :out_of_reach {
    :stopped_short
  } else if hindrances.is_empty() and not berth.is_held() {
    :would_shelve
  } else {
    :would_not_shelve(hindrances)
  }

  Trial { raising, verdict }
}

fn with_slacks(ship: Ship, slacks: Map<Text, Slack>) -> Ship {
  claim if succeeds { has_slacks(result, ship, slacks) }

  var rigged = ship
  for part, slack in slacks {
    invariant is_retied(rigged, ship)
    invariant every name, was in ship.threads {
      tried = if _rest.has(name) { none } else { slacks.get(name) }
      rigged.threads.get(name) == Thread { ..was, slack: tried else was.slack }
    }

    tied = ship.threads.get(part) else fail Refusal("There's no thread on {part}.")
    rigged.tie(part, Thread { ..tied, slack })
  }

  rigged
}

// Returns the reply.
pub fn report(berth: Berth, plan: Plan) -> Text {
  Trial { raising, verdict } = run(berth, plan)
  threads = berth.ship.parts.filter_map((part, _) => thread_line(raising, part))
  film.in_one_frame(raising) + threads.join("") + match verdict {
    :stopped_short => "You stop at {plan.arm.with_noun("span", "spans")}.\n"
    :would_shelve => "The giant would shelve this ship.\n"
    :would_not_shelve(hindrances) => {
      held = if berth.is_held() { "  Held by: {berth.holder_names()}\n" } else { "" }
      film.objections(raising.snag, "The giant wouldn't shelve this ship yet.", hindrances) + held
    }
  }
}

fn thread_line(raising: Raising, part: Str) -> Text? {
  tied = try raising.end.pose.ship.threads.get(part)
  first_pull = raising.events.first_where(((event, _)) => event == :taut(part))
  taut = first_pull.map(((_, scene)) => "taut at {film.spans_drawn(scene)}") else "never taut"
  up = raising.up_by(part).map(arm => "up by {arm}") else "not up"
  "  {part}: slack {tied.slack}, {taut}, {up}\n"
}

// Proves that a full trial says that the giant would shelve a ship exactly when he does, at a
// bottle that has the ship as it was tried, and the same workers and holds. Nothing calls this.
pub fn foretells_the_giant(
  edit state: State,
  number: Int,
  now: Moment,
  tried: Berth,
  slacks: Map<Text, Slack>,
) -> ProofOnly<Bool> fails nothing {
  claim result

  foretold = run(tried, Plan { slacks }) catch _ { return proof_only(true) }
  site = state.sites.get(number) else return proof_only(true)
  spec is_as_tried = identical(Frozen.of(site.berth.ship), foretold.raising.end.pose.ship)
    and site.berth.inside == tried.inside
    and site.berth.holders == tried.holders
    and state.shelf.row(number) is none

  giant.tug_bottle(edit state, number, now)
  proof_only(not is_as_tried or state.shelf.has(number) == (foretold.verdict is :would_shelve))
}
