// A trial pull, which tells one player what the giant's tug would do. It only sees a copy of one
// berth, so it can't change the yard.
import ./berth { Berth, Hindrance }
import ./film
import ./refusal { Refusal }
import ./thread { Arm, Slacks }
import ./tug { Raising }

pub data Plan { arm: Arm = thread.reach, slacks: Slacks = Map() }

// What a connection remembers of its last trial, for `keep`.
pub data Tried { bottle: Int, slacks: Slacks }

pub type Verdict = stopped_short | would_shelve | would_not_shelve(List<Hindrance>)

pub data Trial { raising: Raising, verdict: Verdict }

pub fn run(berth: Berth, player: Str, plan: Plan) -> Trial {
  claim if succeeds {
    result.raising.end.ship.is_retied(berth.ship, plan.slacks, player)
  }

  if berth.ship.threads.is_empty() { fail Refusal("There are no threads to pull.") }
  var rigged = berth.ship
  rigged.retie(plan.slacks, player)
  raising = tug.play(rigged, plan.arm)
  hindrances = berth.hindrances(raising)
  verdict: Verdict = if plan.arm < thread.reach and raising.snag == :out_of_reach {
    :stopped_short
  } else if hindrances.is_empty() and not berth.is_held() {
    :would_shelve
  } else {
    :would_not_shelve(hindrances)
  }

  Trial { raising, verdict }
}

// Returns the reply.
pub fn report(berth: Berth, player: Str, plan: Plan) -> Text {
  Trial { raising, verdict } = run(berth, player, plan)
  film.in_one_frame(raising) + thread_lines(raising) + match verdict {
    :stopped_short => "You stop at {plan.arm.with_noun("span", "spans")}.\n"
    :would_shelve => "The giant would shelve this ship.\n"
    :would_not_shelve(hindrances) => {
      held = if berth.is_held() { "  Held by: {berth.holder_names()}\n" } else { "" }
      film.objections(raising.snag, "The giant wouldn't shelve this ship yet.", hindrances) + held
    }
  }
}

fn thread_lines(raising: Raising) -> Text {
  raising.end.ship.parts.filter_map((part, _) => thread_line(raising, part)).join("")
}

fn thread_line(raising: Raising, part: Str) -> Text? {
  tied = try raising.end.ship.threads.get(part)
  first_pull = raising.events.first_where(((event, _)) => event == :taut(part))
  taut = first_pull.map(((_, scene)) => "taut at {film.in_spans(scene.drawn)}") else "never taut"
  up = raising.up_by(part).map(arm => "up by {arm}") else "not up"
  "  {part}: slack {tied.slack}, {taut}, {up}\n"
}
