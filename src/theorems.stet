// Rules that compare several calls, and so belong to no one function. Nothing calls these. Each is
// here for its claim, which `stet prove` covers because main imports this file.
import ./actions
import ./berth { Berth }
import ./command { Action, Query }
import ./giant
import ./refusal { Refusal }
import ./ship { Ship }
import ./state { State }
import ./thread { Slacks }
import ./trial { Plan }
import ./views

// ## No reply in the yard depends on anyone's password

type Outcome<T> = replied(T) | refused(Refusal)

fn outcome<T>(respond: fn() -> T fails Refusal) -> Outcome<T> {
  :replied(respond() catch refusal { return :refused(refusal) })
}

pub fn queries_keep_passwords(
  edit state: State,
  asker: Str,
  query: Query,
  now: Moment,
  owner: Str,
  other_hash: Text,
) -> Bool fails nothing {
  claim result

  before = outcome(() => views.answer(state, asker, query, now))
  _ = state.players.update(owner, row => { row.password_hash = other_hash })
  before == outcome(() => views.answer(state, asker, query, now))
}

pub fn trials_keep_passwords(
  edit state: State,
  asker: Str,
  plan: Plan,
  owner: Str,
  other_hash: Text,
) -> Bool fails nothing {
  claim result

  before = outcome(() => trial.report(state.site_at_hand(asker).1.berth, asker, plan))
  _ = state.players.update(owner, row => { row.password_hash = other_hash })
  before == outcome(() => trial.report(state.site_at_hand(asker).1.berth, asker, plan))
}

// The news and the bottles that an action leaves for others to see don't depend on one either.
pub fn actions_keep_passwords(
  edit state: State,
  actor: Str,
  action: Action,
  now: Moment,
  owner: Str,
  other_hash: Text,
) -> ProofOnly<Bool> fails nothing {
  claim result

  var other = copy state

  // allow(lost-edit): this copy is only for comparing.
  _ = other.players.update(owner, row => { row.password_hash = other_hash })
  before = outcome(() => actions.run(edit state, actor, action, now))
  after = outcome(() => actions.run(edit other, actor, action, now))
  proof_only(
    before == after and identical(state.sites, other.sites) and identical(state.news, other.news)
  )
}

// ## A trial tells the truth

// A full trial says that the giant would shelve a ship exactly when he does, at a bottle that
// has the ship as it was tried, and the same workers and holds.
pub fn foretells_the_giant(
  edit state: State,
  number: Int,
  now: Moment,
  tried: Berth,
  player: Str,
  slacks: Slacks,
) -> ProofOnly<Bool> fails nothing {
  claim result

  foretold = trial.run(tried, player, Plan { slacks }) catch _ { return proof_only(true) }
  site = state.sites.get(number) else return proof_only(true)
  spec is_as_tried = identical(Frozen.of(site.berth.ship), foretold.raising.end.ship)
    and site.berth.inside == tried.inside
    and site.berth.holders == tried.holders
    and state.shelf.row(number) is none

  giant.tug_bottle(edit state, number, now)
  proof_only(not is_as_tried or state.shelf.has(number) == (foretold.verdict is :would_shelve))
}

// Once a player has kept some slacks, their plain trial replies as their full trial of those did.
pub fn is_the_same_once_kept(edit berth: Berth, player: Str, slacks: Slacks) -> Bool fails nothing {
  claim result

  tried = trial.run(berth, player, Plan { slacks }) catch _ { return true }
  before = trial.report(berth, player, Plan { slacks }) catch _ { return true }
  berth.work(player, :retie(slacks)) catch _ { return true }
  kept = trial.run(berth, player, Plan {}) catch _ { return false }
  proof has_same_threads(tried.raising.end.ship, kept.raising.end.ship)
  prove identical(kept.raising.end.ship, tried.raising.end.ship)
  prove identical(kept.raising, tried.raising)
  prove identical(kept.verdict, tried.verdict)
  after = trial.report(berth, player, Plan {}) catch _ { return false }
  after == before
}

proof fn has_same_threads(one: Ship, other: Ship) {
  require one.threads.keys() == other.threads.keys()
  require every part, tied in one.threads { other.threads.get(part) == tied }
  claim identical(one.threads, other.threads)

  maps_go_by_entries()
}
