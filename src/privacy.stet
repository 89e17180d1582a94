// Proves that no reply in the yard depends on anyone's password. Nothing calls these functions.
import ./actions
import ./command { Action, Query }
import ./refusal { Refusal }
import ./state { State }
import ./trial { Plan }
import ./views

type Outcome<T> = replied(T) | refused(Refusal)

fn outcome<T>(respond: fn() -> T fails Refusal) -> Outcome<T> {
  :replied(respond() catch refusal { return :refused(refusal) })
}

pub fn queries_keep_passwords(
  edit state: State,
  asker: Str,
  query: Query,
  now: Moment,
  owner: Str,
  other_hash: Text,
) -> Bool fails nothing {
  claim result

  before = outcome(() => views.answer(state, asker, query, now))
  _ = state.players.update(owner, row => { row.password_hash = other_hash })
  before == outcome(() => views.answer(state, asker, query, now))
}

pub fn trials_keep_passwords(
  edit state: State,
  asker: Str,
  plan: Plan,
  owner: Str,
  other_hash: Text,
) -> Bool fails nothing {
  claim result

  before = outcome(() => trial.report(state.site_at_hand(asker).1.berth, asker, plan))
  _ = state.players.update(owner, row => { row.password_hash = other_hash })
  before == outcome(() => trial.report(state.site_at_hand(asker).1.berth, asker, plan))
}

// The news and the bottles that an action leaves for others to see don't depend on one either.
pub fn actions_keep_passwords(
  edit state: State,
  actor: Str,
  action: Action,
  now: Moment,
  owner: Str,
  other_hash: Text,
) -> ProofOnly<Bool> fails nothing {
  claim result

  var other = copy state

  // allow(lost-edit): this copy is only for comparing.
  _ = other.players.update(owner, row => { row.password_hash = other_hash })
  before = outcome(() => actions.run(edit state, actor, action, now))
  after = outcome(() => actions.run(edit other, actor, action, now))
  proof_only(
    before == after and identical(state.sites, other.sites) and identical(state.news, other.news)
  )
}
