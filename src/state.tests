// These tests break each rule in `State.rules` on purpose. No command does, so nothing else would
// notice if one were weakened.
import ./samples { hull, ready_sloop }

fn minnow(builders: List<Text> = ["ann", "bo", "cy"]) -> Exhibit {
  Exhibit {
    title: "Minnow",
    owner: "ann",
    builders,
    parts: 3,
    tugs: 1,
    finished: Moment.epoch(),
    picture: "",
  }
}

fn film_of(verdict: Str) -> Film { Film { frames: [], verdict } }

// Whether the rules allow an edit, in a yard that has ann, ship 1 on the shelf and this in
// bottle 2. Both have a film.
fn is_allowed(berth: Berth, make_edit: fn(edit State)) -> Bool {
  var before = State {}
  before.players.insert("ann", Player { password_hash: "tar" })
  before.shelf.insert(1, minnow())
  before.sites.insert(2, Site { berth })
  for number in 1..=2 { before.films.insert(number, film_of("old")) }

  var after = copy before, tx = saved_state.fake_tx("", Moment.epoch())
  make_edit(edit after)
  saved_state.run_rules(before, after, edit tx)
  tx.broken_rule is none
}

fn shelve(edit state: State, exhibit: Exhibit = minnow()) {
  state.sites.remove(2)
  state.shelf.insert(2, exhibit)
}

test "a ship on the shelf can't be removed or relabeled" {
  expect not is_allowed(ready_sloop(), state => state.shelf.remove(1))
  expect not is_allowed(ready_sloop(), state => state.shelf.put(1, minnow(["eve"])))
}

test "a ship only gets to the shelf from its bottle, under its own name and its builders'" {
  expect is_allowed(ready_sloop(), state => shelve(edit state))
  expect not is_allowed(ready_sloop(), state => state.shelf.insert(each(2, 3), minnow()))

  wrong = each(
    minnow(["ann", "bo"]),
    Exhibit { ..minnow(), title: "Sprat" },
    Exhibit { ..minnow(), owner: "bo" },
  )
  expect not is_allowed(ready_sloop(), state => shelve(edit state, wrong))
}

test "a ship with a part left over can be abandoned, but not shelved" {
  var berth = ready_sloop()
  berth.work("ann", :make("crate", hull("#")))
  expect is_allowed(berth, state => state.sites.remove(2))
  expect not is_allowed(berth, state => shelve(edit state))
}

test "a ship with a worker inside can't be abandoned or shelved" {
  var berth = ready_sloop()
  berth.work("di", :climb_in)
  expect not is_allowed(berth, state => state.sites.remove(2))
  expect not is_allowed(berth, state => shelve(edit state))
}

test "a player can sign up and walk about, but their password can't be changed or removed" {
  berth = ready_sloop()
  expect is_allowed(berth, state => state.players.insert("bo", Player { password_hash: "twine" }))
  expect is_allowed(berth, state => state.players.put("ann", Player {
    password_hash: "tar",
    at: 2,
  }))

  changed = Player { password_hash: each("", "twine") }
  expect not is_allowed(berth, state => state.players.put("ann", changed))
  expect not is_allowed(berth, state => state.players.remove("ann"))
}

test "a film can only be replaced by a tug at its bottle, or removed along with that bottle" {
  number = each(1, 2, 3)
  fate = each("left", "tugged", "shelved", "abandoned")
  is_removed = number != 3 and each(false, true)
  allowed = is_allowed(ready_sloop(), state => {
    if fate == "tugged" { state.sites.put(2, Site { berth: ready_sloop(), tugs: 1 }) }
    if fate == "shelved" { shelve(edit state) }
    if fate == "abandoned" { state.sites.remove(2) }
    if is_removed { state.films.remove(number) } else { state.films.put(number, film_of("new")) }
  })

  has_cause = if is_removed { fate == "abandoned" } else { fate is "tugged" | "shelved" }
  expect allowed == (number == 2 and has_cause)
}

test "a held bottle can be abandoned, but not tugged or shelved, even as its hold goes" {
  var berth = ready_sloop()
  berth.work("di", :hold)
  expect is_allowed(berth, state => state.sites.remove(2))
  expect not is_allowed(berth, state => shelve(edit state))

  tugged = Site { berth: each(berth, ready_sloop()), tugs: 1 }
  expect not is_allowed(berth, state => state.sites.put(2, tugged))
}
