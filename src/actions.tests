import ./state { Exhibit, Player }

fn yard_with_ann() -> State {
  var state = State {}
  state.players.insert("ann", Player { password_hash: "" })
  state
}

fn ann_does(edit state: State, action: Action) {
  _ = run(edit state, "ann", action, Moment.epoch())
}

// Otherwise whoever signed up under that name later would find themselves in the crew.
test "a name that nobody has can't be invited" {
  var state = yard_with_ann()
  ann_does(edit state, :begin(:flask, "Minnow"))
  expect ann_does(edit state, :work(:invite("bo"))) fails Refusal {
    reason: "Nobody called bo works here.",
  }
}

test "an owner can begin no more ships once 1,000 of theirs are shelved" {
  var state = yard_with_ann()
  exhibit = Exhibit {
    title: "Minnow",
    owner: "ann",
    builders: ["ann"],
    parts: 3,
    tugs: 1,
    finished: Moment.epoch(),
    picture: "",
  }

  for number in 1..1000 { state.shelf.insert(number, exhibit) }

  state.bottles_begun = 1000
  ann_does(edit state, :begin(:flask, "Sprat"))
  state.shelf.insert(1000, exhibit)
  expect ann_does(edit state, :begin(:flask, "Herring")) fails Refusal { .. }
}
