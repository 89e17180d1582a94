import ./command
import ./film { Film }
import ./state { Exhibit, Player }

fn yard_with_ann() -> State {
  var state = State {}
  state.players.insert("ann", Player { password_hash: "" })
  state
}

fn ann_does(edit state: State, action: Action) {
  _ = run(edit state, "ann", action, Moment.epoch())
}

// Otherwise whoever signed up under that name later would find themselves in the crew.
test "a name that nobody has can't be invited" {
  var state = yard_with_ann()
  ann_does(edit state, :begin(:flask, "Minnow"))
  expect ann_does(edit state, :work(:invite("bo"))) fails Refusal {
    reason: "Nobody called bo works here.",
  }
}

test "an owner can begin no more ships once 1,000 of theirs are shelved" {
  var state = yard_with_ann()
  exhibit = Exhibit {
    title: "Minnow",
    owner: "ann",
    builders: ["ann"],
    parts: 3,
    tugs: 1,
    finished: Moment.epoch(),
    picture: "",
  }

  for number in 1..1000 { state.shelf.insert(number, exhibit) }

  state.bottles_begun = 1000
  ann_does(edit state, :begin(:flask, "Sprat"))
  state.shelf.insert(1000, exhibit)
  expect ann_does(edit state, :begin(:flask, "Herring")) fails Refusal { .. }
}

test "no command changes a password, or any film but that of the bottle that it abandons" {
  var state = State {}
  players = ["ann", "bo"]
  for name in players {
    state.players.insert(name, Player { password_hash: "{name}'s" })
  }

  for (number, owner) in [(1, "ann"), (2, "ann"), (3, "bo")] {
    _ = run(edit state, owner, :begin(:flask, "Tub"), Moment.epoch())
    state.films.insert(number, Film { frames: [], verdict: "film {number}" })
  }

  lines = "begin flask Raft,visit 2,say Ahoy,invite bo,dismiss bo,hull k ######,mast m 4,"
    + "sail s left 1 2,feed k,feed m,feed s,in,move k 12 3,fasten k 12 0,fasten m 14 1,"
    + "fasten s on m,tie s,untie s,unfasten s,withdraw s,scrap s,out,in,fetch ann,"
    + "hold,release,hold,abandon 2"
  for line in lines.split(',') {
    :act(action) = command.parse(line) else panic("each of these is an action")
    ann_does(edit state, action)
    expect players.all(name => state.players.get(name)?.password_hash == "{name}'s")
    expect state.films.all().values().map(kept => kept.verdict).join(", ")
      == if line == "abandon 2" { "film 1, film 3" } else { "film 1, film 2, film 3" }
  }
}
