import ./samples { bare_hull, bring_in, fit, hull, sail, sloop, tie }

// Returns the reason that an edit is refused, and checks that it changed nothing.
fn refusal_of(before: Ship, attempt: fn(edit Ship) fails Refusal) -> Text {
  var after = copy before
  attempt(edit after) catch refusal {
    expect after == before
    return refusal.reason
  }

  "accepted"
}

test "each part of a sloop hangs from the one that it touches" {
  ship = sloop()
  expect ship.joints.all.map((name, joint) => "{name}>{joint.to else "putty"}").join(" ")
    == "keel>putty main>keel jib>main"
  expect ship.position("main") == Cell(16, 2)
  expect ship.position("jib") == Cell(19, 4) and ship.sail_height("jib") == 3
}

test "the keel sits in the putty, and other sections touch the hull" {
  var ship = Ship(:flask)
  bring_in(edit ship, "a", hull("###"))
  bring_in(edit ship, "b", hull("###"))
  expect refusal_of(ship, s => s.fasten("a", Cell(10, 1), "ann")).contains("putty")
  ship.fasten("a", Cell(10, 0), "ann")

  apart = each(Cell(14, 0), Cell(13, 1))
  expect refusal_of(ship, s => s.fasten("b", apart, "ann")).contains("wouldn't touch")
  expect refusal_of(ship, s => s.fasten("b", Cell(12, 0), "ann"))
    == "b won't go: it hits a at 12 0."
  ship.fasten("b", Cell(12, 1), "ann")
}

test "a mast stands on a fastened hull, and on nothing else" {
  var ship = sloop()
  bring_in(edit ship, "raft", hull("###"))
  ship.move("raft", Cell(20, 10))
  bring_in(edit ship, "fore", design.parse_mast("3", "left"))
  foot = each(Cell(12, 3), Cell(17, 4), Cell(21, 11), Cell(28, 0))
  expect refusal_of(ship, s => s.fasten("fore", foot, "ann")).contains("on top of the hull")
  expect refusal_of(ship, s => s.move("fore", Cell(2, 6))).contains("out of the mouth")
}

test "a mast takes one sail on each side, within its length" {
  var ship = sloop()
  bring_in(edit ship, "spanker", sail("right", "2 2"))
  bring_in(edit ship, "second", sail("left", "2"))
  expect refusal_of(ship, s => s.fasten_sail("second", "main", 1, "ann")).contains("already has")
  expect refusal_of(ship, s => s.fasten_sail("spanker", "main", 9, "ann")).contains("run off")
  expect refusal_of(ship, s => s.fasten_sail("spanker", "keel", 1, "ann")).contains("isn't a mast")
  ship.fasten_sail("spanker", "main", 8, "ann")
  expect ship.layout.body("spanker") == [Cell(24, 2), Cell(25, 2)]
}

test "a ship comes apart from the outside in" {
  var ship = sloop()
  expect refusal_of(ship, s => s.unfasten("main")).starts_with("jib is fastened to main")
  expect refusal_of(ship, s => s.withdraw("jib")) == "jib is already fastened."
  for name in ["jib", "main"] {
    ship.unfasten(name)
    expect refusal_of(ship, s => s.scrap(name)) == "{name} is loose in the bottle."
    ship.withdraw(name)
    ship.scrap(name)
  }

  expect ship == bare_hull()
}

test "only a part on the bench can be redesigned" {
  var ship = bare_hull()
  tower = Part { design: hull("# # # # #"), designer: "bo" }
  expect refusal_of(ship, s => s.make("keel", tower)) == "keel is already fastened."
  ship.make("castle", tower)
  expect refusal_of(ship, s => s.feed("castle")).contains("too tall for the neck")
  fit(edit ship, "castle", hull("# # # #"), 25, 2)
}

test "a thread needs a mast or a sail for its knot, and the hull for its eye" {
  ship = sloop()
  expect refusal_of(ship, s => tie(edit s, "keel")) == "Threads go on masts and sails."
  expect refusal_of(ship, s => tie(edit s, "main", knot: 10)).contains("from 1 to 9")
  expect refusal_of(ship, s => tie(edit s, "jib", knot: 1)).contains("outer edge")
  expect refusal_of(ship, s => tie(edit s, "jib", eye: Cell(16, 2))).contains("no hull at 16 2")
}

test "threads are retied all together or not at all, with the knots, eyes and order they had" {
  var ship = sloop()
  tie(edit ship, "main", 9, knot: 5)
  tie(edit ship, "jib", 9, eye: Cell(20, 1))
  expect refusal_of(ship, s => s.retie(Map.of_pairs([("jib", 1), ("oar", 2), ("keel", 3)]), "bo"))
    == "There's no thread on oar."

  ship.retie(Map.of_pairs([("jib", 0), ("main", 40)]), "bo")
  ship.retie(Map.of_pairs([("main", 7)]), "cy")
  expect ship.threads.values() == [
    Thread { knot: 5, eye: none, slack: 7, by: "cy" },
    Thread { knot: none, eye: Cell(20, 1), slack: 0, by: "bo" },
  ]
}

test "a part stays fastened while it has a thread's knot or eye" {
  var ship = sloop()
  fit(edit ship, "bowsprit", hull("---"), 7, 2)
  tie(edit ship, "jib", eye: Cell(7, 2))
  name = each("jib", "bowsprit")
  expect refusal_of(ship, s => s.unfasten(name)) == "Untie the thread on jib first."
  ship.untie("jib")
  ship.unfasten(name)
}

test "a sail that can't be slid under its mast can be laid first, as the refusal says" {
  var ship = bare_hull()
  fit(edit ship, "main", design.parse_mast("9"), 16, 2)
  bring_in(edit ship, "spanker", sail("right", "2 2 2 2 2 2 2"))
  expect refusal_of(ship, s => s.fasten_sail("spanker", "main", none, "ann"))
    .ends_with("Try moving it to 18 2 before main is laid over it.")

  ship.unfasten("main")
  ship.move("main", Cell(16, 4))
  ship.move("spanker", Cell(18, 2))
  ship.fasten("main", Cell(16, 2), "ann")
  ship.fasten_sail("spanker", "main", none, "ann")
}
