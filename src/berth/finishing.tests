import ../samples { hull, ready_sloop, sail }

fn hindrances_now(berth: Berth) -> List<Hindrance> { berth.hindrances(tug.play(berth.ship)) }

test "a whole ship with everyone out is finished, and those who worked on it are its builders" {
  expect hindrances_now(ready_sloop()) == []
  expect ready_sloop().builders() == ["ann", "bo", "cy"]
  expect hindrances_now(Berth("Empty", :flask, "ann")) == [:no_sail]
}

test "a worker inside holds the ship up, until they're out one way or another" {
  var berth = ready_sloop()
  berth.work("di", :climb_in)
  expect hindrances_now(berth) == [:still_inside("di")]

  (by, job) = each(("di", Job.climb_out), ("bo", Job.fetch("di")), ("ann", Job.dismiss("di")))
  berth.work(by, job)
  expect hindrances_now(berth) == []
}

test "a part that's on the bench, or only resting on the hull, holds the ship up" {
  var berth = ready_sloop()
  berth.work("ann", :make("crate", hull("#")))
  expect hindrances_now(berth) == [:on_bench("crate")]

  for job in [Job.feed("crate"), :climb_in, :move("crate", Cell(12, 1)), :climb_out] {
    berth.work("ann", job)
  }

  expect hindrances_now(berth) == [:loose("crate")]
}

test "a sail that stays furled holds the ship up" {
  var berth = ready_sloop()
  for job in [Job.climb_in, :untie("jib"), :tie("main", none, none, 0), :climb_out] {
    berth.work("ann", job)
  }

  expect hindrances_now(berth) == [:not_raised("jib")]
}

test "a sail that swings out of the mouth holds the ship up" {
  // The hull climbs into the neck, where a short mast stands at the very mouth.
  var berth = Berth("Stowaway", :flask, "ann")
  parts = [
    ("keel", hull("# # # #"), Job.fasten("keel", Cell(6, 0))),
    ("stem", hull("# # # #"), Job.fasten("stem", Cell(6, 4))),
    ("deck", hull("######"), Job.fasten("deck", Cell(0, 5))),
    ("main", design.parse_mast("1", "right", "0"), Job.fasten("main", Cell(0, 6))),
    ("jib", sail("left", "1"), Job.fasten_sail("jib", "main", none)),
    ("roof", hull("#######"), Job.fasten("roof", Cell(0, 8))),
  ]
  for (name, made, fitting) in parts {
    for job in [Job.make(name, made), :feed(name), :climb_in, fitting, :climb_out] {
      berth.work("ann", job)
    }
  }

  for job in [Job.climb_in, :tie("main", none, Cell(0, 8), 0), :climb_out] {
    berth.work("ann", job)
  }

  expect tug.play(berth.ship).end.layout.body("jib") == [Cell(-1, 7)]
  expect hindrances_now(berth) == [:sticks_out("jib")]
}
