import random
import ./film
import ./samples { hull, ready_sloop, sail }

fn hindrances_now(berth: Berth) -> List<Hindrance> { berth.hindrances(tug.play(berth.ship)) }

test "a whole ship with everyone out is finished, and those who worked on it are its builders" {
  expect hindrances_now(ready_sloop()) == []
  expect ready_sloop().builders() == ["ann", "bo", "cy"]
  expect hindrances_now(Berth("Empty", :flask, "ann")) == [:no_sail]
}

test "a worker inside holds the ship up, until they're out one way or another" {
  var berth = ready_sloop()
  berth.work("di", :climb_in)
  expect hindrances_now(berth) == [:still_inside("di")]

  (by, job) = each(("di", Job.climb_out), ("bo", Job.fetch("di")), ("ann", Job.dismiss("di")))
  berth.work(by, job)
  expect hindrances_now(berth) == []
}

test "a part that's on the bench, or only resting on the hull, holds the ship up" {
  var berth = ready_sloop()
  berth.work("ann", :make("crate", hull("#")))
  expect hindrances_now(berth) == [:on_bench("crate")]

  for job in [Job.feed("crate"), :climb_in, :move("crate", Cell(12, 1)), :climb_out] {
    berth.work("ann", job)
  }

  expect hindrances_now(berth) == [:loose("crate")]
}

test "a sail that stays furled holds the ship up" {
  var berth = ready_sloop()
  for job in [Job.climb_in, :untie("jib"), :tie("main", none, none, 0), :climb_out] {
    berth.work("ann", job)
  }

  expect hindrances_now(berth) == [:not_raised("jib")]
}

test "a sail that swings out of the mouth holds the ship up" {
  // The hull climbs into the neck, where a short mast stands at the very mouth.
  var berth = Berth("Stowaway", :flask, "ann")
  parts = [
    ("keel", hull("# # # #"), Job.fasten("keel", Cell(6, 0))),
    ("stem", hull("# # # #"), Job.fasten("stem", Cell(6, 4))),
    ("deck", hull("######"), Job.fasten("deck", Cell(0, 5))),
    ("main", design.parse_mast("1", "right", "0"), Job.fasten("main", Cell(0, 6))),
    ("jib", sail("left", "1"), Job.fasten_sail("jib", "main", none)),
    ("roof", hull("#######"), Job.fasten("roof", Cell(0, 8))),
  ]
  for (name, made, fitting) in parts {
    for job in [Job.make(name, made), :feed(name), :climb_in, fitting, :climb_out] {
      berth.work("ann", job)
    }
  }

  for job in [Job.climb_in, :tie("main", none, Cell(0, 8), 0), :climb_out] {
    berth.work("ann", job)
  }

  expect tug.play(berth.ship).end.layout.body("jib") == [Cell(-1, 7)]
  expect hindrances_now(berth) == [:sticks_out("jib")]
}

test "parts are fed from outside, and worked on inside" {
  var berth = ready_sloop()
  berth.work("ann", :make("crate", hull("#")))
  expect berth.work("ann", :untie("jib")) fails Refusal { .. }
  expect berth.work("ann", each(:move("crate", Cell(9, 9)), :climb_out)) fails Refusal {
    reason: "You're outside the bottle. To climb in, type: in",
  }

  berth.work("ann", :climb_in)
  expect berth.work("ann", each(:feed("crate"), :climb_in)) fails Refusal { .. }
}

test "a sail is fastened and a thread tied just as their worker asked" {
  var berth = ready_sloop()
  jobs = [Job.climb_in, :untie("jib"), :unfasten("jib"), :fasten_sail("jib", "main", 3)]
  for job in jobs { berth.work("di", job) }

  berth.work("di", :tie("main", 5, Cell(13, 0), 7))
  expect berth.ship.sail_height("jib") == 3 and berth.ship.joints.all.get("jib")?.by == "di"
  expect berth.ship.threads.get("main") == Thread { knot: 5, eye: Cell(13, 0), slack: 7, by: "di" }
}

test "the crew can change a slack from inside or out, and take over its thread's credit" {
  var berth = ready_sloop()
  job = Job.retie(Map.of_pairs([("jib", 3)]))
  expect berth.work("eve", job) fails Refusal { .. }
  if each(false, true) { berth.work("di", :climb_in) }

  inside = berth.inside
  berth.work("di", job)
  expect berth.ship.threads.get("jib")?.slack == 3 and berth.inside == inside
  expect berth.builders() == ["ann", "bo", "di"]
}

test "only the owner chooses the crew, and someone who's dismissed can do no more" {
  var berth = ready_sloop()
  expect berth.work("bo", each(:invite("eve"), :dismiss("cy"))) fails Refusal { .. }
  expect berth.work("ann", :dismiss("ann")) fails Refusal { .. }
  berth.work("ann", :dismiss("bo"))
  expect berth.work("bo", :climb_in) fails Refusal { .. }
  expect berth.builders().has("bo")
}

test "a crew stops at 20, and nobody is in it twice" {
  var berth = Berth("Ark", :flask, "ann")
  for i in 1..20 { berth.work("ann", :invite("hand{i}")) }

  expect berth.work("ann", :invite("bo")) fails Refusal { reason: "A crew has at most 20 people." }
  berth.work("ann", :dismiss("hand1"))
  job = each(Job.invite("ann"), :invite("hand2"), :dismiss("hand1"), :fetch("hand2"))
  expect berth.work("ann", job) fails Refusal { .. }
}

test "designing, carrying, fastening and rigging each earn a place among the builders" {
  var berth = ready_sloop()
  for job in [Job.make("crate", hull("#")), :feed("crate")] { berth.work("ann", job) }

  berth.work("di", :climb_in)
  expect berth.builders() == ["ann", "bo", "cy"]

  deed = each(
    Job.make("raft", hull("#")),
    :move("crate", Cell(20, 9)),
    :fasten("crate", Cell(12, 1)),
    :tie("main", none, none, 0),
  )
  berth.work("di", deed)
  expect berth.builders() == ["ann", "bo", "cy", "di"]
}

// ## A crew that works at random

fn random_design(edit rng: random.Rng, part: Str) -> Design {
  // Masts that fold right and sails that open left are the likeliest to go up.
  side = if (rng.below(4) == 0) == (part[0] == 'm') { "left" } else { "right" }
  match part[0] {
    'h' => hull(["####", "##.# ####", "# # ###", "############"][rng.below(4)])
    'm' => design.parse_mast("{1 + rng.below(12)}", side, "{rng.below(3)}")
    else => sail(side, "{1 + rng.below(10)} ".repeat(1 + rng.below(4)))
  }
}

// Jobs that take one part to a random stage. Many of them will be refused.
fn random_jobs(edit rng: random.Rng, ship: Ship) -> List<Job> {
  part = ["h1", "h2", "h3", "m1", "m2", "s1", "s2"][rng.below(7)]
  built = ship.joints.all.keys().flat_map(name => copy ship.layout.body(name))
  support = rng.choice(built) else Cell(9 + rng.below(14), -1)
  anywhere = Cell(rng.below(37), rng.below(21))
  eye: Cell? = if rng.below(3) == 0 { support } else { none }
  match rng.below(9) {
    0 => [:untie(part), :unfasten(part), :move(part, anywhere)]
    1 => [:untie(part), :unfasten(part), :withdraw(part), :scrap(part)]
    2 => [:climb_out, :make(part, random_design(edit rng, part)), :feed(part), :climb_in]
    3 => [:retie(Map.of(ship.threads.keys().first_items(2), tied => (tied, rng.below(12))))]
    else => [
      :fasten(part, support.plus(Cell(0, 1))),
      :fasten_sail(part, "m{1 + rng.below(2)}", none),
      :tie(part, none, eye, rng.below(12)),
    ]
  }
}

fn expect_sound(ship: Ship, bodies: Map<Text, List<Cell>>) {
  cells = bodies.values().join([])
  expect Set.of(cells).size == cells.size
  expect cells.all(cell => cell.x >= 0 and not ship.layout.bottle.is_glass(cell))

  // What the joints say is connected really does touch.
  for name, joint in ship.joints.all {
    support = bodies.get(joint.to else continue) else []
    expect (bodies.get(name) else []).any(cell => grid.is_near(cell, support))
  }
}

test "whatever a crew does, parts keep their shape, stay apart and hold together" (seed: u32) {
  var rng = random.new(seed)
  var berth = Berth("Muddle", Bottle.all[rng.below(3)], "ann")
  for round in 1..=200 {
    for job in random_jobs(edit rng, berth.ship) {
      berth.work("ann", job) catch _ {}
    }

    expect_sound(berth.ship, berth.ship.layout.bodies)
    if round % 10 == 0 {
      raising = tug.play(berth.ship)
      expect_sound(berth.ship, raising.end.layout.bodies)
      expect not film.shoot(raising, berth.hindrances(raising)).frames.is_empty()
    }
  }

  for name, body in berth.ship.layout.bodies {
    folded = ship.folded_body(berth.ship.design(name))
    expect body == grid.shifted(folded, body[0].minus(folded[0]))
  }
}

type Role = designer | feeder | carrier | fastener | rigger

// Keeps account of who has which role for each part, and of the slack that each was last given,
// from nothing but the jobs that were accepted.
fn note_credit(
  edit credits: Map<(Text, Role), Text>,
  edit given: thread.Slacks,
  worker: Str,
  job: Job,
) {
  match job {
    :make(part, _) => credits[(part, :designer)] = worker
    :feed(part) => credits[(part, :feeder)] = worker
    :move(part, _) => credits[(part, :carrier)] = worker
    :fasten(part, _) | :fasten_sail(part, _, _) => credits[(part, :fastener)] = worker
    :tie(part, _, _, slack) => {
      credits[(part, :rigger)] = worker
      given[part] = slack
    }
    :retie(slacks) => for part, slack in slacks {
      if given.get(part) != slack { credits[(part, :rigger)] = worker }
      given[part] = slack
    }
    :scrap(part) => credits.retain((key, _) => key.0 != part)
    :withdraw(part) => credits.retain((key, _) => key.0 != part or key.1 == :designer)
    :unfasten(part) => credits.retain((key, _) => key != (part, :fastener))
    :untie(part) => credits.retain((key, _) => key != (part, :rigger))
    :climb_in | :climb_out | :fetch(_) | :invite(_) | :dismiss(_) | :hold | :release(_) => {}
  }
}

test "whatever a crew does, the builders are those whose work is still in the ship" (seed: u32) {
  var rng = random.new(seed), credits = Map<(Text, Role), Text>(), given: thread.Slacks = Map()
  var berth = Berth("Muddle", Bottle.all[rng.below(3)], "ann")
  for _ in 0..100 {
    for job in random_jobs(edit rng, berth.ship) {
      // A hand is hired for each job, from so many that one's credit seldom hides another's.
      worker = "hand{rng.below(50)}"
      berth.work("ann", :invite(worker))
      if job.place() is :inside { berth.work(worker, :climb_in) }
      {
        berth.work(worker, job)
        note_credit(edit credits, edit given, worker, job)
      } catch _ {}

      berth.work("ann", :dismiss(worker))
      expect berth.builders() == Set.of(credits.values()).keys().sorted()
    }
  }
}
