import random
import ./film
import ./samples { hull, ready_sloop, sail }

test "parts are fed from outside, and worked on inside" {
  var berth = ready_sloop()
  berth.work("ann", :make("crate", hull("#")))
  expect berth.work("ann", :untie("jib")) fails Refusal { .. }
  expect berth.work("ann", each(:move("crate", Cell(9, 9)), :climb_out)) fails Refusal {
    reason: "You're outside the bottle. To climb in, type: in",
  }

  berth.work("ann", :climb_in)
  expect berth.work("ann", each(:feed("crate"), :climb_in)) fails Refusal { .. }
}

test "a sail is fastened and a thread tied just as their worker asked" {
  var berth = ready_sloop()
  jobs = [Job.climb_in, :untie("jib"), :unfasten("jib"), :fasten_sail("jib", "main", 3)]
  for job in jobs { berth.work("di", job) }

  berth.work("di", :tie("main", 5, Cell(13, 0), 7))
  expect berth.ship.sail_height("jib") == 3 and berth.ship.joints.all.get("jib")?.by == "di"
  expect berth.ship.threads.get("main") == Thread { knot: 5, eye: Cell(13, 0), slack: 7, by: "di" }
}

test "the crew can change a slack from inside or out, and take over its thread's credit" {
  var berth = ready_sloop()
  job = Job.retie(Map.of_pairs([("jib", 3)]))
  expect berth.work("eve", job) fails Refusal { .. }
  if each(false, true) { berth.work("di", :climb_in) }

  inside = berth.inside
  berth.work("di", job)
  expect berth.ship.threads.get("jib")?.slack == 3 and berth.inside == inside
  expect berth.builders() == ["ann", "bo", "di"]
}

test "only the owner chooses the crew, and someone who's dismissed can do no more" {
  var berth = ready_sloop()
  expect berth.work("bo", each(:invite("eve"), :dismiss("cy"))) fails Refusal { .. }
  expect berth.work("ann", :dismiss("ann")) fails Refusal { .. }
  berth.work("ann", :dismiss("bo"))
  expect berth.work("bo", :climb_in) fails Refusal { .. }
  expect berth.builders().has("bo")
}

test "a crew stops at 20, and nobody is in it twice" {
  var berth = Berth("Ark", :flask, "ann")
  for i in 1..20 { berth.work("ann", :invite("hand{i}")) }

  expect berth.work("ann", :invite("bo")) fails Refusal { reason: "A crew has at most 20 people." }
  berth.work("ann", :dismiss("hand1"))
  job = each(Job.invite("ann"), :invite("hand2"), :dismiss("hand1"), :fetch("hand2"))
  expect berth.work("ann", job) fails Refusal { .. }
}

// ## A crew that works at random

fn random_design(edit rng: random.Rng, part: Str) -> Design {
  // Masts that fold right and sails that open left are the likeliest to go up.
  side = if (rng.below(4) == 0) == (part[0] == 'm') { "left" } else { "right" }
  match part[0] {
    'h' => hull(["####", "##.# ####", "# # ###", "############"][rng.below(4)])
    'm' => design.parse_mast("{1 + rng.below(12)}", side, "{rng.below(3)}")
    else => sail(side, "{1 + rng.below(10)} ".repeat(1 + rng.below(4)))
  }
}

// Jobs that take one part to a random stage. Many of them will be refused.
fn random_jobs(edit rng: random.Rng, ship: Ship) -> List<Job> {
  part = ["h1", "h2", "h3", "m1", "m2", "s1", "s2"][rng.below(7)]
  built = ship.joints.all.keys().flat_map(name => copy ship.layout.body(name))
  support = rng.choice(built) else Cell(9 + rng.below(14), -1)
  anywhere = Cell(rng.below(37), rng.below(21))
  eye: Cell? = if rng.below(3) == 0 { support } else { none }
  match rng.below(9) {
    0 => [:untie(part), :unfasten(part), :move(part, anywhere)]
    1 => [:untie(part), :unfasten(part), :withdraw(part), :scrap(part)]
    2 => [:climb_out, :make(part, random_design(edit rng, part)), :feed(part), :climb_in]
    3 => [:retie(Map.of(ship.threads.keys().first_items(2), tied => (tied, rng.below(12))))]
    else => [
      :fasten(part, support.plus(Cell(0, 1))),
      :fasten_sail(part, "m{1 + rng.below(2)}", none),
      :tie(part, none, eye, rng.below(12)),
    ]
  }
}

fn expect_sound(ship: Ship, bodies: Map<Text, List<Cell>>) {
  cells = bodies.values().join([])
  expect Set.of(cells).size == cells.size
  expect cells.all(cell => cell.x >= 0 and not ship.layout.bottle.is_glass(cell))

  // What the joints say is connected really does touch.
  for name, joint in ship.joints.all {
    support = bodies.get(joint.to else continue) else []
    expect (bodies.get(name) else []).any(cell => grid.is_near(cell, support))
  }
}

test "whatever a crew does, parts keep their shape, stay apart and hold together" (seed: u32) {
  var rng = random.new(seed)
  var berth = Berth("Muddle", Bottle.all[rng.below(3)], "ann")
  for round in 1..=200 {
    for job in random_jobs(edit rng, berth.ship) {
      berth.work("ann", job) catch _ {}
    }

    expect_sound(berth.ship, berth.ship.layout.bodies)
    if round % 10 == 0 {
      raising = tug.play(berth.ship)
      expect_sound(berth.ship, raising.end.layout.bodies)
      expect not film.shoot(raising, berth.hindrances(raising)).frames.is_empty()
    }
  }

  for name, body in berth.ship.layout.bodies {
    folded = ship.folded_body(berth.ship.design(name))
    expect body == grid.shifted(folded, body[0].minus(folded[0]))
  }
}
