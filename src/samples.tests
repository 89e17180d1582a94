// Ships for the other modules' tests.
import ./berth { Berth }
import ./bottle { Bottle }
import ./design { Design }
import ./grid { Cell }
import ./ship { Part, Ship }
import ./thread { Thread }

pub fn hull(drawing: Str) -> Design { design.parse_hull(drawing.words().list()) }

pub fn sail(side: Str, widths: Str) -> Design { design.parse_sail(side, widths.words().list()) }

pub fn bring_in(edit ship: Ship, name: Str, take made: Design) {
  ship.make(name, Part { design: made, designer: "ann" })
  ship.feed(name)
}

pub fn fit(edit ship: Ship, name: Str, take made: Design, x: Int, y: Int) {
  bring_in(edit ship, name, made)
  ship.fasten(name, Cell(x, y), "ann")
}

pub fn fit_sail(edit ship: Ship, name: Str, take made: Design, mast: Str, height: Int? = none) {
  bring_in(edit ship, name, made)
  ship.fasten_sail(name, mast, height, "ann")
}

pub fn tie(edit ship: Ship, name: Str, slack: Int = 0, eye: Cell? = none, knot: Int? = none) {
  ship.tie(name, Thread { knot, eye, slack, by: "ann" })
}

// A bottle with a hull, whose deck is row 1 from x = 8 to 25.
pub fn bare_hull(kind: Bottle = :flask) -> Ship {
  var ship = Ship(kind)
  fit(edit ship, "keel", hull(`\================/ .\##############/`), 8, 0)
  ship
}

pub fn sloop() -> Ship {
  var ship = bare_hull()
  fit(edit ship, "main", design.parse_mast("9"), 16, 2)
  fit_sail(edit ship, "jib", sail("left", "1 2 3 4 5 6"), "main")
  ship
}

// ann designs and feeds the parts, bo fastens them, cy rigs them, and di only watches.
pub fn ready_sloop() -> Berth {
  var berth = Berth("Minnow", :flask, "ann")
  for player in ["bo", "cy", "di"] { berth.work("ann", :invite(player)) }
  for worker in ["bo", "cy", "di"] { berth.work(worker, :climb_in) }

  parts = [
    ("keel", hull("########")),
    ("main", design.parse_mast("8")),
    ("jib", sail("left", "1 2")),
  ]
  for (name, made) in parts {
    berth.work("ann", :make(name, made))
    berth.work("ann", :feed(name))
  }

  berth.work("bo", :fasten("keel", Cell(12, 0)))
  berth.work("bo", :fasten("main", Cell(15, 1)))
  berth.work("bo", :fasten_sail("jib", "main", none))
  berth.work("cy", :tie("jib", none, none, 0))
  for worker in ["bo", "cy", "di"] { berth.work(worker, :climb_out) }

  berth
}
