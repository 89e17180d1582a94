import ./bottle { Bottle }
import ./design { Mast, Sail, Side }
import ./grid { Cell }
import ./samples { bare_hull, bring_in, fit, fit_sail, hull, sail, sloop, tie }

fn hit_by(ship: Ship) -> Text {
  some(:hit(hit)) = play(ship).snag else return "no hit"
  "{hit.part} hits {hit.collision.describe()}"
}

test "slack decides which thread pulls first" {
  var ship = sloop()
  tie(edit ship, "jib", slack: 20)
  tie(edit ship, "main")
  raising = play(ship)
  expect raising.snag is none
  expect raising.events.map(((event, _)) => event)
    == [:taut("main"), :leaning("main"), :upright("main"), :taut("jib"), :set("jib")]
}

test "nothing moves until the slack is out, and the giant's arm is only so long" {
  var ship = sloop()
  tie(edit ship, "main", slack: 35)
  raising = play(ship)
  (_, first) = raising.events[0]
  expect first.drawn == 35 * span and first.pose.layout == ship.layout
  expect raising.snag == :out_of_reach
}

test "a mast that's too tall hits the glass" {
  var ship = bare_hull()
  fit(edit ship, "main", design.parse_mast("11"), 16, 2)
  tie(edit ship, "main")
  expect hit_by(ship) == "main hits the glass at 19 14"
}

test "a loose part anywhere in a mast's swing snags it" {
  x = each(0..=8)
  y = each(1..=8)
  if x * x + y * y > 64 { return }
  var ship = bare_hull()
  fit(edit ship, "main", design.parse_mast("8"), 16, 2)
  tie(edit ship, "main")
  bring_in(edit ship, "crate", hull("#"))
  ship.move("crate", Cell(16 + x, 3 + y))
  expect hit_by(ship) == "main hits crate at {16 + x} {3 + y}"
}

test "a loose part snags a sail that opens onto it, and not one that stops short" {
  var ship = sloop()
  tie(edit ship, "jib")
  bring_in(edit ship, "crate", hull("#"))

  // The jib opens left from x = 15, to 6 wide at y = 6 and one less in each row above.
  at = Cell(each(9..=13), each(6..=11))
  ship.move("crate", at)
  expect hit_by(ship) == if 16 - at.x <= 12 - at.y { "jib hits crate at {at}" } else { "no hit" }
}

test "of two masts that lie one over the other, the upper has to go first" {
  var ship = bare_hull()
  fit(edit ship, "main", design.parse_mast("9"), 18, 2)
  fit(edit ship, "fore", design.parse_mast("8", "right", "3"), 13, 2)
  tie(edit ship, "main")
  tie(edit ship, "fore", slack: 9)
  expect hit_by(ship).starts_with("main hits fore")

  tie(edit ship, "main", slack: 12)
  expect play(ship).snag is none
}

test "a mast that's folded toward the neck needs an eye behind and above its hinge" {
  var ship = bare_hull()
  fit(edit ship, "castle", hull("# # # #"), 25, 2)
  fit(edit ship, "main", design.parse_mast("8", "left"), 18, 2)
  tie(edit ship, "main", eye: each(none, Cell(25, 1)))
  expect play(ship).snag == :wrong_way("main", "main")

  tie(edit ship, "main", eye: Cell(25, 5))
  expect play(ship).snag is none
}

test "a thread that's led astern holds its mast back, unless it has slack" {
  var ship = sloop()
  fit_sail(edit ship, "spanker", sail("right", "4 3 2"), "main")
  tie(edit ship, "main")
  tie(edit ship, "spanker", slack: 1, eye: Cell(25, 1))
  expect play(ship).snag == :too_short("spanker", "main")

  tie(edit ship, "spanker", slack: 22, eye: Cell(25, 1))
  raising = play(ship)
  expect raising.snag is none and raising.end.next_to_move("spanker") is none
  expect raising.end.next_to_move("jib") == "jib"  // It has no thread.
}

test "a thread that's only too short for a mast's last notch still holds it back" {
  var ship = bare_hull()
  fit(edit ship, "main", design.parse_mast("8"), 15, 2)
  fit_sail(edit ship, "spanker", sail("right", "2 2"), "main")
  tie(edit ship, "main")

  // The giant draws 7.2 spans to stand the mast up, and the spanker's knot goes 7.9 from its eye.
  tie(edit ship, "spanker", slack: 15, eye: Cell(25, 1))
  expect play(ship).snag == :too_short("spanker", "main")

  tie(edit ship, "spanker", slack: 16, eye: Cell(25, 1))
  expect play(ship).snag is none
}

test "a sail isn't set if its last cell is beyond the giant's reach" {
  var ship = bare_hull()
  fit(edit ship, "main", design.parse_mast("7"), 16, 2)
  fit_sail(edit ship, "jib", sail("left", "1 2"), "main")
  tie(edit ship, "main")

  // The jib's thread goes taut at 39.9 spans, and it takes another to open it.
  tie(edit ship, "jib", slack: 34)
  expect play(ship).snag == :out_of_reach

  tie(edit ship, "jib", slack: 33)
  expect play(ship).snag is none
}

// ## The spec's rules, measured on the cells of random ships

type Small = Int where 0 <= it <= 7

data SailPlan {
  side: Side,
  widths: [Small; 4],
  rows: Small,
  height: Small?,
  slack: Small,
  has_eye: Bool,
}

data MastPlan {
  place: Small,
  length: Small,
  post: Small,
  folds: Side,
  knot: Small?,
  slack: Small,
  sails: [SailPlan?; 2],
}

// The top of the castle, where an eye can lead a thread astern.
const stern = Cell(25, 5)

// The castle goes in as two layers, so that it fits every neck.
fn hull_with_castle(kind: Bottle) -> Ship {
  var ship = bare_hull(kind)
  for y in [2, 4] { fit(edit ship, "castle{y}", hull("# #"), stern.x, y) }

  ship
}

// A part that can't be fitted is left where it got to, as a player might leave it.
fn build(kind: Bottle, plans: [MastPlan]) -> Ship {
  var ship = hull_with_castle(kind)
  for i, plan in plans {
    post = (1 + plan.post) % kind.neck_height()
    mast = Mast { length: 3 + plan.length, folds: plan.folds, post }
    fit(edit ship, "mast{i}", :mast(mast), 12 + plan.place, 2) catch _ { continue }
    knot = plan.knot.map(drop => mast.length - drop % mast.length)
    tie(edit ship, "mast{i}", plan.slack, if plan.folds is :left { stern } else { none }, knot)
    for j, maybe in plan.sails {
      cut = maybe else continue
      made = Sail { side: cut.side, widths: cut.widths[..1 + cut.rows / 2].map(width => 1 + width) }
      height = cut.height.map(up => 1 + up / 2)
      fit_sail(edit ship, "sail{i}{j}", :sail(made), "mast{i}", height) catch _ { continue }
      tie(edit ship, "sail{i}{j}", 4 * cut.slack, if cut.has_eye { stern } else { none })
    }
  }

  ship
}

table ring_of(kind: Bottle) -> Cell {
  :flask    => Cell(3, 6)
  :magnum   => Cell(3, 7)
  :demijohn => Cell(3, 9)
}

fn gap(a: (F64, F64), b: Cell) -> F64 {
  ((a.0 - F64(b.x)).powi(2) + (a.1 - F64(b.y)).powi(2)).sqrt()
}

// Where a thread's knot is, by trigonometry. A sail is measured from its cells.
fn knot_of(now: Pose, part: Str, tied: Thread) -> (F64, F64) {
  swing.Swing { mast, foot, notch } = now.swing(part)
  lift = F64(min(notch, 32)).atan2(F64(min(64 - notch, 32)))
  angle = if mast.folds is :right { lift } else { 180.0.to_radians() - lift }
  var along = F64(tied.knot else mast.length), across = 0.0
  if now.ship.design(part) is :sail(cut) {
    rows = now.ship.layout.body(part).map(cell => (cell.x - foot.x).abs()).sorted()
    widest = cut.widths.find_where(width => cut.widths.all(other => other <= width))
    along = F64(rows[widest else panic("one row is widest")])
    body = now.layout.body(part)
    width = if notch < 64 { 1 } else { grid.far_corner(body).x - grid.corner(body).x + 1 }
    across = F64(cut.side.sign * width)
  }

  (
    F64(foot.x) + along * angle.cos() + across * angle.sin(),
    F64(foot.y + mast.post) + along * angle.sin() - across * angle.cos(),
  )
}

// How many spans a thread needs from its knot to the ring.
fn needed(now: Pose, part: Str, tied: Thread) -> F64 {
  knot = knot_of(now, part, tied)
  ring = ring_of(now.layout.bottle)
  eye = tied.eye else return gap(knot, ring)
  gap(knot, eye) + gap((F64(ring.x), F64(ring.y)), eye)
}

// A knot on a flat or upright mast is exactly on a cell. Between those, cells are rounded, and a
// furled sail is drawn a row over its mast where it's really up to 1.4 rows over.
fn knot_tolerance(now: Pose, part: Str) -> F64 {
  if now.swing(part).notch is 0 | 64 { 0.001 } else { 1.5 }
}

// Each knot is on its part, and each thread's account has what that knot needs.
fn expect_true_accounts(tug: Tug) {
  now = tug.scene.pose
  for strand in tug.fist {
    knot = knot_of(now, strand.part, strand.tied)
    expect now.layout.body(strand.part)
      .any(cell => gap(knot, cell) < knot_tolerance(now, strand.part))
    expect (F64(strand.line.inside) / F64(span) - needed(now, strand.part, strand.tied)).abs()
      < 0.001
  }
}

// How far the giant could draw a thread before it went taut, with its knot where it is now.
fn spare(now: Pose, strand: Strand) -> F64 {
  length = needed(Pose(now.ship), strand.part, strand.tied) + F64(strand.tied.slack)
  length - needed(now, strand.part, strand.tied)
}

// A part has only got to `after` once a thread that came in with it has been drawn taut there.
fn expect_drawn_all_the_way(before: Pose, after: Pose, threads: [Strand]) {
  pulling = threads.filter(strand => spare(after, strand) > spare(before, strand))
  drawn =
    pulling.map(strand => spare(after, strand)).min_by(it => it) else panic("something pulled")
  expect drawn < F64(thread.reach) + 0.001
  for strand in threads {
    expect spare(after, strand) > min(spare(before, strand), drawn) - 0.001
  }
}

fn expect_honest_threads(ship: Ship) {
  var tug = Tug(ship, thread.reach)
  while not tug.fist.is_empty() {
    expect_true_accounts(tug)
    before = copy tug.scene.pose
    threads = copy tug.fist
    tug.step() catch snag {
      expect tug.scene.pose.layout == before.layout

      // He stops at a taut thread, or at the end of his arm, which is at most a step further.
      is_taut =
        threads.any(strand => spare(before, strand) < F64(tug.scene.drawn) / F64(span) + 0.001)
      expect is_taut or tug.scene.drawn == thread.reach * span
      expect snag != :out_of_reach or tug.scene.drawn >= (thread.reach - 1) * span
      return
    }

    expect_drawn_all_the_way(before, tug.scene.pose, threads)
    drawn = F64(tug.scene.drawn) / F64(span)
    var pulled = List<Text>()
    for strand in threads {
      expect spare(tug.scene.pose, strand) >= drawn - 0.001
      if spare(before, strand) <= drawn + 0.001 { pulled.push(ship.mast_of(strand.part)) }
    }

    for name, body in tug.scene.pose.layout.bodies {
      expect body == before.layout.body(name) or pulled.has(ship.mast_of(name))
    }
  }
}

test "no thread stretches, and a part only moves when a thread on it is taut" (
  kind: Bottle,
  plans: [MastPlan; 3],
) {
  expect_honest_threads(build(kind, plans))
}

test "in every bottle a ship goes up on honest threads, wherever its knots are" {
  var ship = hull_with_castle(each(Bottle.all))
  fit(edit ship, "main", design.parse_mast("8"), 16, 2)
  widths = each("1 2 4", "1 4 2", "4 2 1", "4 1 4")
  fit_sail(edit ship, "jib", sail("left", widths), "main", each(none, 3))
  tie(edit ship, "main", knot: each(none, 1, 5))
  tie(edit ship, "jib", slack: 9)
  expect_honest_threads(ship)

  raising = play(ship)
  expect raising.snag is none and raising.end.next_to_move("jib") is none
}

test "that holds too for threads that pull against each other, whatever their slack" {
  var ship = sloop()
  fit_sail(edit ship, "spanker", sail("right", "4 4"), "main")
  tie(edit ship, "main")
  tie(edit ship, "jib", slack: each(0, 3))
  tie(edit ship, "spanker", slack: each(0..=thread.reach), eye: Cell(25, 1))
  expect_honest_threads(ship)
}

test "it holds for a sail whose thread is taut anywhere up to the giant's reach, or beyond it" {
  var ship = sloop()
  tie(edit ship, "main")
  tie(edit ship, "jib", slack: each(0..=thread.reach))
  expect_honest_threads(ship)
}

// ## A shorter arm

fn last_scene(ship: Ship, arm: Arm = thread.reach) -> Scene { take_steps(ship, arm).0.scene }

// Plays the raising with every arm. Each goes as the giant's does until it runs out, and has a part
// up just if it's as long as `up_by` says. One that gets as far as his snag tells of it, and of
// every thread that went taut first, with the parts where its own steps left them.
fn expect_least_arms(ship: Ship) {
  whole = play(ship)
  whole_halt = last_scene(ship)
  for arm in 1..=thread.reach {
    short = play(ship, arm)
    halt = last_scene(ship, arm)
    expect halt.drawn <= short.stopped_at <= arm * span
    expect short != whole or halt == whole_halt
    is_snagged =
      whole.snag is some(snag) and snag != :out_of_reach and whole.stopped_at <= arm * span
    expect short.events == whole.events.filter_map(((event, scene)) => {
      if max(scene.drawn, scene.arm_needed) <= arm * span { return some((event, scene)) }
      if is_snagged and event is :taut(_) {
        (event, Scene { ..halt, drawn: scene.drawn })
      } else {
        none
      }
    })

    if is_snagged {
      expect short.snag == whole.snag and short.stopped_at == whole.stopped_at
      expect (short == whole) == (whole_halt.arm_needed <= arm * span)
    } else {
      expect short.snag == :out_of_reach or short == whole
    }

    for part, _ in ship.threads {
      is_up = short.end.next_to_move(part) is none
      expect is_up == (whole.up_by(part) is some(least) and least <= arm)
      expect short.up_by(part) == if is_up { whole.up_by(part) } else { none }
      expect short.up_by(part) != 0
    }
  }
}

test "a part is up by the shortest arm that raises it" (kind: Bottle, plans: [MastPlan; 2]) {
  set_time_limit(120s)
  expect_least_arms(build(kind, plans))
}

test "that holds for masts that rise together, and for a sail that's up with its mast" {
  var ship = bare_hull()
  fit(edit ship, "main", design.parse_mast(each("5", "7", "9")), 18, 2)
  fit(edit ship, "fore", design.parse_mast("3"), each(10, 12), 2)
  fit_sail(edit ship, "jib", sail("left", "1"), "fore")
  tie(edit ship, "main")
  tie(edit ship, "fore", slack: each(0..=2), knot: each(1, 2))
  tie(edit ship, "jib", slack: 20)
  expect play(ship).snag is none
  expect_least_arms(ship)
}

test "a part isn't up by an arm that runs out in another part's longer step" {
  var ship = sloop()
  fit(edit ship, "fore", design.parse_mast("1"), 9, 2)
  tie(edit ship, "jib")
  tie(edit ship, "fore", slack: each(3..=9))
  expect play(ship).snag is none
  expect_least_arms(ship)
}

// ## Snags near the end of a pull

type Trouble = nothing | crate(x: Small, y: Small) | folded_left | sail_led_astern

data Rival { length: Small, knot: Small, slack: Small, trouble: Trouble }

// A sloop whose jib opens in long steps, as a foremast rises in short ones. The foremast may hit a
// crate or the jib, be pulled the wrong way, or be held back. Every thread gets `extra` slack.
fn sloop_with(rival: Rival, extra: Int = 0) -> Ship {
  var ship = sloop()
  length = 1 + rival.length % 4
  folds: Side = if rival.trouble is :folded_left { :left } else { :right }
  fit(edit ship, "fore", :mast(Mast { length, folds, post: 1 }), 10, 2)
  tie(edit ship, "jib", extra)
  tie(edit ship, "fore", extra + 3 + rival.slack, knot: length - rival.knot % length)
  match rival.trouble {
    :crate(x, y) => {
      bring_in(edit ship, "crate", hull("#"))
      ship.move("crate", Cell(10 + x % length, 4 + y % length))
    }
    :sail_led_astern => {
      fit_sail(edit ship, "spanker", sail("right", "1"), "fore")
      tie(edit ship, "spanker", extra + 4 + rival.slack, eye: Cell(25, 1))
    }
    :nothing | :folded_left => {}
  }

  ship
}

test "a pull tells the snag whose step began within it, and never another" (rival: Rival) {
  set_time_limit(120s)

  // This is over long before the giant's arm runs out.
  ship = sloop_with(rival)
  whole = play(ship)
  end = last_scene(ship)
  expect whole.snag != :out_of_reach

  // A span more of slack on every thread puts everything off by a span, so the giant's own arm can
  // be made to run out at the same point as a short one.
  for arm in 1..=end.drawn / span + 2 {
    var pulls: List<Raising> = [play(ship, arm)]
    if arm >= 4 + rival.slack { pulls.push(play(sloop_with(rival, thread.reach - arm))) }

    for pull in pulls {
      if whole.snag is none {
        expect pull.snag == if end.arm_needed <= arm * span { none } else { :out_of_reach }
      } else {
        expect pull.snag == if end.drawn <= arm * span { whole.snag } else { :out_of_reach }
      }
    }
  }
}

test "telling a snag puts no part up early" (rival: Rival) {
  set_time_limit(120s)
  expect_least_arms(sloop_with(rival))
}
