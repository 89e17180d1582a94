import ./design
import ./samples { bare_hull, bring_in, fit, fit_sail, sail, sloop }

test "a pull on a sail raises its mast, and then opens it" {
  var pose = Pose(sloop()), moved = List<Text>()
  while pose.next_to_move("jib") is some(name) {
    moved.push(name)
    pose = pose.advanced(name)
  }

  expect moved.chunks_by(name => name[..]).map(run => "{run[0]} {run.size}") == ["main 64", "jib 5"]
  expect pose.layout.body("main") == List.filled_by(11, i => Cell(16, 2 + i))
  expect pose.layout.body("jib").size == 21 and grid.corner(pose.layout.body("jib")) == Cell(10, 6)
}

test "a mast with a sail on each side never gets in its own way" {
  length = each(1..=design.max_mast_length)
  (folds, other_side, foot) = each(("left", "right", Cell(24, 2)), ("right", "left", Cell(12, 2)))
  rows = each(1, (length + 1) / 2, length)
  height = length - rows + 1

  // The lower sail is laid first, and the mast over it.
  var ship = bare_hull(:demijohn)
  bring_in(edit ship, "lower", sail(folds, "1 ".repeat(rows)))
  ship.move("lower", foot.plus(Cell(if folds == "left" { -length } else { height }, 0)))
  fit(edit ship, "main", design.parse_mast("{length}", folds), foot.x, foot.y)
  ship.fasten_sail("lower", "main", height, "ann")
  fit_sail(edit ship, "upper", sail(other_side, "1 ".repeat(rows)), "main", height)

  var pose = Pose(ship)
  for _ in 0..upright { pose = pose.advanced("main") }

  expect pose.layout.body("main").last() == Cell(foot.x, 3 + length)
}

test "a thread runs straight from its knot to its eye, and from there to the ring" {
  // The knot is at 19 3 and the ring at 3 6, so the legs are the roots of 20 and of 169.
  tied = Thread { knot: 3, eye: Cell(15, 1), slack: 0, by: "ann" }
  expect Pose(sloop()).route_length("main", tied) == 447_213 + 1_300_000
}
