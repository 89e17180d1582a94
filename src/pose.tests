import ./samples { sloop }

test "a pull on a sail raises its mast, and then opens it" {
  var pose = Pose(sloop()), moved = List<Text>()
  while pose.next_to_move("jib") is some(name) {
    moved.push(name)
    pose = pose.advanced(name)
  }

  expect moved.chunks_by(name => name[..]).map(run => "{run[0]} {run.size}") == ["main 64", "jib 5"]
  expect pose.layout.body("main") == List.filled_by(11, i => Cell(16, 2 + i))
  expect pose.layout.body("jib").size == 21 and grid.corner(pose.layout.body("jib")) == Cell(10, 6)
}

test "a thread runs straight from its knot to its eye, and from there to the ring" {
  // The knot is at 19 3 and the ring at 3 6, so the legs are the roots of 20 and of 169.
  tied = Thread { knot: 3, eye: Cell(15, 1), slack: 0, by: "ann" }
  expect Pose(sloop()).route_length("main", tied) == 447_213 + 1_300_000
}
