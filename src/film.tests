import ./design
import ./samples { bare_hull, fit, sloop, tie }

test "a raising is told in order, with a picture for each stage" {
  var ship = sloop()
  tie(edit ship, "main")
  tie(edit ship, "jib", slack: 20)
  film = shoot(tug.play(ship), [])

  // The masthead starts 22.2 spans from the ring. It's 19.7 away at 45 degrees, and 14.3 upright.
  // The jib's knot comes 4.1 nearer as the mast rises, which is that much more slack.
  expect film.frames.map(frame => frame.lines()[0].trim()) == [
    "0 spans drawn: the thread on main goes taut.",
    "8 spans drawn: main clicks upright.",
    "24 spans drawn: the thread on jib goes taut.",
  ]
  expect film.verdict.contains("cork")
}

test "a snag is named and marked, along with all else that's wrong" {
  var ship = bare_hull()
  fit(edit ship, "main", design.parse_mast("11"), 16, 2)
  tie(edit ship, "main")
  film =
    shoot(tug.play(ship), [:not_raised("main"), :snagged, :still_inside("a"), :still_inside("b")])
  expect film.frames.map(frame => frame.contains("XX")) == [false, true]
  expect film.verdict.lines() == [
    "SNAG! main hits the glass at 19 14, marked XX.",
    `"NOT YET," rumbles the giant, and lets everything fold down again.`,
    "  Not raised: main",
    "  Still inside: a, b",
  ]
}

test "a raising that outruns the giant's arm is told as stopping at its end" {
  var ship = sloop()
  tie(edit ship, "main")
  tie(edit ship, "jib", slack: 40)
  film = shoot(tug.play(ship), [:snagged])
  expect film.verdict.starts_with("SNAG! The giant's arm ends at 40 spans.")
  expect film.frames.join("").contains("  40 spans drawn: everything stops.\n")
}

test "a ship with many masts is told in full, but in few pictures" {
  var ship = bare_hull()
  masts = each(1..=9)
  for i in reverse 0..masts {
    fit(edit ship, "m{i}", design.parse_mast("1"), 8 + 2 * i, 2)
    tie(edit ship, "m{i}")
  }

  film = shoot(tug.play(ship), [:no_sail])
  expect film.frames.size <= max_frames and film.frames.join("").count("clicks upright") == masts
}
