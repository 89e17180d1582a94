// Trying a rig with `try`.
import server/scenarios
import ./client { await_tug, expect_ending, play, send, sign_up, with_server }
import ./ships {
  expect_anns_raft_shelved_at_first_tug, expect_no_tug, expect_raft_shelved_by, rig_cutter,
  rig_raft, rig_two_master,
}

with scenarios

test "a visitor's trial shows the whole raising at once, to them alone, and isn't a tug" {
  with_server(() => {
    sign_up(["ann", "bo"])
    rig_raft()
    view = send("ann", "look")
    reply = play("bo", ["visit 1", "try"])
    lines = reply.lines()
    expect lines[..4] == [
      "  0 spans drawn: the thread on s goes taut.",
      "  1 span drawn: m creaks halfway up.",
      "  3 spans drawn: m clicks upright.",
      "  3 spans drawn: s billows out.",
    ]

    // A flask's picture has 17 lines.
    expect lines[4..21].any(line => line.contains("(:::||"))
    expect lines[21..] == ["  s: slack 0, taut at 0, up by 5", "The giant would shelve this ship."]

    expect send("ann", "look") == view
    expect_no_tug(0s)
    expect_anns_raft_shelved_at_first_tug()
  })
}

test "a trial can stop short, or use other slacks" {
  with_server(() => {
    sign_up(["ann"])
    rig_raft()
    short = send("ann", "try 4")
    expect short.count("(:||") == 2  // Each row of the sail is still one cell wide.
    expect_ending(send("ann", "try 4"), ["  s: slack 0, taut at 0, not up", "You stop at 4 spans."])
    expect send("ann", "try 5") == send("ann", "try")
    expect_ending(send("ann", "try 1 s 5"), [
      "  s: slack 5, never taut, not up",
      "You stop at 1 span.",
    ])
    expect_ending(send("ann", "try s 35"), [
      "  s: slack 35, taut at 35, up by 40",
      "The giant would shelve this ship.",
    ])
    expect_ending(send("ann", each("try s 36", "try 40 s 36")), [
      "  s: slack 36, taut at 36, not up",
      "SNAG! The giant's arm ends at 40 spans. Use less slack, or lower knots.",
      "The giant wouldn't shelve this ship yet.",
      "  Not raised: s",
    ])
  })
}

test "trials find the slack that the handbook's cutter needs, and leave it as it was tied" {
  with_server(() => {
    sign_up(["ann"])
    rig_cutter()
    jib = "  jib: slack 0, taut at 0, up by 10"
    would_shelve = "The giant would shelve this ship."
    expect_ending(send("ann", "try"), [
      jib,
      "  spanker: slack 15, taut at 13, up by 18",
      would_shelve,
    ])
    expect_ending(send("ann", "try spanker 5"), [
      "  spanker: slack 5, taut at 3, up by 9",
      would_shelve,
    ])
    expect_ending(send("ann", "try spanker 0"), [
      "SNAG! The thread on spanker drags main down. Give it slack until main is up.",
      "The giant wouldn't shelve this ship yet.",
      "  Not raised: main, jib, spanker",
    ])
    expect send("ann", "look").contains("tied via 26 1 slack 15\n")
  })
}

test "a trial lists its threads as look does, and names the holders last" {
  with_server(() => {
    sign_up(["ann"])
    rig_raft()
    expect play("ann", ["hold"]).ends_with("\nThe giant waits for: ann.\n")
    expect play("ann", ["in", "tie m slack 20"]).ends_with("\nThe giant waits for: ann.\n")
    expect_ending(send("ann", "try"), [
      "  m: slack 20, never taut, up by 4",
      "  s: slack 0, taut at 0, up by 5",
      "The giant wouldn't shelve this ship yet.",
      "  Still inside: ann",
      "  Held by: ann",
    ])
  })
}

test "a trial needs a good line, an unfinished bottle and threads, in that order" {
  with_server(() => {
    sign_up(["ann", "bo", "cy"])
    rig_raft()
    _ = play("bo", ["begin flask Tub"])
    for player in ["ann", "bo", "cy"] {
      _ = send(player, "yard")  // This reads their news, with no time passing.
      for line in ["try 0", "try 41"] {
        expect send(player, line) == "! A pull has to be a whole number from 1 to 40.\n"
      }

      expect send(player, "try s") == "! Write it as: try [SPANS] [PART SLACK ...]\n"
      expect send(player, "try s 41") == "! Slack has to be a whole number from 0 to 40.\n"
      expect send(player, "try s 1 s 2") == "! You've named s twice.\n"
    }

    expect send("ann", "try m 3") == "! There's no thread on m.\n"
    expect send("ann", "try s 1 oar 2 m 3") == "! There's no thread on oar.\n"
    for line in ["try", "try m 3"] {
      expect send("bo", line) == "! There are no threads to pull.\n"
    }

    expect send("cy", "try").starts_with("! You aren't at an unfinished bottle.")
    expect_raft_shelved_by("ann")
    expect send("ann", "try").starts_with("! You aren't at an unfinished bottle.")
  })
}

test "a trial doesn't bring the giant back, and needs nothing saved" {
  with_server(() => {
    sign_up(["ann"])
    rig_raft()
    _ = play("ann", ["in", "tie s slack 36", "out"])
    expect await_tug("ann").contains("NOT YET")
    scenarios.set_disk_fault(:full, optional: true)
    expect_ending(send("ann", "try s 0"), ["The giant would shelve this ship."])
    scenarios.set_disk_fault(:ok)
    expect await_tug("ann") == ""
  })
}

// ## Snags near the end of a pull

const n_hits_b = "SNAG! n hits b at 22 3, marked XX."

test "a short trial tells a snag that comes during a step that it's too short to finish" {
  with_server(() => {
    sign_up(["ann"])
    rig_two_master()
    short = send("ann", "try 4")
    expect short.lines().has(n_hits_b) and not short.contains("You stop at")
    expect short.count("XX") == 2 and short.contains("  3 spans drawn: everything stops.\n")
    expect short.lines().has("  s: slack 0, taut at 0, not up") and not short.contains("billows")
    expect short.count("(:||") == 2  // Each row of the sail is still one cell wide.
    expect_ending(send("ann", "try 3"), ["You stop at 3 spans."])

    full = send("ann", "try")
    expect full.lines().has(n_hits_b) and full.lines().has("  s: slack 0, taut at 0, up by 5")
    expect send("ann", "try 5") == full
  })
}

test "a thread that snags at the very end of a short trial is told as going taut" {
  with_server(() => {
    sign_up(["ann"])
    rig_two_master()
    _ = play("ann", ["in", "tie n via 27 0 slack 4", "out"])
    lines = send("ann", "try 4").lines().map(line => "{line}")
    expect lines[3..5]
      == ["  4 spans drawn: the thread on n goes taut.", "  4 spans drawn: everything stops."]
    expect lines.has("  s: slack 0, taut at 0, not up")
    expect lines.has("  n: slack 4, taut at 4, not up")
    expect lines.has("SNAG! The thread on n pulls it the wrong way. Lead it via another point.")
  })
}

test "the giant only blames his arm if nothing snags within its reach" {
  with_server(() => {
    sign_up(["ann"])
    rig_two_master()
    expect send("ann", "try s 37 n 39")
      .lines()
      .has("SNAG! The giant's arm ends at 40 spans. Use less slack, or lower knots.")
    expect send("ann", "try s 36 n 38").lines().has(n_hits_b)
    _ = play("ann", ["keep", "release"])
    tug = await_tug("ann")
    expect tug.lines().has(n_hits_b) and tug.contains("  39 spans drawn: everything stops.\n")
    expect tug.count("XX") == 2 and tug.contains("  Not raised: s, n\n")
  })
}
