// When the giant shelves a ship, and what's kept of it.
import server/scenarios { power_loss, start }
import ./client { await_tug, listen, play, restart_with, send, sign_up, with_server }
import ./ships {
  assemble_raft, begin_raft, design_raft, expect_raft_shelved_by, rig_raft, rig_sloop,
  wait_to_race_the_giant,
}

with scenarios

// ## Workers inside

test "a ship is shelved with its builders' names once the last worker is out" {
  with_server(() => {
    sign_up(["ann", "bo"])

    rig_sloop()
    _ = play("ann", ["invite bo"])
    _ = play("bo", ["visit 1", "in", "tie main"])
    _ = play("ann", ["out"])
    outside = await_tug("ann")
    expect outside.contains("jib billows out") and outside.ends_with("  Still inside: bo\n")
    expect listen("bo").ends_with("  Still inside: bo\nYou had to duck. To see it, type: replay\n")
    expect send("ann", "shelf") == "The giant's shelf holds 0 ships.\n"
    expect await_tug("ann") == ""  // Nothing has changed, so the giant passes by.

    _ = play("bo", ["out"])
    expect await_tug("bo").ends_with("* The giant shelves \"Minnow\", by ann, bo. Type: look 1\n")
    for line in ["in", "abandon 1"] { expect send("bo", line).starts_with("! ") }

    power_loss()
    start([])
    sign_up(["cy"])
    expect send("cy", "shelf").contains("No. 1: \"Minnow\"\n    | Built by ann, bo\n")
    expect not send("cy", "shelf 2").contains("Minnow")
    expect send("cy", "replay 1").count("main creaks halfway up") == 1
    expect await_tug("cy").ends_with("pushes the cork home.\n")
  })
}

test "a worker who climbs in as the giant tugs is never corked in" {
  with_server(() => {
    sign_up(["ann"])
    rig_sloop()
    _ = await_tug("ann")
    wait_to_race_the_giant(play("ann", ["out"]))
    reply = simulate(only: [], () => send("ann", "in"))

    _ = await_tug("ann")
    expect reply.contains("ann crawls in") != send("ann", "shelf").contains("Minnow")
  })
}

test "a worker whose line drops stays inside, until they're sent out and the giant comes back" {
  with_server(() => {
    sign_up(["ann", "bo"])

    rig_sloop()
    _ = play("ann", ["invite bo"])
    _ = play("bo", ["visit 1", "in"])
    _ = play("ann", ["out"])
    scenarios.close("bo")
    expect await_tug("ann").ends_with("  Still inside: bo\n")

    _ = play("ann", [each("fetch bo", "dismiss bo")])
    expect await_tug("ann").contains("The giant shelves \"Minnow\", by ann.")
  })
}

// ## Who's on the plaque

test "whoever feeds the parts is on the plaque and in the news" {
  with_server(() => {
    sign_up(["ann", "bo", "cy"])
    begin_raft(["bo", "cy"])
    design_raft("bo")
    assemble_raft("bo", () => {})
    _ = play("bo", ["in", "tie s", "out"])
    expect_raft_shelved_by("ann, bo")
  })
}

test "a part's last carrier is on the plaque, despite a dismissal and a restart" {
  with_server(() => {
    is_carried_again = each(false, true)
    sign_up(["ann", "bo", "cy"])
    begin_raft(["bo", "cy"])
    design_raft("bo")
    assemble_raft("bo", () => {
      _ = play("cy", ["in", "move k 12 3", "out"])
      _ = play("ann", ["dismiss cy"])
      restart_with(["ann", "bo"])
      if is_carried_again { _ = play("bo", ["in", "move k 12 2", "out"]) }
    })

    _ = play("bo", ["in", "tie s", "out"])
    expect_raft_shelved_by(if is_carried_again { "ann, bo" } else { "ann, bo, cy" })
  })
}

test "a move that's refused earns no place on the plaque" {
  with_server(() => {
    sign_up(["ann", "bo", "cy"])
    begin_raft(["bo", "cy"])
    design_raft("bo")
    assemble_raft("bo", () => {
      _ = play("cy", ["in"])
      expect send("cy", "move k 0 0").starts_with("! k won't go: it hits the glass")
      _ = play("cy", ["out"])
    })

    _ = play("bo", ["in", "tie s", "out"])
    expect_raft_shelved_by("ann, bo")
  })
}

test "withdrawing a part forgets who fed and carried it" {
  with_server(() => {
    sign_up(["ann", "bo", "cy"])
    begin_raft(["bo", "cy"])
    design_raft("bo")
    _ = play("cy", ["feed k", "in", "move k 12 3", "out"])
    _ = play("bo", ["withdraw k"])
    assemble_raft("bo", () => {})
    _ = play("bo", ["in", "tie s", "out"])
    expect_raft_shelved_by("ann, bo")
  })
}

test "a move that leaves a part where it was doesn't bring the giant back" {
  with_server(() => {
    sign_up(["ann", "bo"])
    rig_sloop()
    _ = play("ann", ["invite bo", "hull crate #", "out", "feed crate", "in", "move crate 26 0"])
    _ = play("bo", ["visit 1", "in"])
    expect await_tug("bo").contains("Not fastened: crate")

    _ = play("bo", ["move crate 26 0"])
    expect await_tug("bo") == ""
  })
}

// ## Films

test "a shelved ship's film outlasts the next bottle, and a restart" {
  with_server(() => {
    sign_up(["ann", "cy"])
    rig_raft()
    expect_raft_shelved_by("ann")
    film = send("ann", "replay 1") + await_tug("ann")
    expect film.contains("m creaks halfway up") and film.ends_with("pushes the cork home.\n")

    _ = play("cy", ["begin flask Tub", "abandon 2"])
    _ = listen("ann")
    if each(false, true) { restart_with(["ann"]) }
    expect send("ann", "replay 1") + await_tug("ann") == film
  })
}
