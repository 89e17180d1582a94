// Holding the giant back, and releasing him.
import tasks
import server/scenarios { wait }
import ./client { await_tug, listen, play, restart_with, send, sign_up, with_server }
import ./ships {
  expect_anns_raft_shelved_at_first_tug, expect_no_tug, expect_raft_shelved_by, rig_raft,
  wait_to_race_the_giant,
}

with scenarios

test "holds outlast a restart, and the giant only comes once the last has gone" {
  with_server(() => {
    sign_up(["ann", "bo"])
    rig_raft()
    _ = play("ann", ["invite bo"])
    expect play("bo", ["visit 1", "hold"]) == "bo holds the giant back.\nThe giant waits for: bo.\n"
    expect listen("ann") == "* bo holds the giant back.\n"
    expect play("ann", ["hold", "look"]).ends_with("nobody.\nThe giant waits for: ann, bo.\n")

    for player in ["ann", "bo"] { _ = play(player, ["quit"]) }
    restart_with(["ann"])
    expect_no_tug(2m)
    expect send("ann", "release") == "ann lifts ann's hold.\nThe giant waits for: bo.\n"
    expect_no_tug(1m)

    (line, reply) = each(
      ("release bo", "ann lifts bo's hold.\nThe giant tugs in "),
      ("dismiss bo", "ann dismisses bo from the crew.\n"),
    )
    expect send("ann", line).starts_with(reply)
    expect_anns_raft_shelved_at_first_tug()
  })
}

test "a hold outlasts being fetched, walking away and a dropped line" {
  with_server(() => {
    sign_up(["ann", "bo"])
    rig_raft()
    _ = play("ann", ["invite bo"])
    _ = play("bo", ["visit 1", "in", "hold"])
    expect play("ann", ["fetch bo"]).ends_with("by the ankles.\nThe giant waits for: bo.\n")
    expect play("bo", ["begin flask Tub"]).ends_with("the giant will pass by.\n")
    expect send("bo", "release") == "! bo has no hold on this bottle.\n"
    scenarios.close("bo")

    _ = listen("ann")
    expect_no_tug(1m)
    expect play("ann", ["in", "out"]) == "ann crawls out.\nThe giant waits for: bo.\n"
  })
}

test "a release brings the giant back to a ship that hasn't changed, and a hold keeps its film" {
  with_server(() => {
    sign_up(["ann"])
    rig_raft()
    _ = play("ann", ["hull spare #"])
    expect await_tug("ann").contains("NOT YET")
    expect await_tug("ann") == ""
    _ = play("ann", ["hold", "release"])
    expect await_tug("ann").contains("NOT YET")

    _ = play("ann", ["hold", "scrap spare", "try s 36"])
    wait(1m)
    expect send("ann", "shelf") == "The giant's shelf holds 0 ships.\n"
    expect (send("ann", "replay") + await_tug("ann")).ends_with("  Still on the bench: spare\n")
    expect send("ann", "abandon 1") == "The giant sighs, and rinses out bottle 1.\n"
  })
}

test "any unfinished bottle can be held, even an empty one, but nothing else can" {
  with_server(() => {
    sign_up(["ann", "bo"])
    rig_raft()
    expect_raft_shelved_by("ann")
    _ = listen("bo")
    for player in ["ann", "bo"] {
      for line in ["hold", "release"] {
        expect send(player, line).starts_with("! You aren't at an unfinished bottle.")
      }
    }

    expect play("bo", ["begin flask Tub", "hold"])
      == "bo holds the giant back.\nThe giant waits for: bo.\n"
    expect send("bo", "release")
      == "bo lifts bo's hold.\nWith no threads to tug, the giant will pass by.\n"
    expect await_tug("bo") == ""
  })
}

test "each of the crew has one hold, and only the owner can lift another's" {
  with_server(() => {
    sign_up(["ann", "bo", "cy"])
    rig_raft()
    _ = play("ann", ["hold", "invite bo"])
    for player in ["bo", "cy"] { _ = play(player, ["visit 1"]) }

    refusals = [
      ("ann", "hold", "You're holding the giant back already."),
      ("ann", "release bo", "bo has no hold on this bottle."),
      ("bo", "release", "bo has no hold on this bottle."),
      ("bo", "release ann", "Only ann, who began this ship, can do that."),
      ("cy", "hold", "You aren't in this crew. Ask ann to invite you."),
      ("cy", "release ann", "You aren't in this crew. Ask ann to invite you."),
    ]
    for (player, line, reason) in refusals { expect send(player, line) == "! {reason}\n" }

    expect send("ann", "look").ends_with("The giant waits for: ann.\n")
    _ = play("ann", ["release ann"])
    expect listen("cy") == "* ann lifts ann's hold.\n"
  })
}

test "two who hold as the giant tugs both keep him away, or are both too late" {
  with_server(() => {
    sign_up(["ann", "bo"])
    rig_raft()
    _ = play("bo", ["visit 1"])
    wait_to_race_the_giant(play("ann", ["invite bo", "in", "out"]))
    replies = simulate(only: [], () => tasks.map(["ann", "bo"], who => send(who, "hold")))

    _ = await_tug("ann")
    view = send("ann", "look")
    for i, who in ["ann", "bo"] {
      expect replies[i].contains("{who} holds the giant back.") != view.contains("Built by ann")
    }

    expect view.contains("Built by ann") or view.ends_with("The giant waits for: ann, bo.\n")
  })
}
