// Beginning bottles, and working at them alone or in a crew.
import tasks
import server/scenarios
import ./client { await_tug, connect, expect_ending, listen, play, send, sign_up, with_server }
import ./ships { begin_raft, build_held_raft, rig_cutter, rig_sloop }

with scenarios

// ## Bottles

test "the handbook's example ends on the shelf" {
  with_server(() => {
    sign_up(["ann"])
    rig_cutter()
    expect await_tug("ann").contains("The giant shelves \"Minnow\", by ann.")

    // It's shown corked, with its mast upright and both sails set.
    expect send("ann", "look 1").contains("[%%                      (:::::::::::||:::::::::::::)")
  })
}

test "a refused command leaves the player where they were, and begins no bottle" {
  with_server(() => {
    sign_up(["ann"])
    view = play("ann", ["begin flask Minnow", "in", "look"])
    expect send("ann", "begin flask Sprat").starts_with("! You're inside a bottle.")
    expect send("ann", "look") == view

    _ = play("ann", ["out"])
    expect send("ann", "visit 2") == "! There's no bottle 2.\n"
    expect send("ann", "look").starts_with("Bottle 1:")
  })
}

test "an abandoned bottle leaves nothing behind, and makes room for another" {
  with_server(() => {
    sign_up(["ann"])
    rig_sloop()
    _ = await_tug("ann")
    _ = play("ann", ["untie jib", "out", "begin flask Two", "begin flask Three"])
    expect send("ann", "begin flask Four").starts_with("! You have 3 bottles already.")

    _ = play("ann", ["abandon 1", "begin flask Four"])
    for line in ["look 1", "replay 1"] { expect send("ann", line).starts_with("! ") }
  })
}

test "only a bottle that's there can be abandoned, and a ship's name has at most 40 characters" {
  with_server(() => {
    sign_up(["ann"])
    expect send("ann", "abandon 1") == "! There's no unfinished bottle 1.\n"
    expect send("ann", "begin flask {"a".repeat(41)}")
      == "! A ship's name has at most 40 characters.\n"
    title = "船".repeat(40)
    expect send("ann", "begin flask {title}").starts_with("Bottle 1: \"{title}\",")
  })
}

// ## Parts

test "a part that's taller than every neck can be made, but not fed" {
  with_server(() => {
    sign_up(["ann"])
    _ = play("ann", ["begin flask Tub", "mast q 4 right 4", "hull t # # # # #"])
    for part in ["q", "t"] {
      expect send("ann", "feed {part}")
        == "! {part} is too tall for the neck, which takes 4 rows.\n"
    }
  })
}

test "a ship can be taken apart again, and each job is told" {
  with_server(() => {
    sign_up(["ann"])
    build_held_raft()
    _ = play("ann", ["in"])
    jobs = [
      ("tie m at 2 via 13 0 slack 7", "runs a thread from m out through the neck, with slack 7"),
      ("untie m", "unties the thread on m"),
      ("unfasten s", "unfastens s"),
      ("move s 20 9", "slings s over to 20 9"),
      ("withdraw s", "works s back out to the bench"),
      ("scrap s", "scraps s"),
    ]
    for (line, deed) in jobs { expect send("ann", line).starts_with("ann {deed}.\n") }

    _ = play("ann", ["tie m"])
    expect_ending(send("ann", "try"), [
      "  m: slack 0, taut at 0, up by 5",
      "The giant wouldn't shelve this ship yet.",
      "  Missing: a sail",
      "  Still inside: ann",
      "  Held by: ann",
    ])
  })
}

// ## Crews

test "an owner can't dismiss or invite themselves, or be fetched from outside" {
  with_server(() => {
    sign_up(["ann"])
    _ = play("ann", ["begin flask Tub"])
    expect send("ann", "dismiss ann") == "! You can't dismiss yourself.\n"
    expect send("ann", "invite ann") == "! ann is in the crew already.\n"
    expect send("ann", "fetch ann") == "! ann isn't in the bottle.\n"
  })
}

test "a player who's invited while they're away is never told, but is in the crew" {
  with_server(() => {
    sign_up(["ann", "bo"])
    _ = play("bo", ["quit"])
    build_held_raft()
    expect send("ann", "invite bo") == "ann takes bo into the crew.\n"

    connect("back")
    expect send("back", "login bo tar-and-twine") + listen("back")
      == "Welcome to the yard, bo.\nType help for the handbook, or help example for a first ship.\n"
    expect play("back", ["visit 1", "in"]) == "bo crawls in through the neck.\n"
  })
}

test "an invitation needs a bottle, a known guest and the owner, and a refused one isn't heard" {
  with_server(() => {
    sign_up(["ann", "bo", "cy"])
    expect send("bo", "invite eve").starts_with("! You aren't at an unfinished bottle.")
    begin_raft()
    _ = play("bo", ["visit 1"])
    _ = listen("cy")
    expect send("bo", "invite eve") == "! Nobody called eve works here.\n"
    expect send("bo", "invite cy") == "! You aren't in this crew. Ask ann to invite you.\n"

    // bo is at the bottle already, so he isn't told the way there.
    _ = play("ann", ["invite bo"])
    expect listen("bo") == "* ann takes bo into the crew.\n"
    expect send("bo", "invite cy") == "! Only ann, who began this ship, can do that.\n"
    expect listen("cy") == ""
  })
}

test "a visitor can look, but can't work until they're invited" {
  with_server(() => {
    sign_up(["ann", "bo"])
    _ = play("ann", ["begin magnum Minnow"])
    expect play("bo", ["yard"]).contains("Bottle 1: \"Minnow\", in ann's magnum")
    _ = play("bo", ["visit 1"])
    expect send("bo", "in") == "! You aren't in this crew. Ask ann to invite you.\n"

    _ = play("ann", ["invite bo"])
    _ = play("bo", ["in"])
    expect send("bo", "abandon 1") == "! Only ann, who began this ship, can do that.\n"
    expect send("bo", "begin flask Sprat").starts_with("! You're inside a bottle.")
    expect send("ann", "abandon 1").ends_with("! bo is still inside.\n")
    expect play("ann", ["fetch bo", "abandon 1", "yard"]) == "The yard has 0 unfinished ships.\n"
  })
}

test "a player who's been dismissed can change nothing, though they're still connected" {
  with_server(() => {
    sign_up(["ann", "bo"])
    rig_sloop()
    _ = play("ann", ["invite bo"])
    _ = play("bo", ["visit 1", "hull raft ##", "hull crate #", "feed crate", "in"])
    _ = play("ann", ["dismiss bo"])
    for player in ["ann", "bo"] { _ = await_tug(player) }

    view = send("ann", "look")
    jobs = ["mast fore 2", "scrap raft", "feed raft", "withdraw crate", "fetch ann", "in"]
    for line in jobs[..] + ["move crate 9 9", "tie main", "untie jib", "invite bo", "dismiss ann"] {
      expect send("bo", line).starts_with("! You aren't in this crew.")
    }

    expect send("bo", "abandon 1").starts_with("! Only ann,")

    expect send("ann", "look") == view
  })
}

test "when two workers carry parts to one place at once, only one gets there" {
  with_server(() => {
    sign_up(["ann", "bo"])
    _ = play("ann", ["begin flask Minnow", "invite bo", "hull ann ###", "hull bo ###"])
    _ = play("ann", ["feed ann", "feed bo", "in"])
    _ = play("bo", ["visit 1", "in"])
    replies =
      simulate(only: [], () => tasks.map(["ann", "bo"], who => send(who, "move {who} 12 0")))
    expect replies.count(reply => reply.contains("won't go")) == 1
    expect send("ann", "look").count("loose at 12 0") == 1
  })
}

test "work is seen at its own bottle, and talk is heard all over the yard" {
  with_server(() => {
    sign_up(["ann", "bo", "cy"])

    _ = play("ann", ["begin flask Minnow", "invite bo"])
    begun = "* ann begins \"Minnow\" in bottle 1.\n"
    expect listen("bo") == "{begun}* ann takes you into a crew. To join them, type: visit 1\n"
    _ = play("bo", ["visit 1"])

    expect play("ann", ["in", "say Ahoy!"]) == "ann says: Ahoy!\n"
    expect listen("bo") == "* ann crawls in through the neck.\n* ann says: Ahoy!\n"
    expect listen("cy") == "{begun}* ann says: Ahoy!\n"
  })
}
