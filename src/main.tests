// These tests run the real main on a simulated network, disk and clock.
import tasks
import server/scenarios { wait }
import ./scenes/client {
  await_tug, expect_ending, listen, log_in, play, restart_with, send, sign_up, with_server,
}
import ./scenes/ships {
  begin_raft, build_raft, expect_anns_raft_shelved_at_first_tug, expect_no_tug,
  expect_raft_shelved_by, rig_cutter, rig_raft, rig_two_master, wait_to_race_the_giant,
}

with scenarios

// ## Holds

test "holds outlast a restart, and the giant only comes once the last has gone" {
  with_server(() => {
    sign_up(["ann", "bo"])
    rig_raft()
    _ = play("ann", ["invite bo"])
    expect play("bo", ["visit 1", "hold"]) == "bo holds the giant back.\nThe giant waits for: bo.\n"
    expect listen("ann") == "* bo holds the giant back.\n"
    expect play("ann", ["hold", "look"]).ends_with("nobody.\nThe giant waits for: ann, bo.\n")

    for player in ["ann", "bo"] { _ = play(player, ["quit"]) }
    restart_with(["ann"])
    expect_no_tug(2m)
    expect send("ann", "release") == "ann lifts ann's hold.\nThe giant waits for: bo.\n"
    expect_no_tug(1m)

    (line, reply) = each(
      ("release bo", "ann lifts bo's hold.\nThe giant tugs in "),
      ("dismiss bo", "ann dismisses bo from the crew.\n"),
    )
    expect send("ann", line).starts_with(reply)
    expect_anns_raft_shelved_at_first_tug()
  })
}

test "a hold outlasts being fetched, walking away and a dropped line" {
  with_server(() => {
    sign_up(["ann", "bo"])
    rig_raft()
    _ = play("ann", ["invite bo"])
    _ = play("bo", ["visit 1", "in", "hold"])
    expect play("ann", ["fetch bo"]).ends_with("by the ankles.\nThe giant waits for: bo.\n")
    expect play("bo", ["begin flask Tub"]).ends_with("the giant will pass by.\n")
    expect send("bo", "release") == "! bo has no hold on this bottle.\n"
    scenarios.close("bo")

    _ = listen("ann")
    expect_no_tug(1m)
    expect play("ann", ["in", "out"]) == "ann crawls out.\nThe giant waits for: bo.\n"
  })
}

test "a release brings the giant back to a ship that hasn't changed, and a hold keeps its film" {
  with_server(() => {
    sign_up(["ann"])
    rig_raft()
    _ = play("ann", ["hull spare #"])
    expect await_tug("ann").contains("NOT YET")
    expect await_tug("ann") == ""
    _ = play("ann", ["hold", "release"])
    expect await_tug("ann").contains("NOT YET")

    _ = play("ann", ["hold", "scrap spare", "try s 36"])
    wait(1m)
    expect send("ann", "shelf") == "The giant's shelf holds 0 ships.\n"
    expect (send("ann", "replay") + await_tug("ann")).ends_with("  Still on the bench: spare\n")
    expect send("ann", "abandon 1") == "The giant sighs, and rinses out bottle 1.\n"
  })
}

test "any unfinished bottle can be held, even an empty one, but nothing else can" {
  with_server(() => {
    sign_up(["ann", "bo"])
    rig_raft()
    expect_raft_shelved_by("ann")
    _ = listen("bo")
    for player in ["ann", "bo"] {
      for line in ["hold", "release"] {
        expect send(player, line).starts_with("! You aren't at an unfinished bottle.")
      }
    }

    expect play("bo", ["begin flask Tub", "hold"])
      == "bo holds the giant back.\nThe giant waits for: bo.\n"
    expect send("bo", "release")
      == "bo lifts bo's hold.\nWith no threads to tug, the giant will pass by.\n"
    expect await_tug("bo") == ""
  })
}

test "each of the crew has one hold, and only the owner can lift another's" {
  with_server(() => {
    sign_up(["ann", "bo", "cy"])
    rig_raft()
    _ = play("ann", ["hold", "invite bo"])
    for player in ["bo", "cy"] { _ = play(player, ["visit 1"]) }

    refusals = [
      ("ann", "hold", "You're holding the giant back already."),
      ("ann", "release bo", "bo has no hold on this bottle."),
      ("bo", "release", "bo has no hold on this bottle."),
      ("bo", "release ann", "Only ann, who began this ship, can do that."),
      ("cy", "hold", "You aren't in this crew. Ask ann to invite you."),
      ("cy", "release ann", "You aren't in this crew. Ask ann to invite you."),
    ]
    for (player, line, reason) in refusals { expect send(player, line) == "! {reason}\n" }

    expect send("ann", "look").ends_with("The giant waits for: ann.\n")
    _ = play("ann", ["release ann"])
    expect listen("cy") == "* ann lifts ann's hold.\n"
  })
}

test "two who hold as the giant tugs both keep him away, or are both too late" {
  with_server(() => {
    sign_up(["ann", "bo"])
    rig_raft()
    _ = play("bo", ["visit 1"])
    wait_to_race_the_giant(play("ann", ["invite bo", "in", "out"]))
    replies = simulate(only: [], () => tasks.map(["ann", "bo"], who => send(who, "hold")))

    _ = await_tug("ann")
    view = send("ann", "look")
    for i, who in ["ann", "bo"] {
      expect replies[i].contains("{who} holds the giant back.") != view.contains("Built by ann")
    }

    expect view.contains("Built by ann") or view.ends_with("The giant waits for: ann, bo.\n")
  })
}

// ## Trials

test "a visitor's trial shows the whole raising at once, to them alone, and isn't a tug" {
  with_server(() => {
    sign_up(["ann", "bo"])
    rig_raft()
    view = send("ann", "look")
    reply = play("bo", ["visit 1", "try"])
    lines = reply.lines()
    expect lines[..4] == [
      "  0 spans drawn: the thread on s goes taut.",
      "  1 span drawn: m creaks halfway up.",
      "  3 spans drawn: m clicks upright.",
      "  3 spans drawn: s billows out.",
    ]

    // A flask's picture has 17 lines.
    expect lines[4..21].any(line => line.contains("(:::||"))
    expect lines[21..] == ["  s: slack 0, taut at 0, up by 5", "The giant would shelve this ship."]

    expect send("ann", "look") == view
    expect_no_tug(0s)
    expect_anns_raft_shelved_at_first_tug()
  })
}

test "a trial can stop short, or use other slacks" {
  with_server(() => {
    sign_up(["ann"])
    rig_raft()
    short = send("ann", "try 4")
    expect short.count("(:||") == 2  // Each row of the sail is still one cell wide.
    expect_ending(send("ann", "try 4"), ["  s: slack 0, taut at 0, not up", "You stop at 4 spans."])
    expect send("ann", "try 5") == send("ann", "try")
    expect_ending(send("ann", "try 1 s 5"), [
      "  s: slack 5, never taut, not up",
      "You stop at 1 span.",
    ])
    expect_ending(send("ann", "try s 35"), [
      "  s: slack 35, taut at 35, up by 40",
      "The giant would shelve this ship.",
    ])
    expect_ending(send("ann", each("try s 36", "try 40 s 36")), [
      "  s: slack 36, taut at 36, not up",
      "SNAG! The giant's arm ends at 40 spans. Use less slack, or lower knots.",
      "The giant wouldn't shelve this ship yet.",
      "  Not raised: s",
    ])
  })
}

test "trials find the slack that the handbook's cutter needs, and leave it as it was tied" {
  with_server(() => {
    sign_up(["ann"])
    rig_cutter()
    jib = "  jib: slack 0, taut at 0, up by 10"
    would_shelve = "The giant would shelve this ship."
    expect_ending(send("ann", "try"), [
      jib,
      "  spanker: slack 15, taut at 13, up by 18",
      would_shelve,
    ])
    expect_ending(send("ann", "try spanker 5"), [
      "  spanker: slack 5, taut at 3, up by 9",
      would_shelve,
    ])
    expect_ending(send("ann", "try spanker 0"), [
      "SNAG! The thread on spanker drags main down. Give it slack until main is up.",
      "The giant wouldn't shelve this ship yet.",
      "  Not raised: main, jib, spanker",
    ])
    expect send("ann", "look").contains("tied via 26 1 slack 15\n")
  })
}

test "a trial lists its threads as look does, and names the holders last" {
  with_server(() => {
    sign_up(["ann"])
    rig_raft()
    expect play("ann", ["hold"]).ends_with("\nThe giant waits for: ann.\n")
    expect play("ann", ["in", "tie m slack 20"]).ends_with("\nThe giant waits for: ann.\n")
    expect_ending(send("ann", "try"), [
      "  m: slack 20, never taut, up by 4",
      "  s: slack 0, taut at 0, up by 5",
      "The giant wouldn't shelve this ship yet.",
      "  Still inside: ann",
      "  Held by: ann",
    ])
  })
}

test "a trial needs a good line, an unfinished bottle and threads, in that order" {
  with_server(() => {
    sign_up(["ann", "bo", "cy"])
    rig_raft()
    _ = play("bo", ["begin flask Tub"])
    for player in ["ann", "bo", "cy"] {
      _ = send(player, "yard")  // This reads their news, with no time passing.
      for line in ["try 0", "try 41"] {
        expect send(player, line) == "! A pull has to be a whole number from 1 to 40.\n"
      }

      expect send(player, "try s") == "! Write it as: try [SPANS] [PART SLACK ...]\n"
      expect send(player, "try s 41") == "! Slack has to be a whole number from 0 to 40.\n"
      expect send(player, "try s 1 s 2") == "! You've named s twice.\n"
    }

    expect send("ann", "try m 3") == "! There's no thread on m.\n"
    expect send("ann", "try s 1 oar 2 m 3") == "! There's no thread on oar.\n"
    for line in ["try", "try m 3"] {
      expect send("bo", line) == "! There are no threads to pull.\n"
    }

    expect send("cy", "try").starts_with("! You aren't at an unfinished bottle.")
    expect_raft_shelved_by("ann")
    expect send("ann", "try").starts_with("! You aren't at an unfinished bottle.")
  })
}

test "a trial doesn't bring the giant back, and needs nothing saved" {
  with_server(() => {
    sign_up(["ann"])
    rig_raft()
    _ = play("ann", ["in", "tie s slack 36", "out"])
    expect await_tug("ann").contains("NOT YET")
    scenarios.set_disk_fault(:full, optional: true)
    expect_ending(send("ann", "try s 0"), ["The giant would shelve this ship."])
    scenarios.set_disk_fault(:ok)
    expect await_tug("ann") == ""
  })
}

const n_hits_b = "SNAG! n hits b at 22 3, marked XX."

test "a short trial tells a snag that comes during a step that it's too short to finish" {
  with_server(() => {
    sign_up(["ann"])
    rig_two_master()
    short = send("ann", "try 4")
    expect short.lines().has(n_hits_b) and not short.contains("You stop at")
    expect short.count("XX") == 2 and short.contains("  3 spans drawn: everything stops.\n")
    expect short.lines().has("  s: slack 0, taut at 0, not up") and not short.contains("billows")
    expect short.count("(:||") == 2  // Each row of the sail is still one cell wide.
    expect_ending(send("ann", "try 3"), ["You stop at 3 spans."])

    full = send("ann", "try")
    expect full.lines().has(n_hits_b) and full.lines().has("  s: slack 0, taut at 0, up by 5")
    expect send("ann", "try 5") == full
  })
}

test "a thread that snags at the very end of a short trial is told as going taut" {
  with_server(() => {
    sign_up(["ann"])
    rig_two_master()
    _ = play("ann", ["in", "tie n via 27 0 slack 4", "out"])
    lines = send("ann", "try 4").lines().map(line => "{line}")
    expect lines[3..5]
      == ["  4 spans drawn: the thread on n goes taut.", "  4 spans drawn: everything stops."]
    expect lines.has("  s: slack 0, taut at 0, not up")
    expect lines.has("  n: slack 4, taut at 4, not up")
    expect lines.has("SNAG! The thread on n pulls it the wrong way. Lead it via another point.")
  })
}

test "the giant only blames his arm if nothing snags within its reach" {
  with_server(() => {
    sign_up(["ann"])
    rig_two_master()
    expect send("ann", "try s 37 n 39")
      .lines()
      .has("SNAG! The giant's arm ends at 40 spans. Use less slack, or lower knots.")
    expect send("ann", "try s 36 n 38").lines().has(n_hits_b)
    _ = play("ann", ["keep", "release"])
    tug = await_tug("ann")
    expect tug.lines().has(n_hits_b) and tug.contains("  39 spans drawn: everything stops.\n")
    expect tug.count("XX") == 2 and tug.contains("  Not raised: s, n\n")
  })
}

// ## Keeping a trial's slacks

const nothing_to_keep = "! There's nothing to keep. Try some slacks first.\n"

// What ann sees of each thread, as in "s: tied slack 2".
fn threads_seen(look: Str = "look") -> List<Text> {
  send("ann", look).lines().filter_map(line => {
    rigging = try line.cut_text("; tied").1
    "{line.trim().cut(':').0}: tied{rigging}"
  })
}

test "a slack that's kept leaves the cutter its eye, and the ship goes up as it did in the trial" {
  with_server(() => {
    sign_up(["ann"])
    rig_cutter()
    tried = play("ann", ["hold", "try spanker 5"])
    kept = "ann keeps a trial's slacks: spanker 5.\nThe giant waits for: ann.\n"
    for _ in 0..2 { expect send("ann", "keep") == kept }

    expect threads_seen() == ["jib: tied slack 0", "spanker: tied via 26 1 slack 5"]
    expect send("ann", "look").contains("Inside: nobody.")
    expect send("ann", "try") == tried
    expect send("ann", "keep") == nothing_to_keep  // That was a trial too, and named no slacks.
  })
}

test "a short trial can be kept from inside, and a refused one doesn't replace it" {
  with_server(() => {
    sign_up(["ann"])
    rig_raft()
    _ = play("ann", ["hold", "in", "tie m at 2 slack 20", "try 3 s 2 m 7"])
    expect send("ann", each("try s 41", "try s 9 k 1")).starts_with("! ")
    expect send("ann", "keep")
      == "ann keeps a trial's slacks: s 2, m 7.\nThe giant waits for: ann.\n"
    expect threads_seen() == ["m: tied at 2 slack 7", "s: tied slack 2"]
    expect send("ann", "look").contains("Inside: ann.")
    expect play("ann", ["try m 1 s 0", "keep"]).starts_with("ann keeps a trial's slacks: m 1, s 0.")
  })
}

test "keeping a slack brings the giant back, and earns a place on the plaque" {
  with_server(() => {
    sign_up(["ann", "bo"])
    rig_raft("tie s slack 36")
    expect await_tug("ann").count("NOT YET") == 1
    expect await_tug("ann") == ""

    _ = play("ann", ["invite bo"])
    expect play("bo", ["visit 1", "try s 35", "keep"])
      .starts_with("bo keeps a trial's slacks: s 35.\nThe giant tugs in ")
    expect listen("ann") == "* bo keeps a trial's slacks: s 35.\n"
    expect_raft_shelved_by("ann, bo")
    expect send("ann", "look").contains("raised at tug 2,")
  })
}

test "a rigger stays on the plaque unless the slack that's kept is a different one" {
  with_server(() => {
    sign_up(["ann", "bo"])
    begin_raft(["bo"])
    build_raft()
    _ = play("ann", ["hold"])
    _ = play("bo", ["in", "tie s", "out"])
    (slack, builders) = each((0, "ann, bo"), (1, "ann"))
    expect play("ann", ["try s {slack}", "keep"])
      .starts_with("ann keeps a trial's slacks: s {slack}.\n")
    _ = play("ann", ["release"])
    expect_raft_shelved_by(builders)
  })
}

test "a keep tells of every thread that it names, but only takes over those that it changes" {
  with_server(() => {
    sign_up(["ann", "bo", "cy", "di"])
    begin_raft(["bo", "cy", "di"])
    build_raft()
    _ = play("ann", ["hold"])
    _ = play("bo", ["in", "tie s", "out"])
    _ = play("cy", ["in", "tie m slack 20", "out"])
    kept = "di keeps a trial's slacks: s 0, m 21.\n"
    expect play("di", ["try s 0 m 21", "keep"]).starts_with(kept)
    expect listen("ann").ends_with("* {kept}")
    _ = play("ann", ["release"])
    expect_raft_shelved_by("ann, bo, di")
  })
}

test "there's nothing to keep before a trial, after a plain one or on a new connection" {
  with_server(() => {
    sign_up(["ann"])
    rig_raft()
    _ = play("ann", ["hold"])
    expect send("ann", "keep") == nothing_to_keep
    _ = play("ann", ["try s 3", "try"])
    expect send("ann", "keep") == nothing_to_keep

    _ = play("ann", ["try s 3"])
    expect send("ann", "keep s") == "! Write it as: keep\n"
    _ = play("ann", ["quit"])
    scenarios.close("ann")
    log_in("ann", "ann")
    expect send("ann", "keep") == nothing_to_keep
    expect threads_seen() == ["s: tied slack 0"]
  })
}

test "a trial can only be kept at its own bottle" {
  with_server(() => {
    sign_up(["ann"])
    for _ in 0..2 {
      rig_raft()
      _ = play("ann", ["hold"])
    }

    _ = play("ann", ["try s 3", "visit 1"])
    expect send("ann", "keep") == nothing_to_keep
    _ = play("ann", ["visit 2", "keep"])
    expect threads_seen("look 1") == ["s: tied slack 0"]
    expect threads_seen("look 2") == ["s: tied slack 3"]
  })
}

test "nothing is kept while a thread is missing, and what's kept outlasts a restart" {
  with_server(() => {
    sign_up(["ann"])
    rig_raft()
    _ = play("ann", ["hold", "in", "tie m", "try s 2 m 7", "untie m"])
    expect send("ann", "keep") == "! There's no thread on m.\n"
    expect threads_seen() == ["s: tied slack 0"]

    _ = play("ann", ["tie m at 3", "keep"])
    restart_with(["ann"])
    expect threads_seen() == ["m: tied at 3 slack 7", "s: tied slack 2"]
  })
}

test "only the crew can keep a trial, though anyone can make one" {
  with_server(() => {
    sign_up(["ann", "bo"])
    rig_raft()
    _ = play("ann", ["hold"])
    _ = play("bo", ["visit 1"])
    expect send("bo", "keep") == nothing_to_keep

    outsider = "! You aren't in this crew. Ask ann to invite you.\n"
    _ = play("bo", ["try s 3"])
    expect send("bo", "keep") == outsider
    _ = play("ann", ["invite bo", "dismiss bo"])
    expect send("bo", "keep").ends_with(outsider)
    expect threads_seen() == ["s: tied slack 0"]

    _ = play("ann", ["in", "untie s"])
    expect send("bo", "keep").ends_with("! There's no thread on s.\n")
    _ = play("ann", ["tie s", "invite bo"])
    _ = play("bo", ["keep"])
    expect threads_seen() == ["s: tied slack 3"]
  })
}

test "keeping the slack that a thread has doesn't bring the giant back, though another's tie does" {
  with_server(() => {
    sign_up(["ann", "bo"])
    rig_raft("tie s slack 36")
    expect await_tug("ann").contains("NOT YET")
    expect play("ann", ["invite bo", "try s 36", "keep"]) == "ann keeps a trial's slacks: s 36.\n"
    expect await_tug("ann") == ""

    expect play("bo", ["visit 1", "try s 36", "keep"]) == "bo keeps a trial's slacks: s 36.\n"
    expect await_tug("ann") == "* bo keeps a trial's slacks: s 36.\n"

    _ = play("bo", ["in", "tie s slack 36"])
    expect await_tug("ann").contains("NOT YET")
  })
}

test "each of a player's connections keeps its own trial, wherever the other has taken them" {
  with_server(() => {
    sign_up(["ann"])
    rig_raft()
    _ = play("ann", ["hold", "try s 3"])
    log_in("again", "ann")
    expect send("again", "keep") == nothing_to_keep
    _ = play("again", ["try s 4", "begin flask Tub"])
    expect send("ann", "keep") == nothing_to_keep

    _ = play("again", ["visit 1"])
    for (connection, slack) in [("ann", 3), ("again", 4)] {
      _ = play(connection, ["keep"])
      expect threads_seen() == ["s: tied slack {slack}"]
    }
  })
}

test "a trial can't be kept once its ship is shelved or abandoned" {
  with_server(() => {
    sign_up(["ann"])
    rig_raft()
    _ = play("ann", ["try s 3"])
    if each(false, true) { expect_raft_shelved_by("ann") } else { _ = play("ann", ["abandon 1"]) }
    expect send("ann", "keep").starts_with("! You aren't at an unfinished bottle.")

    rig_raft()
    expect send("ann", "keep") == nothing_to_keep
  })
}

test "when two keep their trials as a third unties a thread, each is kept whole or not at all" {
  with_server(() => {
    sign_up(["ann", "bo", "cy"])
    rig_raft()
    _ = play("ann", ["hold", "invite bo", "invite cy", "in", "tie m", "try s 1 m 1"])
    _ = play("bo", ["visit 1", "try m 2 s 2"])
    _ = play("cy", ["visit 1", "in"])
    is_untied = each(false, true)
    lines = [("ann", "keep"), ("cy", if is_untied { "untie m" } else { "out" }), ("bo", "keep")]
    replies = simulate(only: [], () => tasks.map(lines, ((who, line)) => send(who, line)))

    kept = [("ann", 0, 1), ("bo", 2, 2)].filter_map(((who, i, slack)) => {
      is_kept = replies[i].lines().any(line => line.starts_with("{who} keeps"))
      expect is_kept or (is_untied and replies[i].contains("! There's no thread on m.\n"))
      if is_kept { slack } else { none }
    })

    parts: List<Text> = if is_untied { ["s"] } else { ["m", "s"] }
    slacks: List<Int> = if kept.is_empty() { [0] } else { kept }
    seen = threads_seen()
    expect slacks.any(slack => seen == parts.map(part => "{part}: tied slack {slack}"))
  })
}
