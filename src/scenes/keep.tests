// Tying a trial's slacks with `keep`.
import tasks
import server/scenarios
import ./client { await_tug, listen, log_in, play, restart_with, send, sign_up, with_server }
import ./ships { build_held_raft, expect_raft_shelved_by, rig_cutter, rig_raft }

with scenarios

const nothing_to_keep = "! There's nothing to keep. Try some slacks first.\n"

// What a player sees of each thread, as in "s: tied slack 2".
fn threads_seen_by(player: Str, look: Str = "look") -> List<Text> {
  send(player, look).lines().filter_map(line => {
    rigging = try line.cut_text("; tied").1
    "{line.trim().cut(':').0}: tied{rigging}"
  })
}

// ## What is kept

test "a slack that's kept leaves the cutter its eye, and the ship goes up as it did in the trial" {
  with_server(() => {
    sign_up(["ann"])
    rig_cutter()
    tried = play("ann", ["hold", "try spanker 5"])
    kept = "ann keeps a trial's slacks: spanker 5.\nThe giant waits for: ann.\n"
    for _ in 0..2 { expect send("ann", "keep") == kept }

    expect threads_seen_by("ann") == ["jib: tied slack 0", "spanker: tied via 26 1 slack 5"]
    expect send("ann", "look").contains("Inside: nobody.")
    expect send("ann", "try") == tried
    expect send("ann", "keep") == nothing_to_keep  // That was a trial too, and named no slacks.
  })
}

test "a short trial can be kept from inside, and a refused one doesn't replace it" {
  with_server(() => {
    sign_up(["ann"])
    rig_raft()
    _ = play("ann", ["hold", "in", "tie m at 2 slack 20", "try 3 s 2 m 7"])
    expect send("ann", each("try s 41", "try s 9 k 1")).starts_with("! ")
    expect send("ann", "keep")
      == "ann keeps a trial's slacks: s 2, m 7.\nThe giant waits for: ann.\n"
    expect threads_seen_by("ann") == ["m: tied at 2 slack 7", "s: tied slack 2"]
    expect send("ann", "look").contains("Inside: ann.")
    expect play("ann", ["try m 1 s 0", "keep"]).starts_with("ann keeps a trial's slacks: m 1, s 0.")
  })
}

test "nothing is kept while a thread is missing, and what's kept outlasts a restart" {
  with_server(() => {
    sign_up(["ann"])
    rig_raft()
    _ = play("ann", ["hold", "in", "tie m", "try s 2 m 7", "untie m"])
    expect send("ann", "keep") == "! There's no thread on m.\n"
    expect threads_seen_by("ann") == ["s: tied slack 0"]

    _ = play("ann", ["tie m at 3", "keep"])
    restart_with(["ann"])
    expect threads_seen_by("ann") == ["m: tied at 3 slack 7", "s: tied slack 2"]
  })
}

test "when two keep their trials as a third unties a thread, each is kept whole or not at all" {
  with_server(() => {
    sign_up(["ann", "bo", "cy"])
    rig_raft()
    _ = play("ann", ["hold", "invite bo", "invite cy", "in", "tie m", "try s 1 m 1"])
    _ = play("bo", ["visit 1", "try m 2 s 2"])
    _ = play("cy", ["visit 1", "in"])
    is_untied = each(false, true)
    lines = [("ann", "keep"), ("cy", if is_untied { "untie m" } else { "out" }), ("bo", "keep")]
    replies = simulate(only: [], () => tasks.map(lines, ((who, line)) => send(who, line)))

    kept = [("ann", 0, 1), ("bo", 2, 2)].filter_map(((who, i, slack)) => {
      is_kept = replies[i].lines().any(line => line.starts_with("{who} keeps"))
      expect is_kept or (is_untied and replies[i].contains("! There's no thread on m.\n"))
      if is_kept { slack } else { none }
    })

    parts: List<Text> = if is_untied { ["s"] } else { ["m", "s"] }
    slacks: List<Int> = if kept.is_empty() { [0] } else { kept }
    seen = threads_seen_by("ann")
    expect slacks.any(slack => seen == parts.map(part => "{part}: tied slack {slack}"))
  })
}

// ## Credit, and the giant's return

test "keeping a slack brings the giant back, and earns a place on the plaque" {
  with_server(() => {
    sign_up(["ann", "bo"])
    rig_raft("tie s slack 36")
    expect await_tug("ann").count("NOT YET") == 1
    expect await_tug("ann") == ""

    _ = play("ann", ["invite bo"])
    expect play("bo", ["visit 1", "try s 35", "keep"])
      .starts_with("bo keeps a trial's slacks: s 35.\nThe giant tugs in ")
    expect listen("ann") == "* bo keeps a trial's slacks: s 35.\n"
    expect_raft_shelved_by("ann, bo")
    expect send("ann", "look").contains("raised at tug 2,")
  })
}

test "a rigger stays on the plaque unless the slack that's kept is a different one" {
  with_server(() => {
    sign_up(["ann", "bo"])
    build_held_raft(["bo"])
    _ = play("bo", ["in", "tie s", "out"])
    (slack, builders) = each((0, "ann, bo"), (1, "ann"))
    expect play("ann", ["try s {slack}", "keep"])
      .starts_with("ann keeps a trial's slacks: s {slack}.\n")
    _ = play("ann", ["release"])
    expect_raft_shelved_by(builders)
  })
}

test "a keep tells of every thread that it names, but only takes over those that it changes" {
  with_server(() => {
    sign_up(["ann", "bo", "cy", "di"])
    build_held_raft(["bo", "cy", "di"])
    _ = play("bo", ["in", "tie s", "out"])
    _ = play("cy", ["in", "tie m slack 20", "out"])
    kept = "di keeps a trial's slacks: s 0, m 21.\n"
    expect play("di", ["try s 0 m 21", "keep"]).starts_with(kept)
    expect listen("ann").ends_with("* {kept}")
    _ = play("ann", ["release"])
    expect_raft_shelved_by("ann, bo, di")
  })
}

test "keeping the slack that a thread has doesn't bring the giant back, though another's tie does" {
  with_server(() => {
    sign_up(["ann", "bo"])
    rig_raft("tie s slack 36")
    expect await_tug("ann").contains("NOT YET")
    expect play("ann", ["invite bo", "try s 36", "keep"]) == "ann keeps a trial's slacks: s 36.\n"
    expect await_tug("ann") == ""

    expect play("bo", ["visit 1", "try s 36", "keep"]) == "bo keeps a trial's slacks: s 36.\n"
    expect await_tug("ann") == "* bo keeps a trial's slacks: s 36.\n"

    _ = play("bo", ["in", "tie s slack 36"])
    expect await_tug("ann").contains("NOT YET")
  })
}

// ## Who can keep which trial

test "there's nothing to keep before a trial, after a plain one or on a new connection" {
  with_server(() => {
    sign_up(["ann"])
    rig_raft()
    _ = play("ann", ["hold"])
    expect send("ann", "keep") == nothing_to_keep
    _ = play("ann", ["try s 3", "try"])
    expect send("ann", "keep") == nothing_to_keep

    _ = play("ann", ["try s 3"])
    expect send("ann", "keep s") == "! Write it as: keep\n"
    _ = play("ann", ["quit"])
    scenarios.close("ann")
    log_in("ann", "ann")
    expect send("ann", "keep") == nothing_to_keep
    expect threads_seen_by("ann") == ["s: tied slack 0"]
  })
}

test "a trial can only be kept at its own bottle" {
  with_server(() => {
    sign_up(["ann"])
    for _ in 0..2 {
      rig_raft()
      _ = play("ann", ["hold"])
    }

    _ = play("ann", ["try s 3", "visit 1"])
    expect send("ann", "keep") == nothing_to_keep
    _ = play("ann", ["visit 2", "keep"])
    expect threads_seen_by("ann", "look 1") == ["s: tied slack 0"]
    expect threads_seen_by("ann", "look 2") == ["s: tied slack 3"]
  })
}

test "only the crew can keep a trial, though anyone can make one" {
  with_server(() => {
    sign_up(["ann", "bo"])
    rig_raft()
    _ = play("ann", ["hold"])
    _ = play("bo", ["visit 1"])
    expect send("bo", "keep") == nothing_to_keep

    outsider = "! You aren't in this crew. Ask ann to invite you.\n"
    _ = play("bo", ["try s 3"])
    expect send("bo", "keep") == outsider
    _ = play("ann", ["invite bo", "dismiss bo"])
    expect send("bo", "keep").ends_with(outsider)
    expect threads_seen_by("ann") == ["s: tied slack 0"]

    _ = play("ann", ["in", "untie s"])
    expect send("bo", "keep").ends_with("! There's no thread on s.\n")
    _ = play("ann", ["tie s", "invite bo"])
    _ = play("bo", ["keep"])
    expect threads_seen_by("ann") == ["s: tied slack 3"]
  })
}

test "each of a player's connections keeps its own trial, wherever the other has taken them" {
  with_server(() => {
    sign_up(["ann"])
    rig_raft()
    _ = play("ann", ["hold", "try s 3"])
    log_in("again", "ann")
    expect send("again", "keep") == nothing_to_keep
    _ = play("again", ["try s 4", "begin flask Tub"])
    expect send("ann", "keep") == nothing_to_keep

    _ = play("again", ["visit 1"])
    for (connection, slack) in [("ann", 3), ("again", 4)] {
      _ = play(connection, ["keep"])
      expect threads_seen_by("ann") == ["s: tied slack {slack}"]
    }
  })
}

test "a trial can't be kept once its ship is shelved or abandoned" {
  with_server(() => {
    sign_up(["ann"])
    rig_raft()
    _ = play("ann", ["try s 3"])
    if each(false, true) { expect_raft_shelved_by("ann") } else { _ = play("ann", ["abandon 1"]) }
    expect send("ann", "keep").starts_with("! You aren't at an unfinished bottle.")

    rig_raft()
    expect send("ann", "keep") == nothing_to_keep
  })
}
