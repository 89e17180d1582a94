// How often a player or an address may do things.
import random
import tasks
import server/scenarios { wait }
import ./client { await_tug, connect, log_in, play, send, sign_up, with_server }
import ./ships { build_raft }

with scenarios

test "a player may send a burst of 250 commands, and then five a second" {
  with_server(() => {
    sign_up(["ann"])
    expect send("ann", "yard\n".repeat(260)).count("The yard has") == 250
    wait(2s)
    expect send("ann", "yard\n".repeat(20)).count("The yard has") == 10
  })
}

test "an address may try 100 sign-ups an hour" {
  with_server(() => {
    connect("crowd")
    replies = send("crowd", "signup ann short\n".repeat(101).trim())
    expect replies.count("! A password needs") == 100
    expect replies.ends_with("! The giant has hired enough people from your address for now.\n")
  })
}

// ## An address's allowance of bottles
// Every simulated client has the same address, so test/run.py tries a second one.

const no_more_bottles = "! The giant has handed out enough bottles to your address for now.\n"

// The commands are sent together, so that no time passes between them.
fn begin_and_abandon(player: Str, first: Int, last: Int) {
  var lines = ""
  for number in first..=last { lines.add("begin flask Tub\nabandon {number}\n") }
  end = "rinses out bottle {last}.\n"
  reply = scenarios.write_bytes_until(player, lines, 5s, so_far => so_far.bytes().ends_with(end))
  expect reply.bytes().ends_with(end)
}

test "an address's accounts and connections share 100 bottles, and then one every 36 seconds" {
  with_server(() => {
    sign_up(["ann", "bo"])
    begin_and_abandon("ann", 1, 50)
    begin_and_abandon("bo", 51, 100)
    sign_up(["cy"])
    log_in("again", "cy")
    for connection in ["cy", "again"] {
      expect send(connection, "begin flask Late") == no_more_bottles
    }

    wait(34s)
    expect send("cy", "begin flask Late") == no_more_bottles
    wait(2s)
    expect send("cy", "begin flask Late").starts_with("Bottle 101: \"Late\"")
    expect send("cy", "begin flask Later") == no_more_bottles
  })
}

test "a malformed begin is free, and an address with no bottles left can still finish a ship" {
  with_server(() => {
    sign_up(["ann"])
    for _ in 0..5 {
      expect send("ann", "begin teacup X")
        == "! The giant's bottles are: flask, magnum, demijohn.\n"
    }

    begin_and_abandon("ann", 1, 99)
    expect send("ann", "begin flask Raft").starts_with("Bottle 100:")
    expect send("ann", "begin flask X") == no_more_bottles

    build_raft()
    _ = play("ann", ["in", "tie s", "out"])
    expect await_tug("ann").ends_with("* The giant shelves \"Raft\", by ann. Type: look 100\n")
  })
}

test "whoever asks, and whenever, an address gets just its allowance" (seed: u32) {
  set_time_limit(120s)
  with_server(() => {
    players = ["ann", "bo", "cy", "di"]
    sign_up(players)

    var rng = random.new(seed), allowance = 100
    for turn in 0..12 {
      refills = if rng.below(12) == 0 { 101 } else { rng.below(3) }
      wait(36s * refills, jumps: 1)
      allowance = min(allowance + refills, 100)

      // Most of these are past their owner's three bottles, and count all the same.
      tries = 1 + rng.below(70)
      log_in("line-{turn}", players[turn % 4])
      heard = send("line-{turn}", "begin flask Tub\n".repeat(tries))
      granted = min(tries, allowance)
      expect heard.count("Bottle ") + heard.count("! You have 3 bottles already.") == granted
      expect heard.count(no_more_bottles) == tries - granted
      allowance -= granted
    }
  })
}

test "of three who ask for an address's last bottle at once, only one gets it" {
  with_server(() => {
    sign_up(["ann", "bo", "cy", "di"])
    _ = send("di", "begin flask Tub\n".repeat(99))
    replies = simulate(only: [], () => {
      tasks.map(["ann", "bo", "cy"], player => send(player, "begin flask Last"))
    })

    expect replies.count(reply => reply.contains("Bottle 4: \"Last\"")) == 1
    expect replies.count(reply => reply.contains(no_more_bottles)) == 2
  })
}
