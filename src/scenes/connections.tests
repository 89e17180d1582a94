// What ends a connection and what doesn't.
import server/fakes
import server/scenarios { checkpoint, send_sigterm, wait, write_bytes }
import ./client { await_tug, connect, listen, play, send, sign_up, with_server }
import ./ships { expect_raft_shelved_by, rig_raft }

with scenarios

test "a stranger's line at the gate closes the connection, and the next isn't run" {
  with_server(() => {
    connect("stranger")
    expect write_bytes("stranger", "EHLO a\nsignup ann tar-and-twine\n", 1s).is_closed()
    sign_up(["ann"])
  })
}

test "the gate repeats its instructions as often as needed, but closes on a long line" {
  with_server(() => {
    connect("ann")
    for line in ["", "help", "login ann"] {
      reply = write_bytes("ann", "{line}\n", 1s)
      expect not reply.is_closed()
        and reply.bytes().utf8_lossy().lines() == [
          "New here?  signup NAME PASSWORD",
          "Old hand?  login NAME PASSWORD",
          "This line isn't encrypted, so don't use a password that you use elsewhere.",
        ]
    }

    last = write_bytes("ann", "{"x".repeat(257)}\n", 1s)
    expect last.bytes() == "! That line is too long.\n" and last.is_closed()
  })
}

test "a slip of the fingers doesn't end a session" {
  with_server(() => {
    sign_up(["ann"])
    for line in ["dance", "look", "in", "visit 7", "x".repeat(600)] {
      expect send("ann", line).starts_with("! ")
    }

    reply = write_bytes("ann", "\r\nquit\r\n", 1s)
    expect reply.bytes() == "Fair winds.\n" and reply.is_closed()
  })
}

test "a shutdown doesn't wait for an idle player" {
  with_server(() => {
    sign_up(["ann"])
    since = checkpoint()
    send_sigterm()
    expect since.exit_codes() == [0]
    expect checkpoint().at - since.at < 1000
  })
}

// ## Silence

const dozed = "! You've dozed off, so the giant carries you home.\n"

test "silence ends a connection after five minutes at the gate, and an hour in the yard" {
  with_server(() => {
    sign_up(["ann"])
    connect("stranger")
    for (connection, delay) in [("stranger", 4m), ("ann", 53m)] {
      wait(delay)  // That's a minute short of its limit.
      expect listen(connection) == ""
      wait(2m)
      expect listen(connection) == dozed
    }
  })
}

test "a player may take an hour over a line, and hears the news meanwhile" {
  with_server(() => {
    sign_up(["ann", "bo"])
    expect write_bytes("ann", "she", 1s).bytes().is_empty()
    wait(3m)
    _ = play("bo", ["say hello"])
    expect listen("ann") == "* bo says: hello\n"

    wait(56m)
    if each(true, false) {
      expect send("ann", "lf") == "The giant's shelf holds 0 ships.\n"
    } else {
      expect listen("ann") == ""
      wait(61s)
      expect listen("ann") == dozed
    }
  })
}

test "wherever in a line a pause comes, it may last just as long as one between lines" {
  set_time_limit(120s)
  (limit, line, reply) = each(
    (5m, "signup ann tar-and-twine\r\n", "Welcome to the yard, ann."),
    (1h, "shelf\r\n", "The giant's shelf holds 0 ships."),
    (1h, "{"x".repeat(600)}\r\n", "! That line is too long."),
  )
  typed = each(0, 1, line.size - 2, line.size - 1)
  with_server(() => {
    if limit == 5m { connect("ann") } else { sign_up(["ann"]) }

    // A pause before the line isn't counted against it.
    if typed > 0 { wait(each(0s, limit - 10s)) }
    expect write_bytes("ann", line[..typed], 1s).bytes().is_empty()
    wait(limit - 10s)
    expect listen("ann") == ""

    if each(true, false) {
      expect write_bytes("ann", line[typed..], 5s).bytes().starts_with(reply)
    } else {
      wait(20s)
      expect listen("ann") == dozed
    }
  })
}

test "a line at the gate may have many pauses, so long as none is five minutes" {
  with_server(() => {
    connect("ann")
    for key in "signup ann tar".chars {
      expect write_bytes("ann", "{key}", 1s).bytes().is_empty()
      wait(4m)
    }

    expect send("ann", "-and-twine").starts_with("Welcome to the yard, ann.")
  })
}

test "each line has an hour of its own, even after a blank one or a raising" {
  with_server(() => {
    sign_up(["ann"])
    rig_raft()
    _ = write_bytes("ann", each(" ", "yard"), 1s)
    expect await_tug("ann").contains("The giant shelves")
    wait(50m)
    _ = write_bytes("ann", "\nshe", 1s)
    wait(59m)
    expect send("ann", "lf").starts_with("The giant's shelf holds 1 ship.")
  })
}

// ## Clients that close their sending side

const anns_login = "login ann tar-and-twine\n"

// Sends all of this, closes the sending side, and returns what's heard until the server closes too.
fn pipe_in(typed: Str) -> Text {
  (heard, _) = fakes.send_request(8090, typed, half_close: true, read_delay_ms: 0)
  heard
}

// These get the same reply each time. Between them they wait for a pause, the disk and another
// core.
table Errand | line: Str {
  replay     | "replay 1"
  look       | "look 1"
  talk       | "say Ahoy"
  trial      | "try s 3"
  visit      | "visit 2"
  slip       | "dance"
  blank      | ""
  quit       | "quit"
}

test "a replay that's piped in is sent whole" {
  with_server(() => {
    sign_up(["ann"])
    rig_raft()
    expect_raft_shelved_by("ann")
    heard = pipe_in("{anns_login}replay 1\n")
    expect heard.count("~/\n") == 3  // That ends each picture's putty.
    expect heard.ends_with("\n\"LOVELY,\" breathes the giant, and pushes the cork home.\n")
  })
}

test "whatever lines are piped in, they're answered as if the client had stayed" {
  set_time_limit(120s)
  typed = "{anns_login}{each(Errand.all).line}\n{each(Errand.all).line}\n{each("", "she")}"
  with_server(() => {
    sign_up(["ann"])
    rig_raft()
    expect_raft_shelved_by("ann")
    rig_raft()
    _ = play("ann", ["hold"])

    at_once = write_bytes("stayer", typed, 5s)
    later = if at_once.is_closed() { "" } else { await_tug("stayer") }
    expect pipe_in(typed) == at_once.bytes().utf8_lossy() + later
  })
}
