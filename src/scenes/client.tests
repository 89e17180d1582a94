// The tests in this folder run the real main on a simulated network, disk and clock. These helpers
// play its clients. A connection goes by a name, which is usually its player's.
import server/scenarios { power_loss, start, wait, write_bytes }
import ../giant
import ../main

pub fn with_server(scenario: fn()) {
  scenarios.run(main.main, settings: ["--listen", "127.0.0.1:8090"], scenario)
}

// Sends a line on the named connection, which stays open, and returns the reply.
pub fn send(connection: Str, line: Str) -> Text {
  write_bytes(connection, "{line}\n", 5s).bytes().utf8_lossy()
}

// Sends each line, and expects that none is refused. Returns the last reply.
pub fn play(connection: Str, lines: [Str]) -> Text {
  var reply = ""
  for line in lines {
    reply = send(connection, line)
    expect not reply.is_empty() and not reply.lines().any(said => said.starts_with("!"))
  }

  reply
}

// Returns what has been sent to a connection since it last read.
pub fn listen(connection: Str) -> Text { write_bytes(connection, "", 1s).bytes().utf8_lossy() }

// Returns all that a player is sent while the giant makes his next round.
pub fn await_tug(connection: Str) -> Text {
  wait(giant.interval + 10s)
  listen(connection)
}

pub fn expect_ending(reply: Str, last_lines: [Str]) {
  expect reply.lines().last_items(last_lines.size) == last_lines
}

pub fn connect(connection: Str) {
  expect listen(connection).starts_with("THE GIANT'S BOTTLED FLEET\n")
}

// Signs each player up, on a connection that's named after them.
pub fn sign_up(players: [Str]) {
  for player in players {
    connect(player)
    expect send(player, "signup {player} tar-and-twine")
      .starts_with("Welcome to the yard, {player}.")
  }
}

pub fn log_in(connection: Str, player: Str) {
  connect(connection)
  expect send(connection, "login {player} tar-and-twine").starts_with("Welcome to the yard")
}

// Cuts the power, starts the server again and logs these players back in.
pub fn restart_with(players: [Str]) {
  power_loss()
  start([])
  for player in players {
    scenarios.close(player)
    log_in(player, player)
  }
}
