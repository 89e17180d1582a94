// These tests run the real main on a simulated network, disk and clock.
import tasks
import server/scenarios { checkpoint, power_loss, send_sigterm, start, write_bytes }

with scenarios

fn with_server(scenario: fn()) {
  scenarios.run(main, settings: ["--listen", "127.0.0.1:8090"], scenario)
}

// Sends a line on the named connection, which stays open, and returns the reply.
fn send(connection: Str, line: Str) -> Text {
  write_bytes(connection, "{line}\n", 5s).bytes().utf8_lossy()
}

fn connect(connection: Str) {
  expect write_bytes(connection, "", 1s).bytes().starts_with("THE GIANT'S BOTTLED FLEET\n")
}

// Signs up on a connection that's named after the player.
fn sign_up(player: Str) {
  connect(player)
  expect send(player, "signup {player} tar-and-twine").starts_with("Welcome to the yard, {player}.")
}

fn log_in(connection: Str, player: Str) {
  connect(connection)
  expect send(connection, "login {player} tar-and-twine").starts_with("Welcome to the yard")
}

test "a name belongs to whoever has its password, even after a power failure" {
  with_server(() => {
    sign_up("ann")
    power_loss()
    start([])

    connect("thief")
    expect send("thief", "signup ANN another-secret") == "! That name is taken.\n"
    expect send("thief", "signup bo short").starts_with("! A password needs")
    reply = write_bytes("thief", "login ann another-secret\n", 5s)
    expect reply.bytes() == "! Wrong name or password.\n" and reply.is_closed()
    log_in("back", "Ann")
  })
}

test "of two who ask for a name at once, only one gets it" {
  with_server(() => {
    for i in 0..2 { connect("client-{i}") }
    replies = simulate(only: [], () => {
      tasks.map_index(2, i => send("client-{i}", "signup ann tar-and-twine-{i}"))
    })

    expect replies.count(reply => reply.starts_with("Welcome")) == 1
    expect replies.has("! That name is taken.\n")
  })
}

test "a stranger's line at the gate closes the connection, and the next isn't run" {
  with_server(() => {
    connect("stranger")
    expect write_bytes("stranger", "EHLO a\nsignup ann tar-and-twine\n", 1s).is_closed()
    sign_up("ann")
  })
}

test "a shutdown doesn't wait for an idle player" {
  with_server(() => {
    sign_up("ann")
    since = checkpoint()
    send_sigterm()
    expect since.exit_codes() == [0]
    expect checkpoint().at - since.at < 1000
  })
}
