// Signing up and logging in.
import tasks
import server/scenarios { checkpoint, power_loss, start, write_bytes }
import ./client { connect, listen, log_in, play, restart_with, send, sign_up, with_server }

with scenarios

// Signs up or logs in as ann on a new connection, with a password that needn't be UTF-8.
fn at_gate(connection: Str, verb: Str, password: [u8]) -> Text {
  connect(connection)
  write_bytes(connection, concat(["{verb} ann ", password, "\n"]), 5s).bytes().utf8_lossy()
}

test "a name belongs to whoever has its password, even after a power failure" {
  with_server(() => {
    sign_up(["ann"])
    power_loss()
    start([])

    connect("thief")
    expect send("thief", "signup ANN another-secret") == "! That name is taken.\n"
    expect send("thief", "signup bo short").starts_with("! A password needs")
    reply = write_bytes("thief", "login ann another-secret\n", 5s)
    expect reply.bytes() == "! Wrong name or password.\n" and reply.is_closed()
    log_in("back", "Ann")
  })
}

test "a password opens only its own name, and is never shown, logged or saved" {
  with_server(() => {
    since = checkpoint()
    sign_up(["ann"])
    connect("bo")
    var heard = send("bo", "signup bo rope-and-pulley") + send("bo", "login bo rope-and-pulley")
    connect("thief")
    expect send("thief", "login ann rope-and-pulley") == "! Wrong name or password.\n"

    heard += listen("ann")
    for password in ["tar-and-twine", "rope-and-pulley"] {
      expect not heard.contains(password) and not since.was_logged(password)
      expect scenarios.count_files_containing(password) == 0
    }
  })
}

test "a password is the same after work in the yard, and after a restart" {
  with_server(() => {
    sign_up(["ann"])
    _ = play("ann", ["begin flask Raft", "abandon 1", "quit"])
    if each(false, true) { restart_with([]) }

    log_in("back", "ann")
    connect("thief")
    expect send("thief", "login ann another-secret") == "! Wrong name or password.\n"
  })
}

test "a password in another encoding isn't opened by any other of its length" {
  with_server(() => {
    // These are Russian words, as a client sends them in Windows-1251.
    _ = at_gate("ann", "signup", [0xef, 0xee, 0xe4, 0xe2, 0xee, 0xe4, 0xed, 0xe0, 0xff])
    reply = at_gate("thief", "login", [0xea, 0xee, 0xf0, 0xe0, 0xe1, 0xeb, 0xe8, 0xea, 0xe8])
    expect reply == "! Wrong name or password.\n"
  })
}

test "whatever bytes a password has, it opens its account and no other does" (byte: u8, other: u8) {
  if byte == other { return }
  with_server(() => {
    password = concat(["tar", [byte], "and-twine"])
    is_hired = at_gate("ann", "signup", password).starts_with("Welcome")
    expect is_hired or byte is not '!'..='~'
    expect at_gate("back", "login", password).starts_with("Welcome") == is_hired

    guess = concat(["tar", [other], "and-twine"])
    expect not at_gate("thief", "login", guess).contains("Welcome")
  })
}

test "of two who ask for a name at once, only one gets it" {
  with_server(() => {
    for i in 0..2 { connect("client-{i}") }
    replies = simulate(only: [], () => {
      tasks.map_index(2, i => send("client-{i}", "signup ann tar-and-twine-{i}"))
    })

    expect replies.count(reply => reply.starts_with("Welcome")) == 1
    expect replies.has("! That name is taken.\n")
  })
}
