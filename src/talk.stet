// Handles one connection.
import error
import net
import tasks
import server/account
import server/listener
import server/rate
import server/rules
import ./actions
import ./command
import ./gate
import ./news { Notice }
import ./refusal { Refusal }
import ./state { database }
import ./views

const max_line_size = 512

// The burst is large enough to paste the commands for a whole ship.
const commands = rate.Rate { name: "commands", n: 5, burst: 250 }

pub const options: listener.Options = listener.Options {
  idle_timeout: 5m,
  request_read_timeout: 2m,
  shutdown_timeout: 4s,
  files_per_connection: 0,
  memory_per_connection: 128 << 10,
  limits: tasks.Limits { cpu: :per_slice(10s), memory: (8 << 20) + account.hash_memory_bytes },
}

pub fn handle_connection(edit connection: listener.Connection) {
  player = gate.admit(edit connection) else return
  connection.send("Welcome to the yard, {player}.\n")
  connection.idle_timeout = 1h
  var seen = database.state().news.latest()
  loop {
    for notice in take_news(player, edit seen) { connection.send("* {notice.line}\n") }

    line = next_line(edit connection, seen) else continue
    reply = respond(player, line) catch refusal { "! {refusal.reason}\n" }
    connection.send(reply else return connection.send("Fair winds.\n"))
  }
}

fn take_news(player: Str, edit seen: Int) -> List<Notice> {
  now = database.state()
  now.news.after(replace(edit seen, now.news.latest()), player, now.whereabouts(player))
}

// Returns none if there's news first, or the line needs no more of an answer.
fn next_line(edit connection: listener.Connection, seen: Int) -> Text? {
  watch = database.watch(state => state.news.latest() > seen) catch _ {
    fail listener.EndReason.aborted
  }

  connection.mark_idle()
  input = connection.read_line_or(max_line_size, watch.key, () => watch.is_due()) catch :too_long {
    connection.skip_line()
    connection.send("! That line is too long.\n")
    return none
  }

  line = try input
  if line.trim().is_empty() { none } else { line.utf8_lossy() }
}

// Returns none if the player quits.
fn respond(player: Str, line: Str) -> Text? {
  if not rate.spend(commands, player, 1) { fail Refusal("Steady on. Try that again in a moment.") }
  match command.parse(line) {
    :ask(query) => views.answer(database.state(), player, query)
    :act(action) => act(player, action)
    :quit => none
  }
}

// The reply only comes once the action is on disk.
fn act(player: Str, action: command.Action) -> Text {
  database.change(
    rules.no_caller(),
    (state, _) => actions.run(edit state, player, action),
  ) catch error.Error(failure) {
    Log.line("can't save an action: {failure}")
    if failure.had_no_effect() { fail Refusal("That couldn't be saved. Try again later.") }
    fail Refusal("That may not have been saved. Look before you try again.")
  }
}

pub fn send_goodbye(socket: net.Conn, reason: listener.EndReason) {
  goodbye = match reason {
    :full => "! The yard is full. Try again later.\n"
    :idle => "! You've dozed off, so the giant carries you home.\n"
    :draining => "! The yard is closing. Your work is saved.\n"
    :too_long => "! That line is too long.\n"
    :stopped(_) | :closed | :aborted => return
  }

  _ = Net.write(socket, goodbye)
}
