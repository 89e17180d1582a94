// One connection, from the gate to its goodbye: its lines, its replies and the news that it hears.
import cores
import error
import net
import tasks
import server/account
import server/listener
import server/rate
import server/rules
import server/saved_state
import ./actions
import ./command
import ./gate
import ./help
import ./news { Notice }
import ./refusal { Refusal }
import ./state { database, State }
import ./trial { Plan, Tried }
import ./views

const max_command_size = 512
const frame_pause = 1s
const never_woken = tasks.Notify.new()

// The burst is large enough to paste the commands for a whole ship.
const commands = rate.Rate { name: "commands", n: 5, burst: 250 }

// Shelved ships stay in memory, so this keeps one address from filling it by using many accounts.
const bottles = rate.Rate { name: "bottles", n: 100, per: 1h, burst: 100 }

pub const options: listener.Options = listener.Options {
  idle_timeout: 5m,
  request_read_timeout: 1h,  // for a whole line. A pause within one is limited by `idle_timeout`.
  shutdown_timeout: 4s,
  files_per_connection: 0,
  memory_per_connection: 128 << 10,
  limits: tasks.Limits { cpu: :per_slice(10s), memory: (8 << 20) + account.hash_memory_bytes },
}

pub fn handle_connection(edit connection: listener.Connection) {
  // Every command is carried out in the name that the gate admitted.
  claim before actions.run(_, name, _, _) {
    any gate.admit returned admitted { admitted == name }
  }

  address = "{connection.source()}"
  player = gate.admit(edit connection) else return
  connection.send("Welcome to the yard, {player}.\n{help.first_steps}")
  connection.idle_timeout = 1h
  var seen = database.state().news.latest(), last_trial: Tried? = none
  loop {
    for notice in take_news(player, edit seen) {
      send_paced(edit connection, telling(player, notice))
    }

    line = next_line(edit connection, seen) else continue
    reply = respond(player, address, line, edit last_trial) catch refusal {
      ["! {refusal.reason}\n"]
    }

    pieces = reply else return connection.send("Fair winds.\n")
    send_paced(edit connection, pieces)
  }
}

// The pauses let a raising play out. A player who types something skips them, and so does a client
// that has closed its sending side, since it may still be reading.
fn send_paced(edit connection: listener.Connection, pieces: [Text]) {
  for i, piece in pieces {
    if i > 0 {
      connection.mark_idle()
      _ = connection.wait_for_input_or(never_woken, frame_pause, () => false) catch :closed {}
    }

    connection.send(piece)
  }
}

// Workers in the bottle are busy, so they only hear how a raising ended.
fn telling(player: Str, notice: Notice) -> List<Text> {
  headline = notice.lines.map(line => "{news.mark}{line}\n").join("")
  film = notice.film else return [headline]
  if database.state().is_inside(player) {
    return ["{headline}{film.verdict}You had to duck. To see it, type: replay\n"]
  }

  [headline] + film.frames + [film.verdict]
}

fn take_news(player: Str, edit seen: Int) -> List<Notice> {
  now = database.state()
  now.news.after(replace(edit seen, now.news.latest()), player, now.whereabouts(player))
}

// Returns none if there's news first, or the line needs no more of an answer.
fn next_line(edit connection: listener.Connection, seen: Int) -> Text? {
  watch = database.watch(state => state.news.latest() > seen) catch _ {
    fail listener.EndReason.aborted
  }

  connection.mark_idle()
  input = connection.read_line_or(
    max_command_size,
    watch.key,
    () => watch.is_due(),
  ) catch :too_long {
    connection.skip_line()
    connection.send("! That line is too long.\n")
    return none
  }

  line = try input
  if line.trim().is_empty() { none } else { line.utf8_lossy() }
}

// Returns none if the player quits.
fn respond(player: Str, address: Str, line: Str, edit last_trial: Tried?) -> List<Text>? {
  if not rate.spend(commands, player, 1) { fail Refusal("Steady on. Try that again in a moment.") }
  match command.parse(line) {
    :ask(query) => views.answer(database.state(), player, query, Clock.now())
    :act(action) => {
      if action is :begin(_, _) and not rate.spend(bottles, address, 1) {
        fail Refusal("The giant has handed out enough bottles to your address for now.")
      }

      [act(player, action)]
    }
    :try_out(plan) => [try_out(player, plan, edit last_trial)]
    :keep => [act(player, :keep(last_trial))]
    :quit => none
  }
}

// A large ship's raising is slow, so another thread works it out while this one serves others.
fn try_out(player: Str, plan: Plan, edit last_trial: Tried?) -> Text {
  // A trial changes nothing in the yard.
  claim never uses saved_state.Database.change

  (bottle, site) = database.state().site_at_hand(player)
  reply = cores.compute(() => trial.report(site.berth, player, plan))
    else fail Refusal("That trial was cut short. Try again later.")
  last_trial = Tried { bottle, slacks: plan.slacks }
  reply
}

// The reply only comes once the action is on disk.
fn act(player: Str, action: command.Action) -> Text {
  claim if succeeds {
    last saved_state.Database<State>.change<Text> returned saved and saved == result
  }

  database.change(
    rules.no_caller(),
    (state, tx) => actions.run(edit state, player, action, tx.now),
  ) catch error.Error(failure) {
    Log.line("can't save an action: {failure}")
    if failure.had_no_effect() { fail Refusal("That couldn't be saved. Try again later.") }
    fail Refusal("That may not have been saved. Look before you try again.")
  }
}

pub fn send_goodbye(socket: net.Conn, reason: listener.EndReason) {
  goodbye = match reason {
    :full => "! The yard is full. Try again later.\n"
    :idle => "! You've dozed off, so the giant carries you home.\n"
    :draining => "! The yard is closing. Your work is saved.\n"
    :too_long => "! That line is too long.\n"
    :stopped(_) | :closed | :aborted => return
  }

  _ = Net.write(socket, goodbye)
}
