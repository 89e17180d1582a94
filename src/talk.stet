// Handles one connection.
import net
import tasks
import server/account
import server/listener
import ./gate

pub const options: listener.Options = listener.Options {
  idle_timeout: 5m,
  request_read_timeout: 2m,
  shutdown_timeout: 4s,
  files_per_connection: 0,
  memory_per_connection: 128 << 10,
  limits: tasks.Limits { cpu: :per_slice(10s), memory: (8 << 20) + account.hash_memory_bytes },
}

pub fn handle_connection(edit connection: listener.Connection) {
  player = gate.admit(edit connection) else return
  connection.send("Welcome to the yard, {player}.\n")
}

pub fn send_goodbye(socket: net.Conn, reason: listener.EndReason) {
  goodbye = match reason {
    :full => "! The yard is full. Try again later.\n"
    :idle => "! You've dozed off, so the giant carries you home.\n"
    :draining => "! The yard is closing. Your work is saved.\n"
    :too_long => "! That line is too long.\n"
    :stopped(_) | :closed | :aborted => return
  }

  _ = Net.write(socket, goodbye)
}
