// fleet --listen HOST:PORT [--data DIR]
//
// The Giant's Bottled Fleet, a game for plain line-by-line clients. README.md says how to play.
import cli
import net
import system
import tasks
import server/account
import server/jobs
import server/listener
import server/saved_state
import ./gate
import ./giant
import ./pose
import ./session
import ./state { database }
import ./theorems
import ./tug

// A mast or a sail only moves when a thread pulls it.
claim never uses pose.Pose.advanced except [tug.Tug.pull]

// The yard is only changed by a player's command, a sign-up or the giant's tug.
claim never uses saved_state.Database.change except [
  session.act,
  gate.add_player,
  do_the_giants_rounds,
]

data Options is cli.Cli {
  listen: net.Address,  // where players connect
  data: cli.File?,      // the folder that holds the yard (data by default)
}

fn do_the_giants_rounds() {
  jobs.when_due(
    database,
    state => state.sites.times(it => it.tug),
    (state, tx, number) => giant.tug_bottle(edit state, number, tx.now),
  )
}

fn serve(options: Options) {
  has_listened = listener.serve(
    options.listen.host,
    options.listen.port,
    session.options,
    port => Console.line("listening on {options.listen.line_with_port(port)}"),
    connection => session.handle_connection(edit connection),
    session.send_goodbye,
    background: do_the_giants_rounds,
  )
  if not has_listened { tasks.quit(1) }
}

fn main() {
  system.private_file_modes()  // so that this machine's other users can't read what it saves
  options = cli.read<Options>("fleet")
  data: Path = options.data?.path() else "data"
  with saved_state.Store = database.open_in(data), account.LoginCache = account.MemoryLoginCache() {
    database.upkeep().run(() => serve(options))
  }
}
