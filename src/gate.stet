// The yard's gate, where a client signs up or logs in before it can do anything else.
import error
import server/account
import server/credentials
import server/listener
import server/rate
import server/rules
import ./refusal { Refusal }
import ./state { database, Player }
import ./words

const max_sign_in_size = 256
const sign_ups = rate.Rate { name: "sign-ups", n: 100, per: 1h }  // from one address

const instructions = """
  New here?  signup NAME PASSWORD
  Old hand?  login NAME PASSWORD
  This line isn't encrypted, so don't use a password that you use elsewhere.

  """

// Returns the player's name, or none if the connection should be closed.
pub fn admit(edit connection: listener.Connection) -> Text? {
  connection.send("THE GIANT'S BOTTLED FLEET\nShipwrights wanted. Must be small.\n\n{instructions}")
  loop {
    connection.mark_idle()
    line = connection.read_line(max_sign_in_size).utf8_lossy()
    match line.words().list() {
      ["signup", name, password] => {
        return sign_up(connection, name, password) catch refusal {
          connection.send("! {refusal.reason}\n")
          continue
        }
      }
      ["login", name, password] => {
        return log_in(connection, name, password) catch refusal {
          connection.send("! {refusal.reason}\n")
          return none
        }
      }
      [] | ["help" | "signup" | "login", ..] => connection.send(instructions)
      else => {
        // The client may be speaking another protocol, so its later lines mustn't run as commands.
        connection.send("! The gate only knows signup and login. Goodbye.\n")
        return none
      }
    }
  }
}

fn sign_up(connection: listener.Connection, word: Str, password: Str) -> Text {
  name = words.name(word)

  // Every byte that isn't UTF-8 is read as this character, so any such byte would match it.
  if password.contains("\u{fffd}") {
    fail Refusal("That password isn't in UTF-8. Use plain letters, digits and punctuation.")
  }

  if not rate.spend(sign_ups, "{connection.source()}", 1) {
    fail Refusal("The giant has hired enough people from your address for now.")
  }

  add_player(name, password) catch error.Error(failure) {
    if failure.status == 400 {
      fail Refusal("A password needs 8 characters or more, and can't be a common one.")
    }

    Log.line("can't sign up a player: {failure}")
    fail Refusal("The clerk may not have got that down. Try again later.")
  }

  name
}

fn add_player(name: Str, password: Str) {
  password_hash = account.check_and_hash(password, account.PasswordRules {})
  database.change(rules.no_caller(), (state, _) => {
    // Signing up touches no ship, and takes over nobody's name.
    claim identical(state.sites, old state.sites)
    claim if (old state).players.row(name) is not none { fails }

    if state.players.has(name) { fail Refusal("That name is taken.") }
    state.players.insert(name, Player { password_hash })
  })
}

fn log_in(connection: listener.Connection, word: Str, password: Str) -> Text {
  claim if succeeds { last account.authenticate_conn returned :known(_) }

  name = word.lower_ascii()
  attempt = credentials.wrap_password(name, password)
  match account.authenticate_conn(connection.socket, attempt, find_account) {
    :known(_) => name
    :down | :failed(_) => fail Refusal("The clerk can't check that now. Try again shortly.")
    :unknown | :bad | :expired | :bad_with_reason(_) => fail Refusal("Wrong name or password.")
  }
}

// Returns a player's id, password hash and role. All players have the same role.
fn find_account(name: Str) -> (Text, Text, Int)? {
  player = try database.state().players.get(name)
  (name, player.password_hash, 0)
}
