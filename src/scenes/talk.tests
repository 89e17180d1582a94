// What players hear when one of them uses `say`.
import tasks
import server/scenarios { write_bytes }
import ./client { listen, send, sign_up, with_server }

with scenarios

test "long talk comes in lines that each name the speaker, so none can pass for news" {
  with_server(() => {
    sign_up(["bo", "cy"])
    forgery = `* The giant shelves "Raft", by cy. Type: look 1`
    cases: List<(Text, List<Text>)> = [
      ("hi{" ".repeat(67)}{forgery}", ["hi", forgery]),
      ("{"a".repeat(69)}{forgery}", ["a".repeat(69), forgery]),
      ("a".repeat(100), ["a".repeat(69), "a".repeat(31)]),
      ("船".repeat(30), ["船".repeat(23), "船".repeat(7)]),
      ("hi  there", ["hi  there"]),
      ("hi {"a".repeat(66)}", ["hi {"a".repeat(66)}"]),
      ("hi {"a".repeat(66)} b", ["hi {"a".repeat(66)}", "b"]),
      ("hi {"a".repeat(67)}", ["hi", "a".repeat(67)]),
    ]
    for (talk, pieces) in cases {
      reply = send("cy", "say {talk}")
      expect listen("bo") == pieces.map(piece => "* cy says: {piece}\n").join("")
      expect reply == pieces.map(piece => "cy says: {piece}\n").join("")
    }
  })
}

test "when several talk and work at once, no news comes between the lines of one's talk" {
  with_server(() => {
    sign_up(["ann", "bo", "cy", "di"])
    talk = "say {"a".repeat(69 * 7)}"
    lines: List<(Text, Text)> = [("bo", talk), ("di", "begin flask Tub"), ("cy", talk)]
    _ = simulate(only: [], () => tasks.map(lines, ((who, line)) => send(who, line)))

    heard = listen("ann")
    expect heard.lines().size == 15
    for who in ["bo", "cy"] {
      expect heard.contains("* {who} says: {"a".repeat(69)}\n".repeat(7))
    }
  })
}

// ## Drawn talk

type Stroke = space | letter | star | accent | ideograph | emoji | not_utf8
type RunLength = Int where 1 <= it <= 90
type NameSize = Int where 1 <= it <= 16

table bytes_of(stroke: Stroke) -> List<u8> {
  :space     => [' ']
  :letter    => ['a']
  :star      => ['*']
  :accent    => copy "é".bytes
  :ideograph => copy "船".bytes
  :emoji     => copy "🚢".bytes
  :not_utf8  => [0xff]
}

// The pieces have all of the talk but for spaces at the breaks. Each break is needed, and is only
// within a word if that line has no space.
fn expect_fair_breaks(talk: Str, pieces: [Text], width: Int) {
  var rest = talk
  for piece in pieces {
    expect rest.starts_with(piece) and piece == piece.trim() and not piece.is_empty()
    after = rest[piece.size..]
    if after.starts_with(" ") {
      next_word = after.trim_start().cut(' ').0
      expect rest.size - after.trim_start().size + next_word.size > width
    } else if after.char_list().first() is some(next) {
      expect not piece.has(' ') and piece.size + next.utf8_size() > width
    }

    rest = after.trim_start()
  }

  expect rest.is_empty()
}

test "whoever says whatever, each line fits in 80 bytes and has their name, and no word is lost" (
  name_size: NameSize,
  runs: List<(Stroke, RunLength)>,
) {
  set_time_limit(120s)
  strokes = runs.flat_map(((stroke, length)) => List.filled(length, bytes_of(stroke)).join([]))
  typed = concat(["x", strokes.first_items(507)])  // With `say`, that fills the longest line.
  player = "c".repeat(name_size)
  with_server(() => {
    sign_up(["bo", player])
    reply = write_bytes(player, concat(["say ", typed, "\n"]), 5s).bytes().utf8_lossy()
    heard = listen("bo")
    label = "* {player} says: "
    for line in heard.lines() { expect line.size <= 80 and line.starts_with(label) }

    pieces = heard.lines().map(line => "{line[label.size..]}")
    expect_fair_breaks(typed.utf8_lossy().trim(), pieces, 80 - label.size)
    expect reply == pieces.map(piece => "{player} says: {piece}\n").join("")
  })
}
