// Lays out a player's talk. If a line of it wrapped in a reader's window, the rest could pass for
// the server's words, so each line is short and names its speaker.
import ./news

const max_sent_line_size = 80  // in bytes, so it's at most that many columns
const max_char_size = 4

// The lines leave room for the mark that news begins with. `said` has no space at either end.
pub fn lines(player: Str, said: Str) -> List<Text> {
  claim every line in result {
    news.mark.size + line.size <= 80 and line.starts_with("{player} says: ")
  }

  label = "{player} says: "
  wrap(said, max_sent_line_size - news.mark.size - label.size).map(piece => "{label}{piece}")
}

// Breaks at spaces where it can, and drops those.
fn wrap(text: Str, width: Int) -> List<Text> {
  require width >= max_char_size
  claim every piece in result { piece.size <= width }

  var pieces = List<Text>(), rest = text
  while rest.size > width {
    last_space = rest.bytes[..width + 1].find_last(' ')
    piece = rest.first_bytes(last_space else width)
    pieces.push(piece.trim_end())
    rest = rest[piece.size..].trim_start()
  }

  pieces.push(rest)
  pieces
}
