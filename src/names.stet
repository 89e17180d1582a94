// The names of players and parts. Other players see them, so none may pass for the server's words.
import ./refusal { Refusal }

const max_size = 16

// Case doesn't matter in a name, so this returns it in lower case.
pub fn parse(word: Str) -> Text {
  name = word.lower_ascii()
  is_plain = name.bytes.all(byte => byte is 'a'..='z' | '0'..='9' | '-')
  if not (is_plain and name.size <= max_size and name.get(0) is some('a'..='z')) {
    fail Refusal("A name is up to {max_size} letters, digits and dashes, and begins with a letter.")
  }

  name
}

expect parse("Fore-2") == "fore-2"
expect parse(each("", "2nd", "a:b", "é", "abcdefghijklmnopq")) fails Refusal { .. }
