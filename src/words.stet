// Reads the single words of a command.
import ./refusal { Refusal }

const max_name_size = 16

// The name of a player or a part, in lower case. Other players see it, so it's kept too plain to
// pass for the server's words.
pub fn name(word: Str) -> Text {
  lower = word.lower_ascii()
  is_plain = lower.bytes.all(byte => byte is 'a'..='z' | '0'..='9' | '-')
  if is_plain and lower.size <= max_name_size and lower.get(0) is some('a'..='z') { return lower }
  fail Refusal("A name is up to {max_name_size} letters, digits and dashes, with a letter first.")
}

// `what` names the number in the refusal.
pub fn number(word: Str, what: Str, low: Int, high: Int) -> Int {
  if word.to_int() is some(value) and low <= value <= high { return value }
  fail Refusal("{what} has to be a whole number from {low} to {high}.")
}

expect name("Fore-2") == "fore-2"
expect name(each("", "2nd", "a:b", "é", "abcdefghijklmnopq")) fails Refusal { .. }
expect number("9", "It", 1, 9) == 9
expect number(each("0", "10", "x", "99999999999999999999"), "It", 1, 9) fails Refusal { .. }
