// Reads the line that a player typed.
import ./berth { Job }
import ./bottle { Bottle }
import ./design
import ./grid { Cell }
import ./help { Topic }
import ./refusal { Refusal }
import ./thread
import ./trial { Plan, Tried }
import ./words { name }

const max_title_chars = 40

// With no number, a query is about the bottle that the player is at.
pub type Query =
  | look(number: Int?)
  | replay(number: Int?)
  | yard(page: Int)
  | shelf(page: Int)
  | help(Topic)

pub type Action =
  | begin(kind: Bottle, title: Text)
  | visit(number: Int)
  | abandon(number: Int)
  | work(Job)
  | keep(Tried?)
  | say(Text)

// `keep` becomes an action once the connection has added its last trial.
pub type Command = ask(Query) | act(Action) | try_out(Plan) | keep | quit

pub fn parse(line: Str) -> Command {
  (first, rest) = first_word(line)
  verb = first.lower_ascii()
  lower = rest.lower_ascii()
  arguments = lower.words().list()
  match (verb[..], arguments[..]) {
    ("quit", []) => :quit
    ("help" | "?", []) => :ask(:help(:basics))
    ("help", [topic]) => :ask(:help(parse_topic(topic)))
    ("look" | "l", []) => :ask(:look(none))
    ("look" | "l", [number]) => :ask(:look(ordinal(number, "A bottle's number")))
    ("replay", []) => :ask(:replay(none))
    ("replay", [number]) => :ask(:replay(ordinal(number, "A bottle's number")))
    ("shelf", []) => :ask(:shelf(1))
    ("shelf", [page]) => :ask(:shelf(ordinal(page, "A page")))
    ("yard", []) => :ask(:yard(1))
    ("yard", [page]) => :ask(:yard(ordinal(page, "A page")))
    ("begin", [_, _, ..]) => :act(parse_begin(rest))
    ("say", [_, ..]) => :act(:say(printable(rest)))
    ("visit", [number]) => :act(:visit(ordinal(number, "A bottle's number")))
    ("abandon", [number]) => :act(:abandon(ordinal(number, "A bottle's number")))
    ("try", _) => :try_out(parse_try(arguments))
    ("keep", []) => :keep
    else => :act(:work(parse_job(verb, arguments)))
  }
}

fn first_word(text: Str) -> (Str, Str) {
  word = text.words().first() else ""
  (word, text.trim().trim_prefix(word).trim())
}

fn parse_topic(word: Str) -> Topic {
  Topic.from_name(word)
    else help.topic_of(word)
    else fail Refusal("The topics are: {Topic.all.map(topic => topic.name).join(", ")}.")
}

fn parse_begin(text: Str) -> Action {
  (word, title) = first_word(text)
  kind = Bottle.from_name(word.lower_ascii())
    else fail Refusal("The giant's bottles are: {Bottle.all.map(kind => kind.name).join(", ")}.")
  if title.char_count() > max_title_chars {
    fail Refusal("A ship's name has at most {max_title_chars} characters.")
  }

  :begin(kind, printable(title))
}

fn parse_job(verb: Str, arguments: [Str]) -> Job {
  match (verb, arguments) {
    ("hull", [part, _, ..]) => :make(name(part), design.parse_hull(arguments[1..]))
    ("mast", [part, length]) => :make(name(part), design.parse_mast(length))
    ("mast", [part, length, folds]) => :make(name(part), design.parse_mast(length, folds))
    ("mast", [part, length, folds, post]) =>
      :make(name(part), design.parse_mast(length, folds, post))
    ("sail", [part, side, _, ..]) => :make(name(part), design.parse_sail(side, arguments[2..]))
    ("scrap", [part]) => :scrap(name(part))
    ("feed", [part]) => :feed(name(part))
    ("withdraw", [part]) => :withdraw(name(part))
    ("move", [part, x, y]) => :move(name(part), cell(x, y))
    ("fasten", [part, "on", mast]) => :fasten_sail(name(part), name(mast), none)
    ("fasten", [part, "on", mast, "at", up]) => :fasten_sail(name(part), name(mast), height(up))
    ("fasten", [part, x, y]) => :fasten(name(part), cell(x, y))
    ("unfasten", [part]) => :unfasten(name(part))
    ("tie", [part, ..]) => parse_tie(name(part), arguments[1..])
    ("untie", [part]) => :untie(name(part))
    ("in", []) => :climb_in
    ("out", []) => :climb_out
    ("fetch", [worker]) => :fetch(name(worker))
    ("invite", [player]) => :invite(name(player))
    ("dismiss", [player]) => :dismiss(name(player))
    ("hold", []) => :hold
    ("release", []) => :release(none)
    ("release", [holder]) => :release(name(holder))
    else => fail misuse(verb)
  }
}

fn parse_tie(part: Str, options: [Str]) -> Job {
  var knot: Int? = none, eye: Cell? = none, slack = 0, rest = options
  while not rest.is_empty() {
    match rest {
      ["at", up, ..] => knot = height(up)
      ["slack", spans, ..] => slack = words.number(spans, "Slack", 0, thread.reach)
      ["via", x, y, ..] => eye = cell(x, y)
      else => fail misuse("tie")
    }

    rest = rest[if rest[0] == "via" { 3 } else { 2 }..]
  }

  :tie(part, knot, eye, slack)
}

fn parse_try(arguments: [Str]) -> Plan {
  var plan = Plan {}, pairs = arguments
  if arguments is [spans, ..] and spans.to_int() is not none {
    plan.arm = words.number(spans, "A pull", 1, thread.reach)
    pairs = arguments[1..]
  }

  for pair in pairs.chunks(2) {
    [word, spans] = pair else fail misuse("try")
    part = name(word)
    if plan.slacks.has(part) { fail Refusal("You've named {part} twice.") }
    plan.slacks[part] = words.number(spans, "Slack", 0, thread.reach)
  }

  plan
}

fn misuse(verb: Str) -> Refusal {
  forms = help.usage(verb)
  if forms.is_empty() { return Refusal("That isn't a command. Type: help") }
  Refusal("Write it as: {forms.join(", or: ")}")
}

fn cell(x: Str, y: Str) -> Cell {
  Cell(words.number(x, "X", 0, 99), words.number(y, "Y", 0, 99))
}

fn height(word: Str) -> Int { words.number(word, "A height", 1, design.max_mast_length) }

fn ordinal(word: Str, what: Str) -> Int { words.number(word, what, 1, 999_999_999) }

// With a control character, text could pass for someone else's, or take over a reader's terminal.
fn printable(text: Str) -> Text {
  if text.chars.any(char => char.is_unsafe_to_print()) {
    fail Refusal("That has a character that can't be printed.")
  }

  text
}
