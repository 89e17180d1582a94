expect parse("  BEGIN  Flask  The Merry  Widow ") == :act(:begin(:flask, "The Merry  Widow"))
expect parse("fasten Jib on main at 2") == :act(:work(:fasten_sail("jib", "main", 2)))
expect parse("tie main") == :act(:work(:tie("main", none, none, 0)))
expect parse("tie main slack 3 via 20 1 at 5") == :act(:work(:tie("main", 5, Cell(20, 1), 3)))
expect parse(each("help threads", "help tie", "help keep")) == :ask(:help(:threads))
expect parse("feed") fails Refusal { reason: "Write it as: feed PART" }
expect parse("KEEP") == :keep
expect parse(each("try", "try 40")) == :try_out(Plan {})

expect parse("try 1 Jib 0 main 40")
  == :try_out(Plan { arm: 1, slacks: Map.of_pairs([("jib", 0), ("main", 40)]) })

expect parse(each("try s", "try 4 5", "try s 1 4")) fails Refusal {
  reason: "Write it as: try [SPANS] [PART SLACK ...]",
}

test "a line that's wrong is refused" {
  line = each(
    "dance",
    "begin flask",
    "begin jar Minnow",
    "begin flask a\rb",
    "move keel -1 0",
    "move keel 1 100",
    "tie main via 3",
    "tie main slack 41",
    "yard 0",
    "hold 1",
    "release ann bo",
    "try s -1",
    "try s 1 S 1",
    "try 4 4 4",
  )
  expect parse(line) fails Refusal { .. }
}

test "no line crashes the parser" (parts: List<Text>) {
  verb =
    each("", "begin flask", "hull a", "mast a", "sail a left", "fasten a", "tie a", "visit", "try")
  _ = parse("{verb} {parts.join(" ")}") catch _ { return }
}
