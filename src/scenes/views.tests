// What a player can look up: the shelf, the yard and the handbook.
import server/scenarios
import ./client { await_tug, play, send, sign_up, with_server }
import ./ships { build_held_raft }

with scenarios

test "the shelf shows three ships to a page, newest first" {
  with_server(() => {
    sign_up(["ann"])
    for number in 1..=4 {
      build_held_raft()
      _ = play("ann", ["in", "tie s", "out", "release"])
      expect await_tug("ann").ends_with("Type: look {number}\n")
    }

    heading = "The giant's shelf holds 4 ships.\n"
    first = send("ann", "shelf")
    expect first.starts_with(heading) and first.ends_with("\nFor older ones, type: shelf 2\n")
    expect plaques_in(first) == raft_plaque(4) + raft_plaque(3) + raft_plaque(2)

    second = send("ann", "shelf 2")
    expect second.starts_with(heading) and second.ends_with(raft_plaque(1))
    expect plaques_in(second) == raft_plaque(1)
    expect send("ann", "shelf 3") == heading
  })
}

fn plaques_in(page: Str) -> Text {
  page.lines().filter(line => line.starts_with("    | ")).map(line => "{line}\n").join("")
}

// Every scene begins on the morning of this day.
fn raft_plaque(number: Int) -> Text {
  "    | No. {number}: \"Raft\"\n    | Built by ann\n    | 3 parts, raised at tug 1, 2027-03-01\n"
}

test "the yard lists a player's own bottles, and then a page of twenty, newest first" {
  with_server(() => {
    for i in 1..=7 {
      sign_up(["p{i}"])
      for _ in 0..3 { _ = play("p{i}", ["begin flask Tub"]) }
    }

    own = "The yard has 21 unfinished ships.\n"
      + tub_listing(19)
      + tub_listing(20)
      + tub_listing(21)
    others = List.filled_by(17, i => tub_listing(18 - i)).join("")
    expect send("p7", "yard") == own + others + "For older ones, type: yard 2\n"
    expect send("p7", "yard 2") == own + tub_listing(1)
  })
}

// Each player began three in a row.
fn tub_listing(number: Int) -> Text {
  "Bottle {number}: \"Tub\", in p{number.ceil_div(3)}'s flask (neck of 4 rows)\n"
}

test "a newcomer has no bottle to look at, but can read the handbook" {
  with_server(() => {
    sign_up(["ann"])
    for line in ["look", "l", "replay"] {
      expect send("ann", line) == "! You aren't at a bottle. Begin one, or visit one in the yard.\n"
    }

    expect send("ann", "?") == play("ann", ["help"])
    expect send("ann", "help knots")
      == "! The topics are: basics, design, build, threads, crew, example.\n"
  })
}
