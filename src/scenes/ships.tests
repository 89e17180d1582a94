// The ships that the scenes build, and what's expected of the giant there. Each is ann's, so she
// has to be signed up first, and sends every line that isn't given to another player.
import server/scenarios { wait }
import ./client { await_tug, listen, play, send }

// ## The raft

// These guests join ann's crew at the new bottle. With any guests, it has to be the yard's first.
pub fn begin_raft(guests: [Str] = []) {
  _ = play("ann", ["begin flask Raft"])
  for guest in guests {
    _ = play("ann", ["invite {guest}"])
    _ = play(guest, ["visit 1"])
  }
}

pub fn design_raft(designer: Str) {
  _ = play(designer, ["hull k ######", "mast m 4", "sail s left 1 2"])
}

// ann feeds each part, and `fastener` fastens it. `meanwhile` comes just after she feeds the hull.
pub fn assemble_raft(fastener: Str, meanwhile: fn()) {
  _ = play("ann", ["feed k"])
  meanwhile()
  _ = play(fastener, ["in", "fasten k 12 0", "out"])
  _ = play("ann", ["feed m", "feed s"])
  _ = play(fastener, ["in", "fasten m 14 1", "fasten s on m", "out"])
}

// ann does both of those in the bottle that she has begun. The raft has no thread yet.
pub fn build_raft() {
  design_raft("ann")
  assemble_raft("ann", () => {})
}

// ann begins a raft, holds it and builds it. It has no thread yet.
pub fn build_held_raft(guests: [Str] = []) {
  begin_raft(guests)
  _ = play("ann", ["hold"])
  build_raft()
}

// ann begins a raft, builds it, ties its one thread and climbs out. It isn't held.
pub fn rig_raft(rigging: Str = "tie s") {
  begin_raft()
  build_raft()
  _ = play("ann", ["in", rigging, "out"])
}

// ## Other ships

// Leaves ann inside the bottle, with a sloop that's ready to raise.
pub fn rig_sloop() {
  _ = play("ann", ["begin flask Minnow", "hull keel ########", "mast main 8", "sail jib left 1 2"])
  _ = play("ann", ["feed keel", "feed main", "feed jib", "in", "fasten keel 12 0"])
  _ = play("ann", ["fasten main 15 1", "fasten jib on main", "tie jib"])
}

// ann types the handbook's example.
pub fn rig_cutter() { _ = play("ann", send("ann", "help example").lines()[2..]) }

// ann holds a ship whose mast n hits a block while s is partway through its last step.
pub fn rig_two_master() {
  _ = play("ann", ["begin flask Raft", "hold", "hull k ################", "mast m 4"])
  _ = play("ann", ["sail s left 1 2", "mast n 2", "hull b #", "feed k", "in", "fasten k 12 0"])
  _ = play("ann", ["out", "feed m", "feed s", "feed n", "in", "fasten m 14 1", "fasten s on m"])
  _ = play("ann", ["fasten n 22 1", "out", "feed b", "in", "move b 22 3", "tie s"])
  _ = play("ann", ["tie n slack 2", "out"])
}

// ## The giant

pub fn expect_raft_shelved_by(builders: Str) {
  expect await_tug("ann").ends_with("* The giant shelves \"Raft\", by {builders}. Type: look 1\n")
  expect send("ann", "look 1").contains("    | Built by {builders}\n")
}

pub fn expect_anns_raft_shelved_at_first_tug() {
  expect_raft_shelved_by("ann")
  expect send("ann", "look").contains("raised at tug 1,")
}

// He has never tugged at ann's bottle, even after this delay.
pub fn expect_no_tug(delay: Duration) {
  wait(delay)
  expect listen("ann") == ""
  expect send("ann", "replay") == "! The giant hasn't tugged at that bottle.\n"
}

// Waits out the countdown in a reply, or all but a moment of it, so that what's next races the tug.
pub fn wait_to_race_the_giant(reply: Str) {
  seconds = reply.words().filter_map(word => word.to_int())[0]
  wait(Duration.from_seconds(seconds) - each(1200ms, 600ms, 0ms))
}
