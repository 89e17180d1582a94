// A thread as it's rigged, and the account of its length during a tug.
import ./grid { Cell }

// How many spans the giant's arm can draw the threads.
pub const reach = 40

pub type Slack = Int where 0 <= it <= reach  // in spans

// By the part that each thread is tied to, in the order that a player named them.
pub type Slacks = Map<Text, Slack>

// A trial can pull as if his arm were shorter.
pub type Arm = Int where 1 <= it <= reach  // in spans

// A thread runs from its knot, through its eye if it has one, and out by the ring in the neck.
pub data Thread {
  knot: Int?,  // how far up a mast it's tied, or none for a masthead or a sail's outer edge
  eye: Cell?,  // a cell of the hull
  slack: Slack,
  by: Text,
}

// Of a thread's `length`, `inside` is needed to get from the knot to the ring, and the giant has
// `hauled` some out. The rest is slack.
pub type Line {
  pub readonly length: Size,
  pub readonly inside: Size,
  pub readonly hauled: Size = 0,
}
  // A thread never has to cover more than its length, and that never changes.
  claim @inside + @hauled <= @length
  claim every method { @length == old @length }

pub fn Line.new(inside: Size, slack: Size) -> Line {
  claim result.inside == inside and result.slack() == slack and result.hauled == 0

  Line { length: inside + slack, inside }
}

pub fn Line.slack(self) -> Int { @length - @inside - @hauled }

pub fn Line.haul(edit self, distance: Int) {
  proved require 0 <= distance <= @slack()
  claim @hauled == old @hauled + distance and @inside == old @inside

  @hauled += distance
}

// Lets the knot go to where it needs this much thread, or returns false if there isn't enough.
pub fn Line.follow_knot(edit self, inside: Size) -> Bool {
  claim result == (inside + @hauled <= @length)
  claim @inside == if result { inside } else { old @inside }

  if inside - @inside > @slack() { return false }
  @inside = inside
  true
}

test "a knot can take up a thread's slack, and no more" {
  var line = Line(10, 5)
  line.haul(2)
  expect not line.follow_knot(14)
  expect line.follow_knot(13) and line.slack() == 0
}
