// Plays out a raising. The giant takes every thread in one fist and draws them together, so their
// slack decides the order in which parts move. He lets go of each when its part is all the way up.
import ./pose { Hit, Pose }
import ./ship { Ship }
import ./swing { span, upright }
import ./thread { Line, Thread }

// Since threads don't stretch, any of these stops the giant's hand, and with it the whole raising.
// A thread goes by the name of the part that it's tied to.
pub type Snag =
  | hit(Hit)
  | wrong_way(thread: Text, part: Text)  // The taut thread wouldn't come out if the part moved on.
  | held_back(thread: Text, part: Text)  // The thread is too short to let the part move on.
  | out_of_reach

pub type Event = taut(Text) | leaning(Text) | upright(Text) | set(Text)

// A thread in the giant's fist.
pub data Held { part: Text, tied: Thread, line: Line, has_pulled: Bool = false }

// `drawn` is how far the giant's hand has gone.
pub data Scene { pose: Pose, drawn: Int }

pub data Raising { events: List<(Event, Scene)>, end: Scene, snag: Snag? }

type Tug { scene: Scene, fist: List<Held>, events: List<(Event, Scene)> = [] }

pub fn play(ship: Ship) -> Raising {
  var tug = Tug(ship)
  while not tug.fist.is_empty() {
    tug.step() catch snag { return Raising { events: tug.events, end: tug.scene, snag } }
  }

  Raising { events: tug.events, end: tug.scene, snag: none }
}

fn Tug.new(ship: Ship) -> Tug {
  start = Pose(ship)
  fist = ship.threads.map((part, tied) => {
    Held { part, tied, line: Line(start.route_length(part, tied), tied.slack * span) }
  })

  Tug { scene: Scene { pose: start, drawn: 0 }, fist }
}

// Draws the threads until one is taut, and lets that one move its part by a notch.
fn Tug.step(edit self) {
  tautest = @fist.find_min_by(held => held.line.slack()) else return
  distance = @fist[tautest].line.slack()
  if @scene.drawn + distance > thread.reach * span { fail Snag.out_of_reach }
  @haul(distance)
  @pull(tautest)
}

fn Tug.haul(edit self, distance: Int) {
  proved require distance >= 0 and every held in @fist { distance <= held.line.slack() }

  // Taking up slack moves nothing.
  claim identical(@scene.pose, old @scene.pose)

  for edit held in @fist { held.line.haul(distance) }

  @scene.drawn += distance
}

// This is the only place where a part moves.
fn Tug.pull(edit self, index: Int) {
  // A slack thread pulls nothing.
  proved require 0 <= index < @fist.size and @fist[index].line.slack() == 0

  Held { part, tied, line, has_pulled } = copy @fist[index]
  if not has_pulled { @note(:taut(part)) }
  @fist[index].has_pulled = true

  moving = @scene.pose.next_to_move(part) else panic("the giant lets go of a part that's up")
  next = @scene.pose.advanced(moving) catch hit { fail Snag.hit(hit) }
  if next.route_length(part, tied) >= line.inside { fail Snag.wrong_way(part, moving) }
  for edit held in @fist {
    if not held.line.follow_knot(next.route_length(held.part, held.tied)) {
      fail Snag.held_back(held.part, moving)
    }
  }

  @fist.retain(held => next.next_to_move(held.part) is not none)
  @scene.pose = next
  if milestone(@scene.pose, moving) is some(event) { @note(event) }
}

fn Tug.note(edit self, take event: Event) { @events.push((event, @scene)) }

// What's worth telling about a part that has just moved.
fn milestone(now: Pose, part: Str) -> Event? {
  if now.next_to_move(part) is none {
    if now.ship.design(part) is :mast(_) { :upright(part) } else { :set(part) }
  } else if now.swing(part).notch == upright / 2 {
    :leaning(part)
  } else {
    none
  }
}
