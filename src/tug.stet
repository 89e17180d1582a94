// Plays out a raising. The giant takes every thread in one fist and draws them together, so their
// slack decides the order in which parts move. He lets go of each when its part is all the way up.
import ./pose { Hit, Pose }
import ./ship { Ship }
import ./swing { span, upright }
import ./thread { Arm, Line, Thread }

// Since threads don't stretch, any of these stops the giant's hand, and with it the whole raising.
// A thread goes by the name of the part that it's tied to.
pub type Snag =
  | hit(Hit)
  | wrong_way(thread: Text, part: Text)  // The taut thread wouldn't come out if the part moved on.
  | too_short(thread: Text, part: Text)  // The thread is too short to let the part move on.
  | out_of_reach

pub type Event = taut(Text) | leaning(Text) | upright(Text) | set(Text)

// A thread in the giant's fist.
pub data Strand { part: Text, tied: Thread, line: Line, has_pulled: Bool = false }

// `drawn` is how far the giant's hand has gone. A part takes a whole step at once, ahead of his
// hand, and `arm_needed` is the furthest that any step so far would take it.
pub data Scene { pose: Pose, drawn: Int, arm_needed: Int = 0 }

// A whole raising. It ends in one of these ways:
// - Every part that has a thread is up, and there's no snag.
// - A step snags, so it isn't taken. The giant's hand stops where that step began.
// - His arm runs out, in slack or in a step that's then not taken. That's `:out_of_reach`.
// - His arm is too short to finish one step, but meanwhile another begins, and snags. It's that
//   snag that is told, and his hand stops where its step began. The parts stay as they were before
//   the unfinished step, so a hit may be ahead of them.
//
// However it ends, `end` is the pose after the last step that was taken, no event has a later one,
// and `stopped_at` is how far his hand got.
pub data Raising { events: List<(Event, Scene)>, end: Pose, snag: Snag?, stopped_at: Int }

// `limit` is the length of the giant's arm, in the same units as `scene.drawn`.
type Tug { limit: Size, scene: Scene, fist: List<Strand>, events: List<(Event, Scene)> = [] }
  // Each thread's account is of the real thread: its length as it was rigged, its route from where
  // its knot is now, and how far the giant's hand has gone.
  claim every strand in @fist {
    @scene.pose.ship.threads.get(strand.part) == strand.tied
      and strand.line.length == rigged_length(@scene.pose.ship, strand.part, strand.tied)
      and strand.line.inside == @scene.pose.route_length(strand.part, strand.tied)
      and strand.line.hauled == @scene.drawn
  }
  // His arm is only so long.
  claim @scene.drawn <= @limit and @scene.arm_needed <= @limit
  // Each thread stays in his fist until its part is up.
  claim every part, _ in @scene.pose.ship.threads {
    @scene.pose.is_up(part) or any strand in @fist { strand.part == part }
  }
  // No thread stretches, even in the step in which he lets go of it.
  claim every method {
    every strand in old @fist {
      @scene.pose.route_length(strand.part, strand.tied) + @scene.drawn <= strand.line.length
    }
  }
  // A part only moves if it's pulled by a thread that has no slack.
  claim every method {
    identical(@scene.pose.ship, old @scene.pose.ship) and every part: Text {
      @scene.pose.layout.bodies.get(part) == (old @scene).pose.layout.bodies.get(part)
        or any strand in old @fist {
          strand.line.inside + @scene.drawn == strand.line.length
            and can_pull(@scene.pose.ship, strand.part, part)
        }
    }
  }
  // A part goes no further than the giant can really draw it.
  claim every method {
    identical(@scene.pose, old @scene.pose)
      or any strand in old @fist { can_draw_to(@scene.pose, strand, old @fist, @limit) }
  }

// Whether drawing on one thread can bring the ship to the pose `next`. That thread has to come in,
// and when it's taut there, the giant's hand has to be within his reach, with enough left of each
// thread that has gone the other way.
spec fn can_draw_to(next: Pose, puller: Strand, fist: [Strand], limit: Int) -> Bool {
  inside = next.route_length(puller.part, puller.tied)
  drawn = puller.line.length - inside
  inside < puller.line.inside and drawn <= limit and every strand in fist {
    needed = next.route_length(strand.part, strand.tied)
    needed <= strand.line.inside or needed + drawn <= strand.line.length
  }
}

// A thread is cut to reach its knot on the folded ship, with the slack that its rigger asked for.
fn rigged_length(ship: Ship, part: Str, tied: Thread) -> Int {
  Pose(ship).route_length(part, tied) + tied.slack * span
}

// Whether the thread that's on one part can move another: itself, its mast or that mast's sails.
spec fn can_pull(ship: Ship, tied: Str, moved: Str) -> Bool {
  moved == tied
    or ship.is_sail_on(moved, tied)
    or ship.is_sail_on(tied, moved)
    or (ship.joints.all.get(tied)?.to is some(mast)
      and ship.is_sail_on(tied, mast)
      and ship.is_sail_on(moved, mast))
}

pub fn play(ship: Ship, arm: Arm = thread.reach) -> Raising {
  // The parts are left where real steps took them, whatever was seen by looking ahead.
  claim identical(result.end, take_steps(ship, arm).0.scene.pose)
  claim identical(result.end.ship, Frozen.of(ship))

  // The giant goes no further than his arm allows.
  claim result.stopped_at <= arm * span

  // Unless something snags, whatever has a thread goes all the way up.
  claim if result.snag is none {
    every part, _ in ship.threads { result.end.is_up(part) }
  }

  (tug, snag) = take_steps(ship, arm)
  ahead = if snag == :out_of_reach { tug.look_ahead() } else { none }
  stop = ahead else Stop { snag, drawn: tug.scene.drawn }
  Raising {
    events: tug.events + stop.pulls,
    end: tug.scene.pose,
    snag: stop.snag,
    stopped_at: stop.drawn,
  }
}

// Takes every step that this arm can. Returns the tug as it then stands, and what stopped it.
fn take_steps(ship: Ship, arm: Arm) -> (Tug, Snag?) {
  claim identical(result.0.scene.pose.ship, Frozen.of(ship)) and result.0.limit == arm * span

  // However it ends, no thread that's still in his fist has stretched.
  claim every part, tied in ship.threads {
    spec end = result.0.scene
    end.pose.is_up(part)
      or end.pose.route_length(part, tied) + end.drawn <= rigged_length(end.pose.ship, part, tied)
  }

  // The giant goes no further than his arm allows, and nor does any step that the ship has taken.
  claim result.0.scene.drawn <= arm * span and result.0.scene.arm_needed <= arm * span

  // He only stops without a snag once he has let go of every thread.
  claim result.1 is not none or result.0.fist.is_empty()

  var tug = Tug(ship, arm)
  while not tug.fist.is_empty() {
    invariant identical(tug.scene.pose.ship, Frozen.of(ship)) and tug.limit == arm * span

    tug.step() catch snag {
      // Each strand is within its length, and each thread whose part isn't up is still a strand.
      spec end = tug.scene
      prove every strand in tug.fist {
        end.pose.route_length(strand.part, strand.tied) + end.drawn
          <= rigged_length(end.pose.ship, strand.part, strand.tied)
      }

      prove every part, tied in end.pose.ship.threads {
        end.pose.is_up(part)
          or any strand in tug.fist { strand.part == part and identical(strand.tied, tied) }
      }

      return (tug, snag)
    }
  }

  (tug, none)
}

// Where the giant's hand stops, and why. `pulls` are the threads that went taut on its way there,
// once the parts had stopped.
type Stop { snag: Snag?, drawn: Int, pulls: List<(Event, Scene)> = [] }

// Goes on with a longer arm, to see whether a step that begins within this one snags.
fn Tug.look_ahead(self) -> Stop? {
  claim if result is some(stop) { stop.snag is not none and stop.drawn <= @limit }

  // No step draws much more than a span, so this can finish any that begins within the limit.
  var longer = Tug { limit: @limit + thread.reach * span, scene: @scene, fist: @fist }
  while not longer.fist.is_empty() and longer.scene.drawn <= @limit {
    longer.step() catch snag {
      if longer.scene.drawn > @limit { return none }
      pulls = longer.events.filter_map(((event, then)) => {
        if event is :taut(_) { (event, Scene { ..@scene, drawn: then.drawn }) } else { none }
      })

      return Stop { snag, drawn: longer.scene.drawn, pulls }
    }
  }

  none
}

fn Tug.new(ship: Ship, arm: Arm) -> Tug {
  claim identical(result.scene.pose, Pose(ship)) and result.scene.drawn == 0

  start = Pose(ship)
  fist = ship.threads.map((part, tied) => {
    Strand { part, tied, line: Line(start.route_length(part, tied), tied.slack * span) }
  })

  Tug { limit: arm * span, scene: Scene { pose: start, drawn: 0 }, fist }
}

// Draws the threads until one is taut, and lets that one move its part by a notch.
fn Tug.step(edit self) {
  tautest = @fist.find_min_by(strand => strand.line.slack()) else return
  @haul(min(@fist[tautest].line.slack(), @limit - @scene.drawn))
  if @fist[tautest].line.slack() > 0 { fail Snag.out_of_reach }
  @pull(tautest)
}

fn Tug.haul(edit self, distance: Int) {
  proved require distance >= 0 and every strand in @fist { distance <= strand.line.slack() }
  proved require @scene.drawn + distance <= @limit

  // Taking up slack moves nothing.
  claim identical(@scene.pose, old @scene.pose)

  for edit strand in @fist { strand.line.haul(distance) }

  @scene.drawn += distance
}

// This is the only place where a part moves.
fn Tug.pull(edit self, index: Int) {
  // A slack thread pulls nothing.
  proved require 0 <= index < @fist.size and @fist[index].line.slack() == 0

  Strand { part, tied, line, has_pulled } = copy @fist[index]
  if not has_pulled { @note(:taut(part)) }
  @fist[index].has_pulled = true

  moving = @scene.pose.next_to_move(part) else panic("the giant lets go of a part that's up")
  next = @scene.pose.advanced(moving) catch hit { fail Snag.hit(hit) }
  if next.route_length(part, tied) >= line.inside { fail Snag.wrong_way(part, moving) }
  followed = follow_knots(@fist, next, moving)
  step_end = check_draw(@fist, followed, index, moving, @limit)
  prove any strand in @fist { can_draw_to(next, strand, @fist, @limit) }
  @fist = followed
  @fist.retain(strand => next.next_to_move(strand.part) is not none)
  @scene.pose = next
  @scene.arm_needed = max(@scene.arm_needed, step_end)
  if milestone(@scene.pose, moving) is some(event) { @note(event) }
}

// The threads once their knots have gone to `next`. It fails if one of them is too short for that.
fn follow_knots(fist: [Strand], next: Pose, moving: Str) -> List<Strand> fails Snag {
  claim if succeeds {
    result.size == fist.size and every i, strand in result {
      strand.part == fist[i].part
        and strand.tied == fist[i].tied
        and strand.line.length == fist[i].line.length
        and strand.line.hauled == fist[i].line.hauled
        and strand.line.inside == next.route_length(strand.part, strand.tied)
    }
  }

  var followed = copy fist
  for edit strand in followed {
    if not strand.line.follow_knot(next.route_length(strand.part, strand.tied)) {
      fail Snag.too_short(strand.part, moving)
    }
  }

  followed
}

// A part moves a whole step at once, but it takes the giant until one of the threads that came in
// with it is taut again. This returns where his hand is then, and fails if it can't go that far.
fn check_draw(before: [Strand], after: [Strand], puller: Int, moving: Str, limit: Size) -> Int
    fails Snag {
  proved require 0 <= puller < after.size == before.size
  proved require after[puller].line.inside < before[puller].line.inside
  claim if succeeds { result <= limit }
  claim if succeeds {
    any i, taut in after {
      taut.line.inside < before[i].line.inside
        and taut.line.length - taut.line.inside <= limit
        and every j, strand in after {
          strand.line.inside <= before[j].line.inside or strand.line.slack() >= taut.line.slack()
        }
    }
  }

  var lead = puller
  for i, strand in after {
    has_come_in = strand.line.inside < before[i].line.inside
    if has_come_in and strand.line.slack() < after[lead].line.slack() { lead = i }
  }

  distance = after[lead].line.slack()
  for i, strand in after {
    has_gone_back = strand.line.inside > before[i].line.inside
    if has_gone_back and strand.line.slack() < distance { fail Snag.too_short(strand.part, moving) }
  }

  step_end = after[lead].line.hauled + distance
  if step_end > limit { fail Snag.out_of_reach }
  step_end
}

fn Tug.note(edit self, take event: Event) { @events.push((event, @scene)) }

// What's worth telling about a part that has just moved.
fn milestone(now: Pose, part: Str) -> Event? {
  if now.next_to_move(part) is none {
    if now.ship.design(part) is :mast(_) { :upright(part) } else { :set(part) }
  } else if now.swing(part).notch == upright / 2 {
    :leaning(part)
  } else {
    none
  }
}

// The shortest arm that gets a part all the way up, or none if this raising didn't. A sail that's
// one cell wide is up along with its mast, and has no event of its own.
pub fn Raising.up_by(self, part: Str) -> Int? {
  (_, scene) = try @events.first_where(((_, then)) => then.pose.next_to_move(part) is none)
  scene.arm_needed.ceil_div(span)
}
