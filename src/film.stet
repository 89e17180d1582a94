// Tells a raising in words and pictures.
import ./berth { Hindrance }
import ./picture
import ./swing { nearest, span }
import ./thread
import ./tug { Event, Raising, Snag }

// A large ship has more events than anyone would want to see drawn.
const max_frames = 6

// Each frame is a few lines of commentary and then a picture.
pub data Film { frames: List<Text>, verdict: Text }

pub fn shoot(raising: Raising, hindrances: [Hindrance]) -> Film {
  sights = raising.events.count(((event, _)) => event is not :taut(_))
  sights_per_frame = sights / max_frames + 1
  var frames = List<Text>(), commentary = "", told = 0
  for (event, scene) in raising.events {
    commentary.add(caption(scene.drawn, tell(event)))
    if event is :taut(_) { continue }
    told += 1
    if told % sights_per_frame == 0 and scene.pose.layout != raising.end.layout {
      frames.push(replace(edit commentary, "") + picture.draw(scene.pose))
    }
  }

  frames.push(commentary + ending(raising))
  Film { frames, verdict: verdict(raising.snag, hindrances) }
}

// All of the captions, and then just the last picture.
pub fn in_one_frame(raising: Raising) -> Text {
  raising.events.map(((event, scene)) => caption(scene.drawn, tell(event))).join("")
    + ending(raising)
}

fn ending(raising: Raising) -> Text {
  stop = if raising.snag is none { "" } else { caption(raising.stopped_at, "everything stops") }
  snag = if raising.snag is some(:hit(hit)) { hit.collision.at } else { none }
  stop + picture.draw(raising.end, picture.Extras { snag })
}

pub fn in_spans(drawn: Int) -> Int { nearest(drawn, span) }

fn caption(drawn: Int, what: Str) -> Text {
  "  {in_spans(drawn).with_noun("span", "spans")} drawn: {what}.\n"
}

fn tell(event: Event) -> Text {
  match event {
    :taut(part) => "the thread on {part} goes taut"
    :leaning(mast) => "{mast} creaks halfway up"
    :upright(mast) => "{mast} clicks upright"
    :set(sail) => "{sail} billows out"
  }
}

fn explain(snag: Snag) -> Text {
  match snag {
    :hit(hit) => "{hit.part} hits {hit.collision.describe()}, marked XX."
    :wrong_way(tied, part) if tied != part =>
      "The thread on {tied} drags {part} down. Give it slack until {part} is up."
    :wrong_way(_, part) => "The thread on {part} pulls it the wrong way. Lead it via another point."
    :too_short(tied, part) => "The thread on {tied} is too short to let {part} move. Give it slack."
    :out_of_reach => "The giant's arm ends at {thread.reach} spans. Use less slack, or lower knots."
  }
}

fn verdict(snag: Snag?, hindrances: [Hindrance]) -> Text {
  if hindrances.is_empty() {
    return "\"LOVELY,\" breathes the giant, and pushes the cork home.\n"
  }

  ruling = "\"NOT YET,\" rumbles the giant, and lets everything fold down again."
  objections(snag, ruling, hindrances)
}

// Any snag, then the ruling, and then the reasons for it.
pub fn objections(snag: Snag?, ruling: Str, hindrances: [Hindrance]) -> Text {
  var text = snag.map(it => "SNAG! {explain(it)}\n") else ""
  text.add("{ruling}\n")
  for heading, reasons in hindrances.filter_map(complaint).group_by(reason => reason.0) {
    text.add("  {heading}: {reasons.map(reason => reason.1).join(", ")}\n")
  }

  text
}

// A heading, and what to list under it.
fn complaint(hindrance: Hindrance) -> (Text, Text)? {
  match hindrance {
    :no_sail => ("Missing", "a sail")
    :on_bench(part) => ("Still on the bench", part)
    :loose(part) => ("Not fastened", part)
    :not_raised(part) => ("Not raised", part)
    :sticks_out(part) => ("In the way of the cork", part)
    :still_inside(worker) => ("Still inside", worker)
    :snagged => none  // It has a line of its own.
  }
}
