import ./actions
import ./berth { Job }
import ./design
import ./giant
import ./grid { Cell }
import ./samples { hull, ready_sloop }
import ./state { Player, Site, State }
import ./thread { Slack }

type Trouble = nothing | held | inside | spare_part

// The foremast lies over the mainmast, so it has to go up first.
fn two_master() -> Berth {
  var berth = ready_sloop()
  jobs = [
    Job.make("fore", design.parse_mast("5", "right", "3")),
    :feed("fore"),
    :climb_in,
    :fasten("fore", Cell(12, 1)),
    :tie("main", 6, none, 9),
    :tie("fore", none, none, 0),
    :tie("jib", none, none, 9),
    :climb_out,
  ]
  for job in jobs { berth.work("ann", job) }

  berth
}

test "a full trial tells what the giant does once its slacks are tied" (
  jib: Slack?,
  main: Slack?,
  fore: Slack?,
) {
  var berth = two_master()
  match each(Trouble.all) {
    :nothing => expect run(berth, "di", Plan {}).verdict == :would_shelve
    :held => berth.work("bo", :hold)
    :inside => berth.work("bo", :climb_in)
    :spare_part => berth.work("bo", :make("crate", hull("#")))
  }

  var state = State {}, plan = Plan {}, ties: List<Job> = [:climb_in]
  for (part, tried) in [("fore", fore), ("jib", jib), ("main", main)] {
    slack = tried else continue
    plan.slacks[part] = slack
    ties.push(:tie(part, berth.ship.threads.get(part)?.knot, none, slack))
  }

  state.players.insert("di", Player { password_hash: "", at: 1 })
  state.sites.insert(1, Site { berth })
  for job in ties + [:climb_out] {
    _ = actions.run(edit state, "di", :work(job), Moment.epoch())
  }

  giant.tug_bottle(edit state, 1, Moment.epoch())
  reply = report(berth, "di", plan)
  expect reply.ends_with("\nThe giant would shelve this ship.\n") == state.shelf.has(1)

  // It also has his captions, his last picture and his reasons.
  footage = state.films.get(1) else return
  expect captions(reply) == captions(footage.frames.join(""))
  expect footage.frames.last() is some(last) and reply.contains(last)
  expect footage.verdict.lines().all(line => line.starts_with("\"") or reply.lines().has(line))
}

test "a plain trial after a keep replies as a full trial of those slacks did" (
  named: List<(u8, Slack)>,
) {
  slacks = Map.of(named, ((part, slack)) => ("{["fore", "jib", "main"][part % 3]}", slack))
  if slacks.is_empty() { return }

  var state = State {}
  state.players.insert("di", Player { password_hash: "", at: 1 })
  state.sites.insert(1, Site { berth: two_master() })
  _ = actions.run(edit state, "di", :keep(Tried { bottle: 1, slacks }), Moment.epoch())
  expect report(state.site_at_hand("di").1.berth, "bo", Plan {})
    == report(two_master(), each("di", "bo"), Plan { slacks })
}

fn captions(text: Str) -> Text {
  text.lines().filter(line => line.contains(" drawn: ")).join("\n")
}

test "a short trial tells of a snag that comes before its end, and of every holder" {
  var berth = ready_sloop()
  jobs = [Job.make("crate", hull("#")), :feed("crate"), :climb_in, :move("crate", Cell(18, 7))]
  for job in jobs { berth.work("ann", job) }

  for holder in ["di", "bo"] { berth.work(holder, :hold) }

  expect report(berth, "di", Plan { arm: 1 }).ends_with(", not up\nYou stop at 1 span.\n")
  expect report(berth, "di", Plan { arm: 9 }).lines().last_items(6) == [
    "SNAG! jib hits crate at 18 7, marked XX.",
    "The giant wouldn't shelve this ship yet.",
    "  Not raised: main, jib",
    "  Not fastened: crate",
    "  Still inside: ann",
    "  Held by: bo, di",
  ]
}
