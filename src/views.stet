// What players are shown of the yard.
import time
import ./berth { Berth, Job }
import ./command { Query }
import ./help
import ./picture
import ./pose { Pose }
import ./refusal { Refusal }
import ./ship { Ship }
import ./state { Exhibit, Site, State }
import ./thread { Thread }

const yard_page_size = 20
const shelf_page_size = 3

// Returns the reply in pieces, which are sent with a pause between them.
pub fn answer(state: State, player: Str, query: Query, now: Moment) -> List<Text> {
  match query {
    :look(number) => [bottle(state, number else here(state, player), now)]
    :replay(number) => {
      film = state.films.get(number else here(state, player))
        else fail Refusal("The giant hasn't tugged at that bottle.")
      film.frames + [film.verdict]
    }
    :help(topic) => [help.page(topic)]
    :yard(page) => [yard(state, player, page)]
    :shelf(page) => [shelf(state, page)]
  }
}

fn here(state: State, player: Str) -> Int {
  state.whereabouts(player)
    else fail Refusal("You aren't at a bottle. Begin one, or visit one in the yard.")
}

pub fn bottle(state: State, number: Int, now: Moment) -> Text {
  if state.shelf.get(number) is some(exhibit) { return on_display(number, exhibit) }
  site = state.sites.get(number) else fail Refusal("There's no bottle {number}.")
  Berth { crew, inside, ship, .. } = site.berth
  var view = listing(number, site) + side_view(site.berth)
  for name, _ in ship.parts { view.add(part_line(ship, name)) }

  workers = if inside.is_empty() { "nobody" } else { inside.join(", ") }
  view + "Crew: {crew.join(", ")}. Inside: {workers}.\n" + countdown(site, now)
}

fn countdown(site: Site, now: Moment) -> Text {
  if site.berth.is_held() { return "The giant waits for: {site.berth.holder_names()}.\n" }

  if site.berth.ship.threads.is_empty() {
    return "With no threads to tug, the giant will pass by.\n"
  }

  due = site.tug_at else return ""
  if due <= now { return "The giant is about to tug.\n" }
  "The giant tugs in {(due - now).ms().ceil_div(1000).with_noun("second", "seconds")}.\n"
}

fn side_view(shown: Berth) -> Text {
  picture.draw(Pose(shown.ship), picture.Extras { workers: shown.inside.size })
}

fn part_line(ship: Ship, name: Str) -> Text {
  place = match ship.stage(name) {
    :bench => "on the bench"
    :loose => "loose at {ship.position(name)}"
    :fastened => "fastened at {ship.position(name)}"
  }

  rigging = ship.threads.get(name).map(tied => "; {thread_words(tied)}") else ""
  "  {name}: {ship.design(name).describe()}; {place}{rigging}\n"
}

fn thread_words(tied: Thread) -> Text {
  knot = tied.knot.map(height => " at {height}") else ""
  eye = tied.eye.map(cell => " via {cell}") else ""
  "tied{knot}{eye} slack {tied.slack}"
}

fn listing(number: Int, site: Site) -> Text {
  Berth { title, owner, ship, .. } = site.berth
  kind = ship.layout.bottle
  "Bottle {number}: \"{title}\", in {owner}'s {kind.name} (neck of {kind.neck_height()} rows)\n"
}

// Newest first, after the player's own.
fn yard(state: State, player: Str, page: Int) -> Text {
  var view = "The yard has {state.sites.size().with_noun("unfinished ship", "unfinished ships")}.\n"
  for row in state.sites.all_with_key(it => it.owner, player) {
    view.add(listing(row.key(), row.value()))
  }

  newest = state.sites.all().reversed().limit(page * yard_page_size).keys()
  for number in on_page(newest, page, yard_page_size) {
    site = state.sites.get(number) else panic("this number came from the table")
    if site.berth.owner != player { view.add(listing(number, site)) }
  }

  if newest.size < state.sites.size() { view.add("For older ones, type: yard {page + 1}\n") }
  view
}

fn shelf(state: State, page: Int) -> Text {
  var view = "The giant's shelf holds {state.shelf.size().with_noun("ship", "ships")}.\n"
  newest = state.shelf.all_by(it => it.finished).reversed().limit(page * shelf_page_size).keys()
  for number in on_page(newest, page, shelf_page_size) {
    exhibit = state.shelf.get(number) else panic("this number came from the table")
    view.add(on_display(number, exhibit))
  }

  if newest.size < state.shelf.size() { view.add("For older ones, type: shelf {page + 1}\n") }
  view
}

// `newest` ends with the page.
fn on_page(newest: [Int], page: Int, page_size: Int) -> [Int] {
  newest[min((page - 1) * page_size, newest.size)..]
}

// A corked bottle on the shelf's board, with its plaque.
fn on_display(number: Int, exhibit: Exhibit) -> Text {
  day = time.format(exhibit.finished).first_bytes(10)
  plaque = [
    "No. {number}: \"{exhibit.title}\"",
    "Built by {exhibit.builders.join(", ")}",
    "{exhibit.parts} parts, raised at tug {exhibit.tugs}, {day}",
  ]
  exhibit.picture + "=".repeat(79) + "\n" + plaque.map(line => "    | {line}\n").join("")
}

// What a worker is seen to do.
pub fn deed(worker: Str, job: Job) -> Text {
  action: Text = match job {
    :make(part, made) => "makes {part}: {made.describe()}"
    :scrap(part) => "scraps {part}"
    :feed(part) => "feeds {part} through the neck"
    :withdraw(part) => "works {part} back out to the bench"
    :move(part, to) => "slings {part} over to {to}"
    :fasten(part, at) => "fastens {part} at {at}"
    :fasten_sail(part, mast, _) => "fastens {part} on {mast}"
    :unfasten(part) => "unfastens {part}"
    :tie(part, _, _, slack) => "runs a thread from {part} out through the neck, with slack {slack}"
    :retie(slacks) =>
      "keeps a trial's slacks: {slacks.map((part, slack) => "{part} {slack}").join(", ")}"
    :untie(part) => "unties the thread on {part}"
    :climb_in => "crawls in through the neck"
    :climb_out => "crawls out"
    :fetch(other) => "hauls {other} out by the ankles"
    :invite(player) => "takes {player} into the crew"
    :dismiss(player) => "dismisses {player} from the crew"
    :hold => "holds the giant back"
    :release(holder) => "lifts {holder else worker}'s hold"
  }

  "{worker} {action}."
}

// What a worker needs to see after a job.
pub fn outcome(after: Site, job: Job, now: Moment) -> Text {
  match job {
    :make(_, made) => picture.draw_design(made)
    :feed(_) | :withdraw(_) | :move(_, _) => side_view(after.berth)
    :fasten(_, _) | :fasten_sail(_, _, _) => side_view(after.berth)
    :tie(_, _, _, _) => side_view(after.berth) + countdown(after, now)
    :retie(_) | :climb_out | :fetch(_) | :hold | :release(_) => countdown(after, now)
    :scrap(_) | :unfasten(_) | :untie(_) | :climb_in | :invite(_) | :dismiss(_) => ""
  }
}
