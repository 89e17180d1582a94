// What players are shown of the yard.
import ./berth { Berth, Job }
import ./command { Query }
import ./picture
import ./pose { Pose }
import ./refusal { Refusal }
import ./ship { Ship }
import ./state { Site, State }
import ./thread { Thread }

const page_size = 20

pub fn answer(state: State, player: Str, query: Query) -> Text {
  match query {
    :look => {
      if state.whereabouts(player) is some(at) and bottle(state, at) is some(view) { return view }
      fail Refusal("You aren't at a bottle. Begin one, or visit one in the yard.")
    }
    :yard(page) => yard(state, player, page)
  }
}

pub fn bottle(state: State, number: Int) -> Text? {
  site = try state.sites.get(number)
  Berth { crew, inside, ship, .. } = site.berth
  var view = "{listing(number, site)}{side_view(site.berth)}"
  for name, _ in ship.parts { view.add(part_line(ship, name)) }

  view
    + "Crew: {crew.join(", ")}. Inside: {if inside.is_empty() { "nobody" } else { inside.join(", ") }}.\n"
}

fn side_view(shown: Berth) -> Text {
  picture.draw(Pose(shown.ship), picture.Extras { workers: shown.inside.size })
}

fn part_line(ship: Ship, name: Str) -> Text {
  place = match ship.stage(name) {
    :bench => "on the bench"
    :loose => "loose at {ship.position(name)}"
    :fastened => "fastened at {ship.position(name)}"
  }

  rigging = ship.threads.get(name).map(tied => "; {thread_words(tied)}") else ""
  "  {name}: {ship.design(name).describe()}; {place}{rigging}\n"
}

fn thread_words(tied: Thread) -> Text {
  knot = tied.knot.map(height => " at {height}") else ""
  eye = tied.eye.map(cell => " via {cell}") else ""
  "tied{knot}{eye} slack {tied.slack}"
}

fn listing(number: Int, site: Site) -> Text {
  Berth { title, owner, ship, .. } = site.berth
  kind = ship.layout.bottle
  "Bottle {number}: \"{title}\", in {owner}'s {kind.name} (neck of {kind.neck_height()} rows)\n"
}

// Newest first, after the player's own.
fn yard(state: State, player: Str, page: Int) -> Text {
  var view = "The yard has {state.sites.size().with_noun("unfinished ship", "unfinished ships")}.\n"
  for row in state.sites.all_with_key(it => it.owner, player) {
    view.add(listing(row.key(), row.value()))
  }

  for number in on_page(state.sites.all().reversed().limit(page * page_size).keys(), page) {
    site = state.sites.get(number) else panic("this number came from the table")
    if site.berth.owner != player { view.add(listing(number, site)) }
  }

  view + more("yard", page, state.sites.size())
}

fn on_page(numbers: [Int], page: Int) -> List<Int> {
  numbers[min((page - 1) * page_size, numbers.size)..]
}

fn more(verb: Str, page: Int, total: Int) -> Text {
  if page * page_size < total { "For older ones, type: {verb} {page + 1}\n" } else { "" }
}

// What a worker is seen to do.
pub fn deed(worker: Str, job: Job) -> Text {
  action: Text = match job {
    :make(part, made) => "makes {part}: {made.describe()}"
    :scrap(part) => "scraps {part}"
    :feed(part) => "feeds {part} through the neck"
    :withdraw(part) => "works {part} back out to the bench"
    :move(part, to) => "slings {part} over to {to}"
    :fasten(part, at) => "fastens {part} at {at}"
    :fasten_sail(part, mast, _) => "fastens {part} on {mast}"
    :unfasten(part) => "unfastens {part}"
    :tie(part, _, _, slack) => "runs a thread from {part} out through the neck, with slack {slack}"
    :untie(part) => "unties the thread on {part}"
    :climb_in => "crawls in through the neck"
    :climb_out => "crawls out"
    :fetch(other) => "hauls {other} out by the ankles"
    :invite(player) => "takes {player} into the crew"
    :dismiss(player) => "dismisses {player} from the crew"
  }

  "{worker} {action}."
}

// What a worker needs to see after a job.
pub fn outcome(after: Berth, job: Job) -> Text {
  match job {
    :make(_, made) => picture.draw_design(made)
    :feed(_) | :withdraw(_) | :move(_, _) | :fasten(_, _) | :fasten_sail(_, _, _) =>
      side_view(after)
    :tie(_, _, _, _) => side_view(after)
    :scrap(_) | :unfasten(_) | :untie(_) | :climb_in | :climb_out => ""
    :fetch(_) | :invite(_) | :dismiss(_) => ""
  }
}
