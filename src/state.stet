// The stored data, and the rules that every change to it has to follow.
import server/saved_state
import server/store
import ./berth { Berth }
import ./film { Film }
import ./news { News }
import ./refusal { Refusal }

// `at` is the number of the bottle that the player last began or visited.
pub data Player { password_hash: Text, at: Int? = none }

// A bottle that's being worked on.
pub data Site { berth: Berth, tugs: Int = 0, tug_at: Moment? = none }

pub data SiteIndexes { owner: store.Index<Text>, tug: store.Due }

pub SiteIndexes is store.Indexes<Int, Site> {
  fn add_keys(edit self, _number: Int, site: Site) {
    @owner.add(site.berth.owner)
    @tug.add(site.tug_at)
  }
}

// A finished ship.
pub data Exhibit {
  title: Text,
  owner: Text,
  builders: List<Text>,
  parts: Int,
  tugs: Int,
  finished: Moment,
  picture: Text,
}

pub data ExhibitIndexes { owner: store.Index<Text>, finished: store.Index<Moment> }

pub ExhibitIndexes is store.Indexes<Int, Exhibit> {
  fn add_keys(edit self, _number: Int, exhibit: Exhibit) {
    @owner.add(exhibit.owner)
    @finished.add(exhibit.finished)
  }
}

// A bottle keeps its number when it goes from `sites` to `shelf`. `films` has its latest raising.
pub type State {
  pub players: store.Table<Text, Player> = store.Table(),
  pub bottles_begun: Int = 0,
  pub sites: store.Table<Int, Site, store.InMemory, SiteIndexes> = store.Table(),
  pub shelf: store.Table<Int, Exhibit, store.InMemory, ExhibitIndexes> = store.Table(),
  pub films: store.Table<Int, Film> = store.Table(),
  pub news: News = News(),
}

pub State is store.Tables

pub const database = saved_state.Database<State>.new()

pub fn State.whereabouts(self, player: Str) -> Int? { @players.get(player)?.at }

pub fn State.current_site(self, player: Str) -> (Int, Site)? {
  number = try @whereabouts(player)
  (number, try @sites.get(number))
}

// The same, for a command that needs one.
pub fn State.site_at_hand(self, player: Str) -> (Int, Site) {
  @current_site(player)
    else fail Refusal("You aren't at an unfinished bottle. Begin one, or visit one in the yard.")
}

pub fn State.is_inside(self, player: Str) -> Bool {
  @current_site(player) is some((_, site)) and site.berth.inside.has(player)
}

// ## The rules of every change

pub State is saved_state.Stored {
  // This runs after every change, and nothing is saved if a rule is broken. It's also proved that
  // no change can break one. That takes a `proved require` here, as one in a helper is refused.
  fn rules(before: State, after: State, edit tx: saved_state.Tx) {
    shelf =
      tx.keeps_rule("a ship on the shelf is never changed or removed", keeps_shelf(before, after))
    proved require shelf

    shelving = tx.keeps_rule(
      "a ship is shelved whole and empty, under its builders' names",
      shelves_only_ready_ships(before, after),
    )
    proved require shelving

    workers =
      tx.keeps_rule("no bottle leaves the yard with a worker in it", loses_nobody(before, after))
    proved require workers

    passwords =
      tx.keeps_rule("a password is never changed or removed", keeps_passwords(before, after))
    proved require passwords

    films = tx.keeps_rule(
      "a film only changes when its bottle is tugged or abandoned",
      keeps_films(before, after),
    )
    proved require films

    holds = tx.keeps_rule("a held bottle is never tugged or shelved", heeds_holds(before, after))
    proved require holds
  }
}

fn keeps_shelf(before: State, after: State) -> Bool {
  after.shelf.all_old_rows(before.shelf, _ => false)
}

fn shelves_only_ready_ships(before: State, after: State) -> Bool {
  after.shelf.all_changes(before.shelf, (number, _, exhibit) => {
    shown = exhibit else return true
    site = before.sites.get(number) else return false
    is_ready(site.berth) and is_plaque_of(shown, site.berth) and not after.sites.has(number)
  })
}

// Every part is connected to the hull, and all the workers are out.
fn is_ready(berth: Berth) -> Bool {
  berth.inside.is_empty() and berth.ship.parts.all((name, _) => berth.ship.joints.all.has(name))
}

fn is_plaque_of(exhibit: Exhibit, berth: Berth) -> Bool {
  exhibit.title == berth.title
    and exhibit.owner == berth.owner
    and exhibit.builders == berth.builders()
}

fn loses_nobody(before: State, after: State) -> Bool {
  after.sites.all_changes(before.sites, (_, was, site) => {
    site is not none or (was?.berth.inside.is_empty() else true)
  })
}

fn keeps_passwords(before: State, after: State) -> Bool {
  after.players.all_changes(before.players, (_, was, player) => {
    was is none or player?.password_hash == was?.password_hash
  })
}

fn keeps_films(before: State, after: State) -> Bool {
  after.films.all_changes(before.films, (number, _, film) => {
    was = before.sites.get(number) else return false
    if after.sites.get(number) is some(site) { return film is not none and site.tugs > was.tugs }

    // The bottle has left the yard, and has a film only if that was for the shelf.
    (film is not none) == (after.shelf.has(number) and not before.shelf.has(number))
  })
}

fn heeds_holds(before: State, after: State) -> Bool {
  after.sites.all_changes(before.sites, (number, old_site, site) => {
    was = old_site else return true
    if not was.berth.is_held() { return true }
    if site is some(left) { return left.tugs == was.tugs }
    after.shelf.has(number) == before.shelf.has(number)
  })
}
