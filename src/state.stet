// The stored data, and the rules that every change to it has to follow.
import server/saved_state
import server/store
import ./berth { Berth }
import ./film { Film }
import ./news { News }
import ./refusal { Refusal }

// `at` is the number of the bottle that the player last began or visited.
pub data Player { password_hash: Text, at: Int? = none }

// A bottle that's being worked on.
pub data Site { berth: Berth, tugs: Int = 0, tug_at: Moment? = none }

pub data SiteIndexes { owner: store.Index<Text>, tug: store.Due }

pub SiteIndexes is store.Indexes<Int, Site> {
  fn add_keys(edit self, _number: Int, site: Site) {
    @owner.add(site.berth.owner)
    @tug.add(site.tug_at)
  }
}

// A finished ship.
pub data Exhibit {
  title: Text,
  owner: Text,
  builders: List<Text>,
  parts: Int,
  tugs: Int,
  finished: Moment,
  picture: Text,
}

pub data ExhibitIndexes { owner: store.Index<Text>, finished: store.Index<Moment> }

pub ExhibitIndexes is store.Indexes<Int, Exhibit> {
  fn add_keys(edit self, _number: Int, exhibit: Exhibit) {
    @owner.add(exhibit.owner)
    @finished.add(exhibit.finished)
  }
}

// A bottle keeps its number when it goes from `sites` to `shelf`. `films` has its latest raising.
pub type State {
  pub players: store.Table<Text, Player> = store.Table(),
  pub bottles_begun: Int = 0,
  pub sites: store.Table<Int, Site, store.InMemory, SiteIndexes> = store.Table(),
  pub shelf: store.Table<Int, Exhibit, store.InMemory, ExhibitIndexes> = store.Table(),
  pub films: store.Table<Int, Film> = store.Table(),
  pub news: News = News(),
}

pub State is store.Tables

pub const database = saved_state.Database<State>.new()

pub State is saved_state.Stored {
  // This runs after every change, and nothing is saved if a rule is broken. It's also proved that
  // no change can break one.
  fn rules(before: State, after: State, edit tx: saved_state.Tx) {
    shelf_is_kept = after.shelf.all_old_rows(before.shelf, _ => false)
    kept_shelf = tx.keeps_rule("a ship on the shelf is never changed or removed", shelf_is_kept)
    proved require kept_shelf

    shelved_when_ready = after.shelf.all_changes(before.shelf, (number, _, exhibit) => {
      shown = exhibit else return true
      site = before.sites.get(number) else return false
      is_ready(site.berth) and is_plaque_of(shown, site.berth) and not after.sites.has(number)
    })

    kept_shelved_when_ready = tx.keeps_rule(
      "a ship is shelved whole and empty, under its builders' names",
      shelved_when_ready,
    )
    proved require kept_shelved_when_ready

    nobody_is_lost = after.sites.all_changes(before.sites, (_, was, site) => {
      site is not none or (was?.berth.inside.is_empty() else true)
    })

    kept_nobody_is_lost =
      tx.keeps_rule("no bottle leaves the yard with a worker in it", nobody_is_lost)
    proved require kept_nobody_is_lost

    passwords_are_kept = after.players.all_changes(before.players, (_, was, player) => {
      was is none or player?.password_hash == was?.password_hash
    })

    kept_passwords = tx.keeps_rule("a password is never changed or removed", passwords_are_kept)
    proved require kept_passwords

    films_are_kept = after.films.all_changes(before.films, (number, _, film) => {
      was = before.sites.get(number) else return false
      if after.sites.get(number) is some(site) { return film is not none and site.tugs > was.tugs }

      // The bottle has left the yard, and has a film only if that was for the shelf.
      (film is not none) == (after.shelf.has(number) and not before.shelf.has(number))
    })

    kept_films =
      tx.keeps_rule("a film only changes when its bottle is tugged or abandoned", films_are_kept)
    proved require kept_films

    holds_are_heeded = after.sites.all_changes(before.sites, (number, old_site, site) => {
      was = old_site else return true
      if not was.berth.is_held() { return true }
      if site is some(left) { return left.tugs == was.tugs }
      after.shelf.has(number) == before.shelf.has(number)
    })

    kept_holds = tx.keeps_rule("a held bottle is never tugged or shelved", holds_are_heeded)
    proved require kept_holds
  }
}

// Every part is connected to the hull, and all the workers are out.
fn is_ready(berth: Berth) -> Bool {
  berth.inside.is_empty() and berth.ship.parts.all((name, _) => berth.ship.joints.all.has(name))
}

fn is_plaque_of(exhibit: Exhibit, berth: Berth) -> Bool {
  exhibit.title == berth.title
    and exhibit.owner == berth.owner
    and exhibit.builders == berth.builders()
}

pub fn State.whereabouts(self, player: Str) -> Int? { @players.get(player)?.at }

pub fn State.current_site(self, player: Str) -> (Int, Site)? {
  number = try @whereabouts(player)
  (number, try @sites.get(number))
}

// The same, for a command that needs one.
pub fn State.site_at_hand(self, player: Str) -> (Int, Site) {
  @current_site(player)
    else fail Refusal("You aren't at an unfinished bottle. Begin one, or visit one in the yard.")
}

pub fn State.is_inside(self, player: Str) -> Bool {
  @current_site(player) is some((_, site)) and site.berth.inside.has(player)
}
