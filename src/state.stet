// The stored data, and the rules that every change to it has to follow.
import server/saved_state
import server/store
import ./berth { Berth }
import ./news { News }

// `at` is the number of the bottle that the player last began or visited.
pub data Player { password_hash: Text, at: Int? = none }

// A bottle that's being worked on.
pub data Site { berth: Berth }

pub data SiteIndexes { owner: store.Index<Text> }

pub SiteIndexes is store.Indexes<Int, Site> {
  fn add_keys(edit self, _number: Int, site: Site) { @owner.add(site.berth.owner) }
}

pub type State {
  pub players: store.Table<Text, Player> = store.Table(),
  pub bottles_begun: Int = 0,
  pub sites: store.Table<Int, Site, store.InMemory, SiteIndexes> = store.Table(),
  pub news: News = News(),
}

pub State is store.Tables

pub const database = saved_state.Database<State>.new()

pub State is saved_state.Stored {
  fn rules(_before: State, _after: State, edit _tx: saved_state.Tx) {}
}

pub fn State.whereabouts(self, player: Str) -> Int? { @players.get(player)?.at }
