// The giant's rounds. He tugs on every half minute, and shelves the ships that are finished.
import ./berth { Berth }
import ./film
import ./picture
import ./state { Exhibit, Site, State }
import ./tug

pub const interval = 30s

fn next_tug(now: Moment) -> Moment {
  Moment.from_ms((now.ms().floor_div(interval.ms()) + 1) * interval.ms())
}

// Call this after each job. A raising depends only on the ship, so the giant passes over a bottle
// until its ship changes, its last worker comes out or its last hold goes.
pub fn schedule(edit site: Site, before: Berth, now: Moment) {
  has_emptied = site.berth.inside.is_empty() and not before.inside.is_empty()
  if site.berth.ship.threads.is_empty() {
    site.tug_at = none
  } else if before.is_held() and not site.berth.is_held() {
    site.tug_at = next_tug(now)
  } else if site.tug_at is none and (has_emptied or site.berth.ship != before.ship) {
    site.tug_at = next_tug(now)
  }
}

pub fn tug_bottle(edit state: State, number: Int, now: Moment) {
  // He shelves an unheld ship exactly if his tug finishes it, and leaves any other as it was.
  claim if (old state).sites.row(number) is some(was) {
    if not was.berth.is_held() and was.berth.is_finished_by(tug.play(was.berth.ship)) {
      state.shelf.row(number) is not none
    } else {
      identical(state.shelf, old state.shelf)
        and state.sites.row(number) is some(left)
        and identical(left.berth, was.berth)
    }
  }

  // He touches no other bottle, or its film.
  claim state.sites.differs_only_at(old state.sites, number)
  claim state.films.differs_only_at(old state.films, number)

  var site = state.sites.get(number) else panic("a bottle that's due is in the yard")
  site.tug_at = none
  if site.berth.is_held() { return state.sites.put(number, site) }

  site.tugs += 1
  raising = tug.play(site.berth.ship)
  hindrances = site.berth.hindrances(raising)
  footage = film.shoot(raising, hindrances)
  state.films.put(number, footage)
  line = "The floor shakes. The giant gathers the threads of bottle {number}, and tugs."
  state.news.tell(:at_bottle(number), none, line, Frozen.of(footage))

  if hindrances.is_empty() {
    shelve(edit state, number, site, raising, now)
  } else {
    state.sites.put(number, site)
  }
}

fn shelve(edit state: State, number: Int, site: Site, raising: tug.Raising, now: Moment) {
  // A ship is finished only when every part is connected to the hull and all the workers are out.
  proved require every name, _ in site.berth.ship.parts { site.berth.ship.joints.all.has(name) }
  proved require site.berth.inside.is_empty() and raising.snag is none

  // All of it is behind the cork.
  proved require raising.end.is_in_bottle()

  exhibit = Exhibit {
    title: site.berth.title,
    owner: site.berth.owner,
    builders: site.berth.builders(),
    parts: site.berth.ship.parts.size,
    tugs: site.tugs,
    finished: now,
    picture: picture.draw(raising.end, picture.Extras { is_corked: true }),
  }

  line =
    "The giant shelves \"{exhibit.title}\", by {exhibit.builders.join(", ")}. Type: look {number}"
  state.news.tell(:everyone, none, line)
  state.sites.remove(number)
  state.shelf.insert(number, exhibit)
}

expect next_tug(Moment.from_seconds(each(60, 61, 89))) == Moment.from_seconds(90)
