// The commands that write. Each edits a draft of the State, which is discarded if it's refused.
import ./berth { Berth, Job }
import ./bottle { Bottle }
import ./command { Action }
import ./giant
import ./news { Notice }
import ./refusal { Refusal }
import ./talk
import ./state { Site, State }
import ./trial { Tried }
import ./views

// Each owner's quotas.
const max_unfinished = 3
const max_shelved = 1000

// Nobody but its crew can change a bottle, and only its owner can choose the crew or abandon it.
spec fn may_change(player: Str, was: Site, now: Site?) -> Bool {
  player == was.berth.owner
    or now is some(site)
      and if was.berth.crew.has(player) {
        site.berth.owner == was.berth.owner and site.berth.crew == was.berth.crew
      } else {
        identical(site, was)
      }
}

// Returns the reply.
pub fn run(edit state: State, player: Str, action: Action, now: Moment) -> Text {
  claim every number: Int {
    if (old state).sites.row(number) is some(was) {
      may_change(player, was, state.sites.row(number))
    }
  }

  // Only `begin` brings a bottle into the yard, and only one, so limiting that limits the shelf.
  claim every number: Int {
    if (old state).sites.row(number) is none and state.sites.row(number) is not none {
      action is :begin(_, _) and number == (old state).bottles_begun + 1
    }
  }

  // No command touches a film, except that an owner who abandons a bottle loses that one's.
  claim every number: Int {
    state.films.row(number) == (old state).films.row(number)
      or (action == :abandon(number)
        and (old state).sites.row(number)?.berth.owner == player
        and state.films.row(number) is none)
  }

  match action {
    :begin(kind, title) => begin(edit state, player, kind, title, now)
    :visit(number) => visit(edit state, player, number, now)
    :abandon(number) => abandon(edit state, player, number)
    :work(:invite(guest)) => invite(edit state, player, guest, now)
    :work(job) => {
      (number, site) = state.site_at_hand(player)
      work(edit state, number, site, player, job, now)
    }
    :keep(last_trial) => keep(edit state, player, last_trial, now)
    :say(text) => {
      lines = talk.lines(player, text)
      state.news.post(Notice { audience: :everyone, author: player, lines })
      lines.map(line => "{line}\n").join("")
    }
  }
}

fn begin(edit state: State, player: Str, kind: Bottle, title: Str, now: Moment) -> Text {
  if state.sites.count_by(it => it.owner, player) >= max_unfinished {
    fail Refusal("You have {max_unfinished} bottles already. Finish or abandon one first.")
  }

  if state.shelf.count_by(it => it.owner, player) >= max_shelved {
    fail Refusal("Your part of the shelf is full. Lend a hand in someone else's crew.")
  }

  state.bottles_begun += 1
  number = state.bottles_begun
  state.sites.insert(number, Site { berth: Berth(title, kind, player) })
  line = "{player} begins \"{title}\" in bottle {number}."
  state.news.tell(:everyone, player, line)
  visit(edit state, player, number, now)
}

fn visit(edit state: State, player: Str, number: Int, now: Moment) -> Text {
  if state.is_inside(player) {
    fail Refusal("You're inside a bottle. To climb out, type: out")
  }

  is_known = state.players.update(player, row => { row.at = number })
  if not is_known { panic("the gate only admits players who have signed up") }
  views.bottle(state, number, now)
}

fn abandon(edit state: State, player: Str, number: Int) -> Text {
  site = state.sites.get(number) else fail Refusal("There's no unfinished bottle {number}.")
  site.berth.check_owner(player)
  if site.berth.inside.first() is some(worker) { fail Refusal("{worker} is still inside.") }
  state.sites.remove(number)
  state.films.remove(number)
  line = "The giant sighs, and rinses out bottle {number}."
  state.news.tell(:at_bottle(number), player, line)
  "{line}\n"
}

fn keep(edit state: State, player: Str, last_trial: Tried?, now: Moment) -> Text {
  // It sets every slack that the trial named, at that trial's bottle, and changes nothing else of
  // that berth, nor any other.
  claim if succeeds {
    last_trial is some(trial)
      and state.sites.differs_only_at(old state.sites, trial.bottle)
      and (old state).sites.row(trial.bottle) is some(was)
      and state.sites.row(trial.bottle) is some(left)
      and left.berth.ship.is_retied(was.berth.ship, trial.slacks, player)
      and left.berth.differs_only_in_ship(was.berth)
  }

  // If it changes no slack, it changes nobody's credit.
  claim every number: Int {
    if (old state).sites.row(number) is some(was)
        and state.sites.row(number) is some(left)
        and every part, tied in was.berth.ship.threads {
          left.berth.ship.threads.get(part)?.slack == tied.slack
        } {
      every name: Text { left.berth.is_builder(name) == was.berth.is_builder(name) }
    }
  }

  claim if fails { identical(state, old state) }

  nothing = Refusal("There's nothing to keep. Try some slacks first.")
  tried = last_trial else fail nothing
  if tried.slacks.is_empty() or state.whereabouts(player) != tried.bottle { fail nothing }

  // The job checks the threads, but not for an outsider, who's also told of a lost one first.
  (number, site) = state.site_at_hand(player)
  if not site.berth.crew.has(player) { site.berth.ship.check_threads(tried.slacks.keys()) }
  work(edit state, number, site, player, :retie(tried.slacks), now)
}

fn invite(edit state: State, player: Str, guest: Str, now: Moment) -> Text {
  (number, site) = state.site_at_hand(player)
  if not state.players.has(guest) { fail Refusal("Nobody called {guest} works here.") }

  // If the job is refused, this is discarded with the rest of the draft.
  if state.whereabouts(guest) != number {
    invitation = "{player} takes you into a crew. To join them, type: visit {number}"
    state.news.tell(:player(guest), player, invitation)
  }

  work(edit state, number, site, player, :invite(guest), now)
}

// Every job ends here. `site` is the one that the player is at, and it's put back under `number`.
fn work(
  edit state: State,
  number: Int,
  take site: Site,
  player: Str,
  job: Job,
  now: Moment,
) -> Text {
  before = copy site.berth
  site.berth.work(player, job)
  giant.schedule(edit site, before, now)
  line = views.deed(player, job)
  state.news.tell(:at_bottle(number), player, line)
  reply = "{line}\n{views.outcome(site, job, now)}"
  state.sites.put(number, site)
  reply
}
