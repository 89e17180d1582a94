import random
import ../samples { hull, ready_sloop }

test "designing, carrying, fastening and rigging each earn a place among the builders" {
  var berth = ready_sloop()
  for job in [Job.make("crate", hull("#")), :feed("crate")] { berth.work("ann", job) }

  berth.work("di", :climb_in)
  expect berth.builders() == ["ann", "bo", "cy"]

  deed = each(
    Job.make("raft", hull("#")),
    :move("crate", Cell(20, 9)),
    :fasten("crate", Cell(12, 1)),
    :tie("main", none, none, 0),
  )
  berth.work("di", deed)
  expect berth.builders() == ["ann", "bo", "cy", "di"]
}

// ## A ledger of a random crew's jobs

type Role = designer | feeder | carrier | fastener | rigger

// Keeps account of who has which role for each part, and of the slack that each was last given,
// from nothing but the jobs that were accepted.
fn note_credit(
  edit credits: Map<(Text, Role), Text>,
  edit given: thread.Slacks,
  worker: Str,
  job: Job,
) {
  match job {
    :make(part, _) => credits[(part, :designer)] = worker
    :feed(part) => credits[(part, :feeder)] = worker
    :move(part, _) => credits[(part, :carrier)] = worker
    :fasten(part, _) | :fasten_sail(part, _, _) => credits[(part, :fastener)] = worker
    :tie(part, _, _, slack) => {
      credits[(part, :rigger)] = worker
      given[part] = slack
    }
    :retie(slacks) => for part, slack in slacks {
      if given.get(part) != slack { credits[(part, :rigger)] = worker }
      given[part] = slack
    }
    :scrap(part) => credits.retain((key, _) => key.0 != part)
    :withdraw(part) => credits.retain((key, _) => key.0 != part or key.1 == :designer)
    :unfasten(part) => credits.retain((key, _) => key != (part, :fastener))
    :untie(part) => credits.retain((key, _) => key != (part, :rigger))
    :climb_in | :climb_out | :fetch(_) | :invite(_) | :dismiss(_) | :hold | :release(_) => {}
  }
}

test "whatever a crew does, the builders are those whose work is still in the ship" (seed: u32) {
  var rng = random.new(seed), credits = Map<(Text, Role), Text>(), given: thread.Slacks = Map()
  var berth = Berth("Muddle", Bottle.all[rng.below(3)], "ann")
  for _ in 0..100 {
    for job in random_jobs(edit rng, berth.ship) {
      // A hand is hired for each job, from so many that one's credit seldom hides another's.
      worker = "hand{rng.below(50)}"
      berth.work("ann", :invite(worker))
      if job.place() is :inside { berth.work(worker, :climb_in) }
      {
        berth.work(worker, job)
        note_credit(edit credits, edit given, worker, job)
      } catch _ {}

      berth.work("ann", :dismiss(worker))
      expect berth.builders() == Set.of(credits.values()).keys().sorted()
    }
  }
}
