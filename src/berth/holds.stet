// The holds by which a crew keeps the giant away.
part of berth

fn Berth.hold(edit self, holder: Str) {
  proved require @crew.has(holder)

  if @holders.has(holder) { fail Refusal("You're holding the giant back already.") }
  @holders.push(holder)
}

fn Berth.release(edit self, by: Str, holder: Str) {
  if holder != by { @check_owner(by) }
  if not @holders.has(holder) { fail Refusal("{holder} has no hold on this bottle.") }
  @holders.retain(name => name != holder)
}

pub fn Berth.is_held(self) -> Bool { not @holders.is_empty() }

pub fn Berth.holder_names(self) -> Text { @holders.sorted().join(", ") }

// ## What every job keeps to

spec fn Berth.keeps_hold_rules(self, was: Berth, worker: Str, job: Job, is_done: Bool) -> Bool {
  // A hold lasts from when its holder puts it on until it's released or they're dismissed.
  holds_last = every name: Text {
    @holders.has(name)
      == if was.holders.has(name) {
        not (is_done and job.lifts_hold_of(name, worker))
      } else {
        is_done and job is :hold and name == worker
      }
  }

  // Only the owner can take away someone else's hold.
  are_lifted_by_right = every name in was.holders {
    @holders.has(name) or worker == name or worker == @owner
  }

  holds_last and are_lifted_by_right
}

spec fn Job.lifts_hold_of(self, name: Str, worker: Str) -> Bool {
  match self {
    :release(none) => name == worker
    :release(some(other)) | :dismiss(other) => name == other
    else => false
  }
}
