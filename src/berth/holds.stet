// The holds by which a crew keeps the giant away.
part of berth

fn Berth.hold(edit self, holder: Str) {
  proved require @crew.has(holder)

  if @holders.has(holder) { fail Refusal("You're holding the giant back already.") }
  @holders.push(holder)
}

fn Berth.release(edit self, by: Str, holder: Str) {
  if holder != by { @check_owner(by) }
  if not @holders.has(holder) { fail Refusal("{holder} has no hold on this bottle.") }
  @holders.retain(name => name != holder)
}

pub fn Berth.is_held(self) -> Bool { not @holders.is_empty() }

pub fn Berth.holder_names(self) -> Text { @holders.sorted().join(", ") }

spec fn Job.lifts_hold_of(self, name: Str, worker: Str) -> Bool {
  match self {
    :release(none) => name == worker
    :release(some(other)) | :dismiss(other) => name == other
    else => false
  }
}
