// The tests that `State.rules` makes. Mutations don't decide by these, so that one slip can't get
// past both.
import time
import server/store
import ../share/booking { Activity, Booking }
import ../share/clock { Minute, StableTime }
import ../share/safety
import ../share/yard { HorseId, Yard }
import ./state { Day }

pub fn all_are_safe(days: store.Table<time.Date, Day>, yard: Yard, now: StableTime) -> Bool {
  for row in days.all().from(now.date) {
    if not safety.is_safe(yard, row.value().bookings, now.start_on(row.key())) { return false }
  }

  true
}

pub fn changes_only_horses_of(
  owner_id: Str,
  yard: Yard,
  before: [Booking],
  after: [Booking],
) -> Bool {
  before.all(it => after.has(it) or yard.horses.get(it.horse)?.owner_id == owner_id)
    and after.all(it => before.has(it) or yard.horses.get(it.horse)?.owner_id == owner_id)
}

// Returns whether two versions of a day have every horse doing the same until `minute`.
pub fn agree_until(minute: Minute, before: [Booking], after: [Booking]) -> Bool {
  (was, now) = (history(before, minute), history(after, minute))
  was.all(it => now.has(it)) and now.all(it => was.has(it))
}

fn history(bookings: [Booking], until: Minute) -> List<(HorseId, Activity, Minute, Minute)> {
  begun = bookings.filter(it => it.span.from < until)
  begun.map(it => (it.horse, it.activity, it.span.from, min(it.span.to, until)))
}
