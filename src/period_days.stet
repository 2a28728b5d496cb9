// Takes a new closure or rest through every booked day. clearing.stet says what it makes of each.
import time
import ../share/clock { StableTime }
import ../share/meanings { is_cleared }
import ../share/period { Period }
import ../share/safety
import ../share/yard { Yard }
import ./clearing { Proposal }
import ./period_effects { Effects }
import ./state { Day, DayTable, bookings_in }

// Returns what it did to each day that changed. `yard` already has the period.
pub fn clear(
  edit days: DayTable,
  yard: Yard,
  proposal: Proposal,
  now: StableTime,
) -> List<Effects> {
  claim if succeeds {
    every date: time.Date { is_done(date, old days, days, yard, proposal.period, now) }
  }

  claim if succeeds { period_effects.list_all_changes(result, old days, days) }

  var changed = List<Effects>()
  dates = days.all().keys()
  for done, date in dates {
    invariant every other: time.Date {
      if dates[..done].has(other) {
        is_done(other, old days, days, yard, proposal.period, now)
      } else {
        identical(days.row(other), (old days).row(other))
      }
    }

    invariant period_effects.list_all_changes(changed, old days, days)

    if proposal.period.span_on(date) is none { continue }
    before = bookings_in(days, date)
    after = clearing.clear(yard, date, now.start_on(date), before, proposal) else continue
    changed.push(period_effects.of(date, proposal.period.subject, before, after))
    days.put(date, Day { bookings: after })
  }

  changed
}

// The day is as the period may leave it, and is safe if it has changed.
spec fn is_done(
  date: time.Date,
  before: DayTable,
  after: DayTable,
  yard: Yard,
  period: Period,
  now: StableTime,
) -> Bool {
  is_cleared(yard, period, date, bookings_in(before, date), bookings_in(after, date))
    and (identical(after.row(date), before.row(date))
      or (after.row(date) is some(day) and safety.is_safe(yard, day.bookings, now.start_on(date))))
}
