// The longer tests that `State.rules` makes.
import time
import server/private_rows { Private }
import ../share/booking { Activity, Booking }
import ../share/clock { Minute, StableTime }
import ../share/meanings { Slot, forbids, is_as_planned, is_booked, is_day_of }
import ../share/period { Period }
import ../share/safety
import ../share/yard { HorseId, Yard }
import ./planning
import ./state { DayTable, PeriodTable, Request, bookings_in }

pub fn all_are_safe(days: DayTable, yard: Yard, now: StableTime) -> Bool {
  claim result == every date: time.Date {
    if date >= now.date and days.row(date) is some(day) {
      safety.is_safe(yard, day.bookings, now.start_on(date))
    }
  }

  days.all().keys().all(date => {
    date < now.date or safety.is_safe(yard, bookings_in(days, date), now.start_on(date))
  })
}

pub fn is_clear(days: DayTable, yard: Yard, date: time.Date) -> Bool {
  period.overlaps(yard, date, bookings_in(days, date)).is_empty()
}

// Returns whether a row is missing, or else is a rest that an owner set for one of this owner's
// horses.
pub fn is_owners_rest(row: Period?, owner_id: Str, yard: Yard) -> Bool {
  Period { subject, set_by, .. } = row else return true
  set_by is :owner and subject is :horse(horse) and yard.horses.get(horse)?.owner_id == owner_id
}

// A minute is booked that the period with this id forbids.
pub spec fn is_breach(
  periods: PeriodTable,
  days: DayTable,
  id: Text,
  date: time.Date,
  slot: Slot,
) -> Bool {
  periods.row(id) is some(it)
    and forbids(it, date, slot)
    and is_booked(bookings_in(days, date), slot)
}

pub data DayEdit { date: time.Date, before: List<Booking>, after: List<Booking> }

pub fn DayEdit.changes_only_horses_of(self, owner_id: Str, yard: Yard) -> Bool {
  @before.all(it => @after.has(it) or yard.horses.get(it.horse)?.owner_id == owner_id)
    and @after.all(it => @before.has(it) or yard.horses.get(it.horse)?.owner_id == owner_id)
}

// Returns whether a day has changed in just the way that one horse's owner asked, at the word of
// the other's.
pub fn is_granted(
  stored: Private<Request>,
  helper_id: Str,
  yard: Yard,
  now: StableTime,
  day: DayEdit,
) -> Bool {
  request = stored.read(private_rows.read_as(stored.owner)) else return false
  plan = request.plan()
  plan.dates().has(day.date)
    and planning.possible_on(day.date, yard, day.before, plan, now) == day.after
    and yard.horses.get(request.change.horse)?.owner_id == stored.owner
    and yard.horses.get(request.favor.horse)?.owner_id == helper_id
}

// `possible_on` is also what saves a yes, so a slip in it would get past `is_granted`. This rules
// that out.
pub proof fn what_is_granted_was_asked_for(
  stored: Private<Request>,
  helper_id: Str,
  yard: Yard,
  now: StableTime,
  day: DayEdit,
) {
  require is_granted(stored, helper_id, yard, now, day)
  claim stored.read(private_rows.read_as(stored.owner)) is some(asked)
    and is_day_of(asked.plan(), day.date)
    and is_as_planned(asked.plan(), day.date, now.start_on(day.date), day.before, day.after)
}

// Returns whether the asker's own half of a request fits its first day.
pub fn is_possible(stored: Private<Request>, days: DayTable, now: StableTime) -> Bool {
  Request { date, change, .. } = stored.read(private_rows.read_as(stored.owner)) else return false
  start = now.start_on(date)
  days.read(date, day => change.fits(day.bookings, start)) else change.fits([], start)
}

// Returns whether two versions of a day have every horse doing the same until `minute`, and the
// bookings that were over by then are untouched.
pub fn agree_until(minute: Minute, before: [Booking], after: [Booking]) -> Bool {
  (was, now) = (history(before, minute), history(after, minute))
  was.all(it => now.has(it))
    and now.all(it => was.has(it))
    and before.all(it => it.span.to > minute or after.has(it))
}

// Returns whether just as much of each booking has happened by one clock as by the other.
pub fn clocks_agree(days: DayTable, a: StableTime, b: StableTime) -> Bool {
  days.all().keys().all(date => {
    bookings_in(days, date).all(it => {
      a.start_on(date).clamp(it.span.from, it.span.to)
        == b.start_on(date).clamp(it.span.from, it.span.to)
    })
  })
}

// The part of a closure or a rest that has passed, if any has.
pub fn past_part(row: Period?, now: StableTime) -> Period? {
  period = try row
  if not period.from.is_before(now) { return none }
  if period.is_over(now) { period } else { Period { ..period, to: now } }
}

fn history(bookings: [Booking], until: Minute) -> List<(HorseId, Activity, Minute, Minute)> {
  begun = bookings.filter(it => it.span.from < until)
  begun.map(it => (it.horse, it.activity, it.span.from, min(it.span.to, until)))
}
