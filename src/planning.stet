// Carries out a plan on each of its days, but only where that leaves the day safe.
import calls
import time
import ../share/booking { Booking }
import ../share/clock { Minute, StableTime }
import ../share/meanings { adds_nothing_forbidden, is_as_planned, is_day_of, keeps_what_is_over }
import ../share/plan { Plan }
import ../share/safety
import ../share/wording
import ../share/yard { Yard }
import ./day_edits { keeps_others, outcome }
import ./state { Day, DayTable, bookings_in }

// Saves the plan, or fails if its first day won't do. Returns the later days that had to be
// skipped.
pub fn carry_out(edit days: DayTable, yard: Yard, plan: Plan, now: StableTime) -> List<time.Date> {
  claim if succeeds {
    every date: time.Date { is_carried_out(date, old days, days, yard, plan, now) }
  }

  claim if succeeds { is_saved(plan, result, now, old days, days) }
  claim if succeeds {
    plan.change.fits(bookings_in(old days, plan.date), now.start_on(plan.date))
  }

  _ = safe_outcome(yard, bookings_in(days, plan.date), plan, now)
  before = copy days
  var skipped = List<time.Date>()
  dates = plan.dates()
  for done, date in dates {
    invariant every day: time.Date { is_carried_out(day, before, days, yard, plan, now) }
    invariant every day: time.Date {
      (was, made) =
        (bookings_in(before, day), possible_on(day, yard, bookings_in(before, day), plan, now))
      skipped.has(day) == (dates[..done].has(day) and made is none)
        and bookings_in(days, day) == if dates[..done].has(day) { made else was } else { was }
    }

    match possible_on(date, yard, bookings_in(before, date), plan, now) {
      some(bookings) => days.put(date, Day { bookings })
      none => skipped.push(date)
    }
  }

  skipped
}

// The plan's first day has become what it asks for, and so has each later one that wasn't skipped.
// No other day has changed.
pub spec fn is_saved(
  plan: Plan,
  skipped: [time.Date],
  now: StableTime,
  before: DayTable,
  after: DayTable,
) -> Bool {
  // A save and a yes only pass this on from `carry_out`, so their proofs needn't search inside.
  opaque

  not skipped.has(plan.date) and every date: time.Date {
    if is_day_of(plan, date) and not skipped.has(date) {
      is_as_planned(
        plan,
        date,
        now.start_on(date),
        bookings_in(before, date),
        bookings_in(after, date),
      )
    } else {
      bookings_in(after, date) == bookings_in(before, date)
    }
  }
}

// Each day is either as it was, or is one of the plan's and has safely become what that asks for.
spec fn is_carried_out(
  date: time.Date,
  before: DayTable,
  after: DayTable,
  yard: Yard,
  plan: Plan,
  now: StableTime,
) -> Bool {
  identical(after.row(date), before.row(date))
    or (after.row(date) is some(day)
      and plan.dates().has(date)
      and possible_on(date, yard, bookings_in(before, date), plan, now) == day.bookings
      and safety.is_safe(yard, day.bookings, now.start_on(date))
      and adds_nothing_forbidden(yard, date, bookings_in(before, date), day.bookings)
      and keeps_others(plan, bookings_in(before, date), day.bookings))
}

// What the plan makes of one of its days, or none if that day has to be skipped.
pub fn possible_on(
  date: time.Date,
  yard: Yard,
  bookings: [Booking],
  plan: Plan,
  now: StableTime,
) -> List<Booking>? {
  claim if result is some(after) {
    safety.is_safe(yard, after, now.start_on(date)) and keeps_others(plan, bookings, after)
  }

  claim if result is some(after) {
    is_as_planned(plan, date, now.start_on(date), bookings, after)
      and keeps_what_is_over(now.start_on(date), bookings, after)
  }

  claim if result is some(after) { adds_nothing_forbidden(yard, date, bookings, after) }

  safe_outcome_on(date, yard, bookings, plan, now) catch _ { return none }
}

// Returns the first day's bookings once the plan has been carried out.
pub fn safe_outcome(yard: Yard, bookings: [Booking], plan: Plan, now: StableTime) -> List<Booking> {
  after = outcome(yard, bookings, plan, now)
  check_is_safe(yard, after, now.start_on(plan.date))
  after
}

// Returns what the plan safely makes of any of its days. After the first, a favor is only called on
// where it's needed.
pub fn safe_outcome_on(
  date: time.Date,
  yard: Yard,
  bookings: [Booking],
  plan: Plan,
  now: StableTime,
) -> List<Booking> {
  if date == plan.date { return safe_outcome(yard, bookings, plan, now) }
  if plan.change.removed is some(booking) and not bookings.has(booking) {
    fail calls.invalid("It doesn't have the same booking.")
  }

  safe_outcome(yard, bookings, Plan { date, change: plan.change }, now) catch _ {
    safe_outcome(yard, bookings, Plan { ..plan, date }, now)
  }
}

pub fn check_is_safe(yard: Yard, bookings: [Booking], start: Minute) {
  if safety.is_safe(yard, bookings, start) { return }
  problems = safety.problems(yard, bookings, start)
  fail calls.invalid(problems.map(problem => wording.problem_text(yard, problem)).join(" "))
}
