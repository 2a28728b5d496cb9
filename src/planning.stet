// Works out what a plan would make of a day, and refuses one that makes no sense or isn't safe.
import calls
import time
import ../share/booking { Booking, bring_in }
import ../share/clock { Minute, Span, StableTime }
import ../share/plan { Favor, Plan }
import ../share/safety
import ../share/wording
import ../share/yard { HorseId, Yard }
import ./state { Day, DayTable, bookings_in }

// These keep one person from slowing down the checks that everyone's bookings wait for.
const most_days_ahead = 365
const most_bookings_for_a_horse = 24

// Saves the plan, or fails if its first day won't do. Returns the later days that had to be
// skipped.
pub fn carry_out(edit days: DayTable, yard: Yard, plan: Plan, now: StableTime) -> List<time.Date> {
  claim if succeeds {
    every date: time.Date { is_carried_out(date, old days, days, yard, plan, now) }
  }

  _ = safe_outcome(yard, bookings_in(days, plan.date), plan, now)
  before = copy days
  var skipped = List<time.Date>()
  for date in plan.dates() {
    invariant every day: time.Date { is_carried_out(day, before, days, yard, plan, now) }

    match possible_on(date, yard, bookings_in(before, date), plan, now) {
      some(bookings) => days.put(date, Day { bookings })
      none => skipped.push(date)
    }
  }

  skipped
}

spec fn is_carried_out(
  date: time.Date,
  before: DayTable,
  after: DayTable,
  yard: Yard,
  plan: Plan,
  now: StableTime,
) -> Bool {
  identical(after.row(date), before.row(date))
    or (after.row(date) is some(day)
      and plan.dates().has(date)
      and possible_on(date, yard, bookings_in(before, date), plan, now) == day.bookings
      and safety.is_safe(yard, day.bookings, now.start_on(date))
      and keeps_others(plan, bookings_in(before, date), day.bookings))
}

// No horse's bookings differ but those that the plan names.
spec fn keeps_others(plan: Plan, before: [Booking], after: [Booking]) -> Bool {
  every booking: Booking {
    plan.is_about(booking.horse) or after.has(booking) == before.has(booking)
  }
}

spec fn changes_only(horse: HorseId, before: [Booking], after: [Booking]) -> Bool {
  every booking: Booking {
    booking.horse == horse or after.has(booking) == before.has(booking)
  }
}

pub fn possible_on(
  date: time.Date,
  yard: Yard,
  bookings: [Booking],
  plan: Plan,
  now: StableTime,
) -> List<Booking>? {
  claim if result is some(after) {
    safety.is_safe(yard, after, now.start_on(date)) and keeps_others(plan, bookings, after)
  }

  safe_outcome_on(date, yard, bookings, plan, now) catch _ { return none }
}

// Returns the first day's bookings once the plan has been carried out.
pub fn safe_outcome(yard: Yard, bookings: [Booking], plan: Plan, now: StableTime) -> List<Booking> {
  start = now.start_on(plan.date)
  after = outcome(yard, bookings, plan, now)
  if not safety.is_safe(yard, after, start) {
    problems = safety.problems(yard, after, start)
    fail calls.invalid(problems.map(problem => wording.problem_text(yard, problem)).join(" "))
  }

  after
}

// The same for any of the plan's days. After the first, a favor is only called on where it's
// needed.
pub fn safe_outcome_on(
  date: time.Date,
  yard: Yard,
  bookings: [Booking],
  plan: Plan,
  now: StableTime,
) -> List<Booking> {
  if date == plan.date { return safe_outcome(yard, bookings, plan, now) }
  if plan.change.removed is some(booking) and not bookings.has(booking) {
    fail calls.invalid("It doesn't have the same booking.")
  }

  safe_outcome(yard, bookings, Plan { date, change: plan.change }, now) catch _ {
    safe_outcome(yard, bookings, Plan { ..plan, date }, now)
  }
}

// Returns what the plan would make of its first day, whether or not that's safe.
pub fn outcome(yard: Yard, bookings: [Booking], plan: Plan, now: StableTime) -> List<Booking> {
  claim if succeeds { keeps_others(plan, bookings, result) }

  if plan.date < now.date { fail calls.invalid("That day has passed.") }
  if time.days_between(now.date, plan.date) > most_days_ahead {
    fail calls.invalid("You can book up to a year ahead.")
  }

  start = now.start_on(plan.date)
  var day: List<Booking> = copy bookings
  if plan.change.removed is some(booking) { remove(edit day, booking, start) }
  if plan.change.added is some(booking) { add(edit day, yard, booking, start) }
  if plan.favor is some(favor) { grant(edit day, yard, favor, start) }
  day
}

fn grant(edit day: List<Booking>, yard: Yard, favor: Favor, start: Minute) {
  claim if succeeds { changes_only(favor.horse, old day, day) }

  horse = favor.horse
  check_has_room(day, yard, horse)
  for wanted in favor.spans {
    span = Span.between(max(wanted.from, start), wanted.to) else continue
    bring_in(edit day, horse, span)
    paddock = favor.paddock else continue
    add(
      edit day,
      yard,
      Booking { horse, activity: :turnout(paddock), span, note: "For company" },
      start,
    )
  }
}

// A booking that's under way keeps the part that has happened.
fn remove(edit day: List<Booking>, booking: Booking, start: Minute) {
  claim if succeeds { changes_only(booking.horse, old day, day) }

  if not day.has(booking) {
    fail calls.invalid("That booking has been changed or canceled since you opened it.")
  }

  if booking.span.to <= start { fail calls.invalid("That booking is already over.") }
  day.retain(other => other != booking)
  if Span.between(booking.span.from, start) is some(span) { day.push(Booking { ..booking, span }) }
}

// A booking that should already have begun starts now.
fn add(edit day: List<Booking>, yard: Yard, wanted: Booking, start: Minute) {
  claim if succeeds { changes_only(wanted.horse, old day, day) }

  span = Span.between(max(wanted.span.from, start), wanted.span.to)
    else fail calls.invalid("That time has already passed.")
  var booking = Booking { ..wanted, span }
  check_can_add(day, yard, booking)

  // If it carries on from one that was under way, the two stay one booking.
  stump = day.first_where(it => {
    it.horse == booking.horse and it.activity == booking.activity and it.span.to == start
  })

  if span.from == start and stump is some(earlier) {
    booking.span = Span { from: earlier.span.from, to: span.to }
    day.retain(other => other != earlier)
  }

  day.push(booking)
}

fn check_can_add(day: [Booking], yard: Yard, booking: Booking) {
  horse = yard.horses.get(booking.horse) else fail calls.not_found("There's no such horse.")
  if horse.has_left { fail calls.invalid("{horse.name} has left the stable.") }

  if booking.paddock() is some(id) {
    paddock = yard.paddocks.get(id) else fail calls.not_found("There's no such paddock.")
    if paddock.is_closed { fail calls.invalid("{paddock.name} is closed.") }
  }

  if day.first_where(other => other.clashes_with(booking)) is some(other) {
    what = if other.paddock() is some(id) { "in {yard.paddock_name(id)}" } else { "for a ride" }
    fail calls.invalid("{horse.name} is already booked {what}, {other.span.text()}.")
  }

  check_has_room(day, yard, booking.horse)
}

fn check_has_room(day: [Booking], yard: Yard, horse: HorseId) {
  if day.count(booking => booking.horse == horse) >= most_bookings_for_a_horse {
    fail calls.invalid("{yard.horse_name(horse)} has too many bookings that day.")
  }
}
