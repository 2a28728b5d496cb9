// What a plan does to one day's bookings. This refuses a plan that makes no sense, and leaves it to
// planning.stet to refuse one that isn't safe.
import calls
import time
import ../share/booking { Booking, bring_in }
import ../share/clock { Minute, Span, StableTime }
import ../share/meanings {
  Slot, adds_nothing_forbidden, books, is_as_asked, is_booked, is_lent, keeps_what_is_over,
}
import ../share/period { Overlap }
import ../share/plan { Favor, Plan }
import ../share/wording
import ../share/yard { HorseId, Yard }

// These keep one person from slowing down the checks that everyone's bookings wait for.
pub const most_days_ahead = 365
const most_bookings_for_a_horse = 24

// Returns what the plan would make of its first day.
pub fn outcome(yard: Yard, bookings: [Booking], plan: Plan, now: StableTime) -> List<Booking> {
  claim if succeeds { keeps_others(plan, bookings, result) }
  claim if succeeds { plan.change.fits(bookings, now.start_on(plan.date)) }
  claim if succeeds {
    keeps_what_is_over(now.start_on(plan.date), bookings, result)
  }

  claim if succeeds {
    is_as_asked(plan.change, plan.favor, now.start_on(plan.date), bookings, result)
  }

  claim if succeeds { adds_nothing_forbidden(yard, plan.date, bookings, result) }

  if plan.date < now.date { fail calls.invalid("That day has passed.") }
  if time.days_between(now.date, plan.date) > most_days_ahead {
    fail calls.invalid("You can book up to a year ahead.")
  }

  start = now.start_on(plan.date)
  var day: List<Booking> = copy bookings
  if plan.change.removed is some(booking) { remove(edit day, booking, start) }
  overlaps = overlaps_of(yard, plan, now)
  if not overlaps.is_empty() { fail calls.invalid(wording.overlaps_text(yard, overlaps)) }
  if plan.change.added is some(booking) { add(edit day, yard, booking, start) }
  if plan.change.removed is some(booking) { keep_what_has_happened(edit day, booking, start) }
  if plan.favor is some(favor) { grant(edit day, yard, favor, start) }
  day
}

// Where the plan asks for time on its first day that's within a closure or a rest.
pub fn overlaps_of(yard: Yard, plan: Plan, now: StableTime) -> List<Overlap> {
  period.overlaps(yard, plan.date, plan.wanted_from(now.start_on(plan.date)))
}

fn grant(edit day: List<Booking>, yard: Yard, favor: Favor, start: Minute) {
  claim if succeeds { changes_only(favor.horse, old day, day) }
  claim if succeeds { keeps_what_is_over(start, old day, day) }
  claim if succeeds { is_granted(favor, favor.spans, start, old day, day) }

  horse = favor.horse
  check_has_room(day, yard, horse)
  for done, wanted in favor.spans {
    invariant is_granted(favor, favor.spans[..done], start, old day, day)

    span = Span.between(max(wanted.from, start), wanted.to) else continue
    bring_in(edit day, horse, span)
    paddock = favor.paddock else continue
    add(edit day, yard, Booking.for_company(horse, paddock, span), start)
  }
}

fn remove(edit day: List<Booking>, booking: Booking, start: Minute) {
  claim if succeeds {
    (old day).has(booking) and booking.span.to > start and every other: Booking {
      day.has(other) == ((old day).has(other) and other != booking)
    }
  }

  if not day.has(booking) {
    fail calls.invalid("That booking has been changed or canceled since you opened it.")
  }

  if booking.span.to <= start { fail calls.invalid("That booking is already over.") }
  day.retain(other => other != booking)
}

// Puts back the first part of a booking that was removed while it was under way. If its replacement
// carries on from there, the two stay one booking.
fn keep_what_has_happened(edit day: List<Booking>, removed: Booking, start: Minute) {
  proved require removed.span.to > start
  claim changes_only(removed.horse, old day, day) and keeps_what_is_over(start, old day, day)
  claim every slot: Slot {
    is_booked(day, slot)
      == (is_booked(old day, slot) or (books(removed, slot) and slot.minute < start))
  }

  span = Span.between(removed.span.from, start) else return
  replacement = day.first_where(it => {
    it.horse == removed.horse and it.activity == removed.activity and it.span.from == start
  })

  if replacement is some(rest) {
    day.retain(other => other != rest)
    day.push(Booking { ..rest, span: Span { from: span.from, to: rest.span.to } })
  } else {
    day.push(Booking { ..removed, span })
  }
}

// A booking that should already have begun starts now.
pub fn add(edit day: List<Booking>, yard: Yard, wanted: Booking, start: Minute) {
  claim if succeeds { changes_only(wanted.horse, old day, day) }
  claim if succeeds { keeps_what_is_over(start, old day, day) }
  claim if succeeds {
    every slot: Slot {
      is_booked(day, slot)
        == (is_booked(old day, slot) or (books(wanted, slot) and slot.minute >= start))
    }
  }

  span = Span.between(max(wanted.span.from, start), wanted.span.to)
    else fail calls.invalid("That time has already passed.")
  booking = Booking { ..wanted, span }
  check_can_add(day, yard, booking)
  day.push(booking)
}

fn check_can_add(day: [Booking], yard: Yard, booking: Booking) {
  horse = yard.horses.get(booking.horse) else fail calls.not_found("There's no such horse.")
  if horse.has_left { fail calls.invalid("{horse.name} has left the stable.") }

  if booking.paddock() is some(id) {
    paddock = yard.paddocks.get(id) else fail calls.not_found("There's no such paddock.")
    if paddock.is_closed { fail calls.invalid("{paddock.name} is closed.") }
  }

  if day.first_where(other => other.clashes_with(booking)) is some(other) {
    what = if other.paddock() is some(id) { "in {yard.paddock_name(id)}" } else { "for a ride" }
    fail calls.invalid("{horse.name} is already booked {what}, {other.span.text()}.")
  }

  check_has_room(day, yard, booking.horse)
}

fn check_has_room(day: [Booking], yard: Yard, horse: HorseId) {
  if day.count(booking => booking.horse == horse) >= most_bookings_for_a_horse {
    fail calls.invalid("{yard.horse_name(horse)} has too many bookings that day.")
  }
}

// No horse's bookings differ but those that the plan names.
pub spec fn keeps_others(plan: Plan, before: [Booking], after: [Booking]) -> Bool {
  every booking: Booking {
    booking.horse == plan.change.horse
      or booking.horse == plan.favor?.horse
      or after.has(booking) == before.has(booking)
  }
}

spec fn changes_only(horse: HorseId, before: [Booking], after: [Booking]) -> Bool {
  every booking: Booking {
    booking.horse == horse or after.has(booking) == before.has(booking)
  }
}

spec fn is_granted(
  favor: Favor,
  spans: [Span],
  start: Int,
  before: [Booking],
  after: [Booking],
) -> Bool {
  every slot: Slot {
    is_booked(after, slot)
      == if slot.minute >= start and is_lent(favor.horse, spans, slot) {
        slot.activity is :turnout(paddock) and favor.paddock == paddock
      } else {
        is_booked(before, slot)
      }
  }
}
