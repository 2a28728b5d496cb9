// What a new closure or rest makes of one day's bookings.
import time
import ../share/booking { Booking, bring_in }
import ../share/clock { Minute, Span }
import ../share/meanings { Slot, forbids, includes, is_booked, is_within, keeps_what_is_over }
import ../share/period { Period, Subject, overlaps }
import ../share/safety
import ../share/yard { HorseId, PaddockId, Yard }
import ./day_edits
import ./planning

// A closure may send the horses to another paddock.
pub data Proposal { period: Period, move_to: PaddockId? = none }
  where move_to is none or period.subject is :paddock(_)

// A time when a horse would be alone.
data Gap { horse: HorseId, paddock: PaddockId, span: Span }

// Returns none if the period finds nothing booked that day. `yard` already has the period.
pub fn clear(
  yard: Yard,
  date: time.Date,
  start: Minute,
  before: [Booking],
  proposal: Proposal,
) -> List<Booking>? {
  Proposal { period, move_to } = proposal
  span = try period.span_on(date)
  var day = try without(before, period.subject, span)
  if move_to is some(paddock)
      and with_arrivals(yard, date, day, moves(before, period.subject, span, paddock)) is some(moved)
      and safety.is_safe(yard, moved, start) {
    return moved
  }

  for gap in gaps_in(yard, day, span) { bring_in(edit day, gap.horse, gap.span) }

  // Only a day that was unsafe already can fail this, and mending that would reach outside the
  // period.
  planning.check_is_safe(yard, day, start)
  day
}

// Takes out what `subject` bars during `span`, or returns none if there's nothing to take.
fn without(day: [Booking], subject: Subject, span: Span) -> List<Booking>? {
  if not day.any(it => subject.bars(it) and it.span.overlaps(span)) { return none }
  day.flat_map(booking => {
    if not subject.bars(booking) { return [copy booking] }
    booking.span.without(span).map(side => Booking { ..booking, span: side })
  })
}

// The time that a closure cancels, as it would be in another paddock.
fn moves(day: [Booking], subject: Subject, span: Span, paddock: PaddockId) -> List<Booking> {
  day.filter(it => subject.bars(it)).filter_map(booking => {
    Booking { ..booking, activity: :turnout(paddock), span: try booking.span.within(span) }
  })
}

// Books each arrival in place of any paddock time that its horse had then. Returns none if one
// can't be booked, and leaves it to the caller to see that the day is safe.
fn with_arrivals(
  yard: Yard,
  date: time.Date,
  before: [Booking],
  arrivals: [Booking],
) -> List<Booking>? {
  if not overlaps(yard, date, arrivals).is_empty() { return none }
  var day: List<Booking> = copy before
  for arrival in arrivals {
    bring_in(edit day, arrival.horse, arrival.span)
    day_edits.add(edit day, yard, arrival, arrival.span.from) catch _ { return none }
  }

  day
}

// A horse that's alone is the last in its paddock, so bringing it in leaves no other alone.
fn gaps_in(yard: Yard, day: [Booking], span: Span) -> List<Gap> {
  safety.problems(yard, day, span.from).filter_map(problem => {
    :alone(horse) = problem.hazard else return none
    Gap { horse, paddock: problem.paddock, span: try problem.span.within(span) }
  })
}
