// What a new closure or rest makes of one day's bookings.
import time
import ../share/booking { Booking, bring_in }
import ../share/clock { Minute, Span }
import ../share/meanings { Slot, forbids, includes, is_booked, is_within, keeps_what_is_over }
import ../share/period { Period, Subject }
import ../share/safety
import ../share/yard { HorseId, PaddockId, Yard }
import ./planning

// A time when a horse would be alone.
data Gap { horse: HorseId, paddock: PaddockId, span: Span }

// Returns none if the period finds nothing booked that day. `yard` already has the period.
pub fn clear(
  yard: Yard,
  date: time.Date,
  start: Minute,
  before: [Booking],
  period: Period,
) -> List<Booking>? {
  span = try period.span_on(date)
  var day = try without(before, period.subject, span)
  for gap in gaps_in(yard, day, span) { bring_in(edit day, gap.horse, gap.span) }

  // Only a day that was unsafe already can fail this, and mending that would reach outside the
  // period.
  planning.check_is_safe(yard, day, start)
  day
}

// Takes out what `subject` bars during `span`, or returns none if there's nothing to take.
fn without(day: [Booking], subject: Subject, span: Span) -> List<Booking>? {
  if not day.any(it => subject.bars(it) and it.span.overlaps(span)) { return none }
  day.flat_map(booking => {
    if not subject.bars(booking) { return [copy booking] }
    booking.span.without(span).map(side => Booking { ..booking, span: side })
  })
}

// A horse that's alone is the last in its paddock, so bringing it in leaves no other alone.
fn gaps_in(yard: Yard, day: [Booking], span: Span) -> List<Gap> {
  safety.problems(yard, day, span.from).filter_map(problem => {
    :alone(horse) = problem.hazard else return none
    Gap { horse, paddock: problem.paddock, span: try problem.span.within(span) }
  })
}
