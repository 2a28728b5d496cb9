// What a new closure or rest makes of one day's bookings.
import time
import ../share/booking { Booking, bring_in }
import ../share/clock { Minute, Span }
import ../share/meanings { Slot, is_booked, is_cleared, is_forbidden, keeps_what_is_over }
import ../share/period { Period, Subject, overlaps }
import ../share/safety
import ../share/yard { HorseId, PaddockId, Yard }
import ./day_edits
import ./planning

// A closure may send the horses to another paddock, and a rest may have another horse stand in.
pub data Proposal { period: Period, move_to: PaddockId? = none, substitute: HorseId? = none }
  where if period.subject is :paddock(_) { substitute is none } else { move_to is none }

// A time when a horse would be alone.
pub data Gap { horse: HorseId, paddock: PaddockId, span: Span }

// Returns none if the period finds nothing booked that day. `yard` already has the period.
pub fn clear(
  yard: Yard,
  date: time.Date,
  start: Minute,
  before: [Booking],
  proposal: Proposal,
) -> List<Booking>? {
  claim if succeeds {
    is_cleared(yard, proposal.period, date, before, result else before)
  }

  claim if succeeds and result is some(after) { safety.is_safe(yard, after, start) }

  Proposal { period, move_to, substitute } = proposal
  span = try period.span_on(date)
  var day = try without(before, period.subject, span)
  gaps = gaps_in(yard, day, span)
  arrivals = match (period.subject, move_to, substitute) {
    (:paddock(_), some(paddock), _) => moves(before, period.subject, span, paddock)
    (:horse(resting), _, some(horse)) if may_stand_in(yard, horse, resting) => visits(horse, gaps)
    else => []
  }

  if not arrivals.is_empty()
      and with_arrivals(yard, date, day, arrivals) is some(helped)
      and safety.is_safe(yard, helped, start) {
    return helped
  }

  keep_in(edit day, gaps, span)

  // Only a day that was unsafe already can fail this, and mending that would reach outside the
  // period.
  planning.check_is_safe(yard, day, start)
  day
}

fn keep_in(edit day: List<Booking>, gaps: [Gap], span: Span) {
  proved require every gap in gaps { is_inside(gap.span, span) }
  claim only_loses_within(span, old day, day)

  for gap in gaps {
    invariant only_loses_within(span, old day, day)

    bring_in(edit day, gap.horse, gap.span)
  }
}

// Takes out what `subject` bars during `span`, or returns none if there's nothing to take.
pub fn without(day: [Booking], subject: Subject, span: Span) -> List<Booking>? {
  claim keeps_what_is_over(span.from, day, result else day)
  claim every slot: Slot {
    is_booked(result else day, slot)
      == (is_booked(day, slot)
        and not (meanings.is_about(subject, slot) and span.covers(slot.minute)))
  }

  if not day.any(it => subject.bars(it) and it.span.overlaps(span)) { return none }
  day.flat_map(booking => {
    if not subject.bars(booking) { return [copy booking] }
    booking.span.without(span).map(side => Booking { ..booking, span: side })
  })
}

// The time that a closure cancels, as it would be in another paddock.
fn moves(day: [Booking], subject: Subject, span: Span, paddock: PaddockId) -> List<Booking> {
  claim every it in result { is_inside(it.span, span) }

  day.filter(it => subject.bars(it)).filter_map(booking => {
    Booking { ..booking, activity: :turnout(paddock), span: try booking.span.within(span) }
  })
}

// An enemy of the resting horse would meet it at the gate.
pub fn may_stand_in(yard: Yard, horse: HorseId, resting: HorseId) -> Bool {
  horse != resting and not yard.are_enemies(horse, resting)
}

// The time that a substitute would spend with the lonely horses.
pub fn visits(horse: HorseId, gaps: [Gap]) -> List<Booking> {
  gaps.map(gap => Booking.for_company(horse, gap.paddock, gap.span))
}

// Books each arrival in place of any paddock time that its horse had then. Returns none if one
// can't be booked, and leaves it to the caller to see that the day is safe.
pub fn with_arrivals(
  yard: Yard,
  date: time.Date,
  before: [Booking],
  arrivals: [Booking],
) -> List<Booking>? {
  claim if result is some(after) { only_makes_way_for(arrivals, before, after) }
  claim if result is not none {
    every slot: Slot {
      not (is_booked(arrivals, slot) and is_forbidden(yard, date, slot))
    }
  }

  if not overlaps(yard, date, arrivals).is_empty() { return none }
  var day: List<Booking> = copy before
  for arrival in arrivals {
    invariant only_makes_way_for(arrivals, before, day)

    bring_in(edit day, arrival.horse, arrival.span)
    day_edits.add(edit day, yard, arrival, arrival.span.from) catch _ { return none }
  }

  day
}

// A horse that's alone is the last in its paddock, so bringing it in leaves no other alone.
pub fn gaps_in(yard: Yard, day: [Booking], span: Span) -> List<Gap> {
  claim every gap in result { is_inside(gap.span, span) }

  safety.problems(yard, day, span.from).filter_map(problem => {
    :alone(horse) = problem.hazard else return none
    Gap { horse, paddock: problem.paddock, span: try problem.span.within(span) }
  })
}

spec fn is_inside(part: Span, whole: Span) -> Bool {
  whole.from <= part.from and part.to <= whole.to
}

spec fn only_loses_within(span: Span, before: [Booking], after: [Booking]) -> Bool {
  keeps_what_is_over(span.from, before, after) and every slot: Slot {
    is_booked(after, slot) == is_booked(before, slot)
      or (is_booked(before, slot) and span.covers(slot.minute))
  }
}

// Nothing is added but the arrivals, and nothing goes but while one of them lasts.
spec fn only_makes_way_for(arrivals: [Booking], before: [Booking], after: [Booking]) -> Bool {
  (every booking in before {
    after.has(booking) or any it in arrivals { it.span.from < booking.span.to }
  })
    and every slot: Slot {
      is_booked(after, slot) == is_booked(before, slot)
        or is_booked(arrivals, slot)
        or (is_booked(before, slot) and any it in arrivals { it.span.covers(slot.minute) })
    }
}
