// What a change to the bookings means, minute by minute. None of this runs. The code that edits a
// day is proved against it, so it mustn't call that code.
import time
import ./booking { Activity, Booking }
import ./clock { Span, StableTime }
import ./period { Period, Subject }
import ./plan { Change, Favor, Plan }
import ./yard { HorseId, Yard }

// One minute of one horse's ride, or of its time in one paddock.
pub data Slot { horse: HorseId, activity: Activity, minute: Int }

pub spec fn includes(span: Span, minute: Int) -> Bool { span.from <= minute < span.to }

pub spec fn books(booking: Booking, slot: Slot) -> Bool {
  booking.horse == slot.horse
    and booking.activity == slot.activity
    and includes(booking.span, slot.minute)
}

pub spec fn is_booked(day: [Booking], slot: Slot) -> Bool {
  any it in day { books(it, slot) }
}

// ## Plans

pub spec fn is_day_of(plan: Plan, date: time.Date) -> Bool {
  later = time.days_between(plan.date, date)
  match plan.repeat {
    :once => later == 0
    :week => 0 <= later < 7
    :month => 0 <= later < 28
    :weekly => 0 <= later < 12 * 7 and later % 7 == 0
  }
}

// One of a plan's days has become what it asks for. A later day may go without the favor.
pub spec fn is_as_planned(
  plan: Plan,
  date: time.Date,
  start: Int,
  before: [Booking],
  after: [Booking],
) -> Bool {
  // It's proved of one day. The proofs about many only pass it on, so they needn't search inside.
  opaque

  is_as_asked(plan.change, plan.favor, start, before, after)
    or (date != plan.date and is_as_asked(plan.change, none, start, before, after))
}

// Each minute before `start` is as it was, and each from then on is as the change and favor say.
pub spec fn is_as_asked(
  change: Change,
  favor: Favor?,
  start: Int,
  before: [Booking],
  after: [Booking],
) -> Bool {
  every slot: Slot {
    is_booked(after, slot)
      == if slot.minute < start {
        is_booked(before, slot)
      } else if favor is some(asked) and is_lent(asked.horse, asked.spans, slot) {
        slot.activity is :turnout(paddock) and asked.paddock == paddock
      } else {
        (change.added is some(added) and books(added, slot))
          or any it in before { it != change.removed and books(it, slot) }
      }
  }
}

// A favor decides its horse's paddock time during its spans, and leaves its rides alone.
pub spec fn is_lent(horse: HorseId, spans: [Span], slot: Slot) -> Bool {
  slot.horse == horse
    and slot.activity is not :ride
    and any span in spans { includes(span, slot.minute) }
}

// The favor's horse had this minute in a paddock and has lost it, and not because the change itself
// let it go.
pub spec fn is_taken_by_favor(plan: Plan, before: [Booking], after: [Booking], slot: Slot) -> Bool {
  is_let_go = (plan.change.removed is some(removed) and books(removed, slot))
    and not (plan.change.added is some(added) and books(added, slot))
  slot.horse == plan.favor?.horse
    and slot.activity is not :ride
    and is_booked(before, slot)
    and not is_booked(after, slot)
    and not is_let_go
}

// ## Periods

pub spec fn is_within(period: Period, date: time.Date, minute: Int) -> Bool {
  0 <= minute < 24 * 60
    and (date > period.from.date or (date == period.from.date and minute >= period.from.minute))
    and (date < period.to.date or (date == period.to.date and minute < period.to.minute))
}

pub spec fn forbids(period: Period, date: time.Date, slot: Slot) -> Bool {
  is_within(period, date, slot.minute) and is_about(period.subject, slot)
}

pub spec fn is_about(subject: Subject, slot: Slot) -> Bool {
  subject == :horse(slot.horse)
    or (slot.activity is :turnout(paddock) and subject == :paddock(paddock))
}

pub spec fn is_forbidden(yard: Yard, date: time.Date, slot: Slot) -> Bool {
  any _, period in yard.periods { forbids(period, date, slot) }
}

// No minute has been added that a closure or a rest forbids.
pub spec fn adds_nothing_forbidden(
  yard: Yard,
  date: time.Date,
  before: [Booking],
  after: [Booking],
) -> Bool {
  every slot: Slot {
    if is_booked(after, slot) and is_forbidden(yard, date, slot) { is_booked(before, slot) }
  }
}

// What setting a period may make of a day. Outside the period nothing differs, and whatever is
// booked was there before and isn't forbidden by it, or else is forbidden by no period at all.
pub spec fn is_cleared(
  yard: Yard,
  period: Period,
  date: time.Date,
  before: [Booking],
  after: [Booking],
) -> Bool {
  keeps_what_is_over(period.from.start_on(date), before, after) and every slot: Slot {
    (is_within(period, date, slot.minute) or is_booked(after, slot) == is_booked(before, slot))
      and (not is_booked(after, slot)
        or (is_booked(before, slot) and not forbids(period, date, slot))
        or not is_forbidden(yard, date, slot))
  }
}

// `part` is all of the period that's still to come, and no more.
pub spec fn is_to_come_of(whole: Period, now: StableTime, part: Period) -> Bool {
  part.subject == whole.subject and part.reason == whole.reason and every date: time.Date {
    every minute: Int {
      is_within(part, date, minute)
        == (is_within(whole, date, minute) and minute >= now.start_on(date))
    }
  }
}

// `part` is all of the period that has passed, and no more.
pub spec fn is_past_of(whole: Period, now: StableTime, part: Period?) -> Bool {
  (part is not some(kept) or (kept.subject == whole.subject and kept.reason == whole.reason))
    and every date: time.Date {
      every minute: Int {
        (part is some(left) and is_within(left, date, minute))
          == (is_within(whole, date, minute) and minute < now.start_on(date))
      }
    }
}

// ## The past

// The same booked minutes have happened after a change as before it. Each version of the day comes
// with its own first minute to come, since the change may be to the clock.
pub spec fn has_same_past(before: [Booking], was_start: Int, after: [Booking], start: Int) -> Bool {
  every slot: Slot {
    (slot.minute < was_start and is_booked(before, slot))
      == (slot.minute < start and is_booked(after, slot))
  }
}

// The same for a closure or a rest, which is none before it's set and once it has been removed. If
// any of it has passed, it keeps its subject and its reason too.
pub spec fn has_same_past_period(
  before: Period?,
  was: StableTime,
  after: Period?,
  now: StableTime,
) -> Bool {
  every date: time.Date {
    every minute: Int {
      if has_passed(before, was, date, minute) {
        has_passed(after, now, date, minute)
          and after?.subject == before?.subject
          and after?.reason == before?.reason
      } else {
        not has_passed(after, now, date, minute)
      }
    }
  }
}

spec fn has_passed(period: Period?, now: StableTime, date: time.Date, minute: Int) -> Bool {
  period is some(it) and is_within(it, date, minute) and minute < now.start_on(date)
}

// Each booking that's over is still there, with the same times and the same note.
pub spec fn keeps_what_is_over(start: Int, before: [Booking], after: [Booking]) -> Bool {
  every booking in before {
    if booking.span.to <= start { after.has(booking) }
  }
}

// Nothing has been added, and whatever has gone or changed was still to come.
pub spec fn only_loses_from(start: Int, before: [Booking], after: [Booking]) -> Bool {
  keeps_what_is_over(start, before, after) and every slot: Slot {
    is_booked(after, slot) == is_booked(before, slot)
      or (is_booked(before, slot) and slot.minute >= start)
  }
}
