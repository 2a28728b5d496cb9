// A stretch of time for which a paddock is closed, or a horse is on stall rest. Everyone at the
// stable sees every field.
import json { Json }
import time
import ./booking { Booking }
import ./clock { Span, StableTime }
import ./meanings { Slot, forbids, is_booked, is_forbidden, is_within }
import ./yard { HorseId, Note, PaddockId, Yard }

pub type Subject = paddock(PaddockId) | horse(HorseId)

// A closure also bars paddock time that would be spent on a ride.
pub fn Subject.bars(self, booking: Booking) -> Bool {
  match self {
    :paddock(id) => booking.activity == :turnout(id)
    :horse(id) => booking.horse == id
  }
}

// The role that someone had when they set a period.
pub type Setter = manager | owner

// Its times are those on the clock, whatever the zone. It includes the first and not the last.
pub data Period {
  subject: Subject,
  from: StableTime,
  to: StableTime,
  reason: Note = "",

  // The server fills this in, whatever a page sends. Older periods were all set by a manager.
  set_by: Setter = :manager,
}

pub Period is Json

pub fn Period.span_on(self, date: time.Date) -> Span? {
  claim every minute: Int {
    is_within(self, date, minute) == (result is some(span) and span.covers(minute))
  }

  Span.between(@from.start_on(date), @to.start_on(date))
}

pub fn Period.is_over(self, now: StableTime) -> Bool { not now.is_before(@to) }

// A time at which something is booked, and a period says that it can't be.
pub data Overlap { subject: Subject, span: Span }

pub fn overlaps(yard: Yard, date: time.Date, bookings: [Booking]) -> List<Overlap> {
  claim result.is_empty() == every slot: Slot {
    not (is_booked(bookings, slot) and is_forbidden(yard, date, slot))
  }

  var found = List<Overlap>()
  for _, period in yard.periods {
    invariant found.is_empty()
      == every id, it in yard.periods { _rest.has(id) or is_clear_of(it, date, bookings) }

    found += period.overlaps(date, bookings)
  }

  found
}

fn Period.overlaps(self, date: time.Date, bookings: [Booking]) -> List<Overlap> {
  claim result.is_empty() == is_clear_of(self, date, bookings)

  span = @span_on(date) else return []
  barred = bookings.filter(it => @subject.bars(it) and it.span.overlaps(span))
  prove every it in barred {
    slot = Slot { horse: it.horse, activity: it.activity, minute: max(it.span.from, span.from) }
    is_booked(bookings, slot) and forbids(self, date, slot)
  }

  barred.map(it => Overlap {
    subject: @subject,
    span: it.span.within(span) else panic("they overlap"),
  })
}

spec fn is_clear_of(period: Period, date: time.Date, bookings: [Booking]) -> Bool {
  every slot: Slot {
    not (is_booked(bookings, slot) and forbids(period, date, slot))
  }
}
