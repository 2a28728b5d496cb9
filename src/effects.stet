// What setting a period does to the bookings, as the manager is shown it and the owners are told.
// It's read off each day as it was and as it would be, so it can't leave anything out.
import calls
import time
import ../share/booking { Activity, Booking }
import ../share/clock { Span, joined }
import ../share/meanings { Slot, includes, is_booked }
import ../share/period { Subject }
import ../share/yard { HorseId }
import ./state { DayTable, bookings_in }

// Some of one horse's rides, or of its time in one paddock.
pub data Stretch { horse: HorseId, activity: Activity, spans: List<Span> }

// Time that moves is listed where it goes, and not as canceled. The paddock time that a substitute
// gives up is canceled.
pub data Effects {
  key date: time.Date,
  canceled: List<Stretch> = [],
  moved: List<Stretch> = [],
  lent: List<Stretch> = [],
}

pub fn of(date: time.Date, subject: Subject, before: [Booking], after: [Booking]) -> Effects {
  (lost, gained) = (missing(before, after), missing(after, before))
  match subject {
    :horse(_) => Effects { date, canceled: stretches(lost), lent: stretches(gained) }
    :paddock(closed) => {
      vacated = gained.map(it => Booking { ..it, activity: :turnout(closed) })
      Effects { date, canceled: stretches(missing(lost, vacated)), moved: stretches(gained) }
    }
  }
}

// The time that's booked in `day` and not in `other`.
fn missing(day: [Booking], other: [Booking]) -> List<Booking> {
  claim every slot: Slot {
    is_booked(result, slot) == (is_booked(day, slot) and not is_booked(other, slot))
  }

  day.flat_map(booking => {
    var spans: List<Span> = [booking.span]
    for it in other {
      if it.horse == booking.horse and it.activity == booking.activity {
        spans = spans.flat_map(span => span.without(it.span))
      }
    }

    spans.map(span => Booking { ..booking, span })
  })
}

fn stretches(bookings: [Booking]) -> List<Stretch> {
  claim every slot: Slot { lists(result, slot) == is_booked(bookings, slot) }

  var spans = Map<(HorseId, Activity), List<Span>>()
  for it in bookings {
    spans.get_or_insert((it.horse, it.activity), []).push(it.span)
  }

  spans.map(((horse, activity), theirs) => Stretch { horse, activity, spans: joined(theirs) })
}

// Someone may have booked since the manager looked. Less than was shown is fine, as when time
// passes.
pub fn check_were_shown(days: [Effects], shown: [Effects]) {
  for day in days {
    if not shown.any(seen => day.is_part_of(seen)) {
      fail calls.invalid(
        "This would change booked time in a way that you haven't been shown. Check the list, and save again."
      )
    }
  }
}

fn Effects.is_part_of(self, seen: Effects) -> Bool {
  @date == seen.date
    and is_among(@canceled, seen.canceled)
    and is_among(@moved, seen.moved)
    and is_among(@lent, seen.lent)
}

fn is_among(actual: [Stretch], seen: [Stretch]) -> Bool {
  claim if result {
    every slot: Slot {
      if lists(actual, slot) { lists(seen, slot) }
    }
  }

  actual.all(one => {
    seen.any(other => {
      other.horse == one.horse
        and other.activity == one.activity
        and one.spans.all(span => other.spans.any(it => it.within(span) == span))
    })
  })
}

spec fn lists(listed: [Stretch], slot: Slot) -> Bool {
  any it in listed {
    it.horse == slot.horse
      and it.activity == slot.activity
      and any span in it.spans { includes(span, slot.minute) }
  }
}
