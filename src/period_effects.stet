// What setting a period does to the bookings, as it's shown beforehand and the owners are told.
// It's read off each day as it was and as it would be, so it can't leave anything out.
import calls
import time
import ../share/booking { Activity, Booking }
import ../share/clock { Span, joined }
import ../share/meanings { Slot, books, includes, is_booked }
import ../share/period { Subject }
import ../share/yard { HorseId }
import ./state { DayTable, bookings_in }

// Some of one horse's rides, or of its time in one paddock.
pub data Stretch { horse: HorseId, activity: Activity, spans: List<Span> }

// Time that moves is listed where it goes, and not as canceled. The paddock time that a substitute
// gives up is canceled.
pub data Effects {
  key date: time.Date,
  canceled: List<Stretch> = [],
  moved: List<Stretch> = [],
  lent: List<Stretch> = [],
}

pub fn of(date: time.Date, subject: Subject, before: [Booking], after: [Booking]) -> Effects {
  claim result.date == date and accounts_for(result, before, after)

  (lost, gained) = (missing(before, after), missing(after, before))
  match subject {
    :horse(_) => Effects { date, canceled: stretches(lost), lent: stretches(gained) }
    :paddock(closed) => {
      vacated = gained.map(it => Booking { ..it, activity: :turnout(closed) })
      moved = stretches(gained)
      prove every it in gained {
        every minute: Int {
          if includes(it.span, minute) { has_moved(moved, after, it.horse, minute) }
        }
      } by {
        slot = Slot { horse: it.horse, activity: it.activity, minute }
        prove not includes(it.span, minute)
          or (is_booked(gained, slot) and is_booked(after, slot) and lists(moved, slot))
      }

      prove every slot: Slot {
        if is_booked(vacated, slot) { has_moved(moved, after, slot.horse, slot.minute) }
      }

      Effects { date, canceled: stretches(missing(lost, vacated)), moved }
    }
  }
}

// The time that's booked in `day` and not in `other`.
pub fn missing(day: [Booking], other: [Booking]) -> List<Booking> {
  claim every slot: Slot {
    is_booked(result, slot) == (is_booked(day, slot) and not is_booked(other, slot))
  }

  var found = List<Booking>()
  for done, booking in day {
    invariant every slot: Slot {
      is_booked(found, slot) == (is_booked(day[..done], slot) and not is_booked(other, slot))
    }

    found += missing_parts(booking, other)
  }

  found
}

fn missing_parts(booking: Booking, other: [Booking]) -> List<Booking> {
  claim every slot: Slot {
    is_booked(result, slot) == (books(booking, slot) and not is_booked(other, slot))
  }

  var spans: List<Span> = [booking.span]
  for done, it in other {
    invariant every minute: Int {
      slot = Slot { horse: booking.horse, activity: booking.activity, minute }
      spans.any(span => span.covers(minute))
        == (books(booking, slot) and not is_booked(other[..done], slot))
    }

    if it.horse == booking.horse and it.activity == booking.activity {
      spans = spans.flat_map(span => span.without(it.span))
    }
  }

  spans.map(span => Booking { ..booking, span })
}

fn stretches(bookings: [Booking]) -> List<Stretch> {
  claim every slot: Slot { lists(result, slot) or not is_booked(bookings, slot) }

  var spans = Map<(HorseId, Activity), List<Span>>()
  for done, it in bookings {
    invariant every earlier in bookings[..done] {
      spans.get((earlier.horse, earlier.activity)) is some(theirs) and theirs.has(earlier.span)
    }

    spans.get_or_insert((it.horse, it.activity), []).push(it.span)
  }

  spans.map(((horse, activity), theirs) => Stretch { horse, activity, spans: joined(theirs) })
}

// Someone may have booked since the list was shown. Less than was shown is fine, as when time
// passes.
pub fn check_were_shown(days: [Effects], shown: [Effects]) {
  claim if succeeds {
    every day in days {
      any seen in shown { says_as_much(seen, day) }
    }
  }

  for day in days {
    if not shown.any(seen => day.is_part_of(seen)) {
      fail calls.invalid(
        "This would change booked time in a way that you haven't been shown. Check the list, and save again."
      )
    }
  }
}

fn Effects.is_part_of(self, seen: Effects) -> Bool {
  claim if result { says_as_much(seen, self) }

  @date == seen.date
    and is_among(@canceled, seen.canceled)
    and is_among(@moved, seen.moved)
    and is_among(@lent, seen.lent)
}

fn is_among(actual: [Stretch], seen: [Stretch]) -> Bool {
  claim if result {
    every slot: Slot {
      if lists(actual, slot) { lists(seen, slot) }
    }
  }

  actual.all(one => {
    seen.any(other => {
      other.horse == one.horse
        and other.activity == one.activity
        and one.spans.all(span => other.spans.any(it => it.within(span) == span))
    })
  })
}

// Each day that differs at any minute is among `days`, with all that differs.
pub spec fn list_all_changes(days: [Effects], before: DayTable, after: DayTable) -> Bool {
  every date: time.Date {
    bookings_in(after, date) == bookings_in(before, date) or any day in days {
      day.date == date and accounts_for(day, bookings_in(before, date), bookings_in(after, date))
    }
  }
}

// A minute that goes is listed as canceled, or else as moved to where it now is. One that comes is
// listed as moved or lent.
pub spec fn accounts_for(day: Effects, before: [Booking], after: [Booking]) -> Bool {
  opaque

  every slot: Slot {
    if is_booked(before, slot) and not is_booked(after, slot) {
      lists(day.canceled, slot) or has_moved(day.moved, after, slot.horse, slot.minute)
    } else if is_booked(after, slot) and not is_booked(before, slot) {
      lists(day.moved, slot) or lists(day.lent, slot)
    }
  }
}

spec fn has_moved(moved: [Stretch], after: [Booking], horse: HorseId, minute: Int) -> Bool {
  any it in after {
    it.horse == horse
      and includes(it.span, minute)
      and lists(moved, Slot { horse, activity: it.activity, minute })
  }
}

spec fn says_as_much(seen: Effects, day: Effects) -> Bool {
  opaque

  seen.date == day.date and every slot: Slot {
    (lists(seen.canceled, slot) or not lists(day.canceled, slot))
      and (lists(seen.moved, slot) or not lists(day.moved, slot))
      and (lists(seen.lent, slot) or not lists(day.lent, slot))
  }
}

spec fn lists(listed: [Stretch], slot: Slot) -> Bool {
  any it in listed {
    it.horse == slot.horse
      and it.activity == slot.activity
      and any span in it.spans { includes(span, slot.minute) }
  }
}
