// Three kinds of change take booked time that they weren't asked to take. For each, the page shows
// a list of that time and sends it back with the save, which is refused if it would do more.
//
// The lists differ in what a line has to match, since each says what its reader has to know:
// - edit_effects.stet, for a manager's edit: the day and the horse.
// - period_effects.stet, for a closure or a rest: the day, the horse, the ride or the paddock, and
//   whether the time is canceled, moved or lent.
// - favor_effects.stet, for a favor, which has one horse: the day, the paddock and the note.
import calls
import ../share/booking { Booking }
import ../share/clock { Span }
import ../share/meanings { Slot, books, is_booked }

pub trait Line {
  // Whether someone who has seen that line has been told all that this one says.
  is_part_of(self, seen: Self) -> Bool
}

// Someone may have booked since the list was shown. Less than was shown is fine, as when time
// passes.
pub fn check<T: Line>(actual: [T], shown: [T], refusal: Str) {
  claim succeeds == every line in actual {
    any seen in shown { line.is_part_of(seen) }
  }

  if not has_all(shown, actual) { fail calls.invalid(refusal) }
}

pub fn has_all<T: Line>(shown: [T], actual: [T]) -> Bool {
  actual.all(line => shown.any(seen => line.is_part_of(seen)))
}

// Each span has to be within a single one of those that were shown.
pub fn has_spans(shown: [Span], actual: [Span]) -> Bool {
  actual.all(span => shown.any(seen => seen.contains(span)))
}

// The time that's booked in `day` and not in `other`.
pub fn missing(day: [Booking], other: [Booking]) -> List<Booking> {
  claim every slot: Slot {
    is_booked(result, slot) == (is_booked(day, slot) and not is_booked(other, slot))
  }

  var found = List<Booking>()
  for done, booking in day {
    invariant every slot: Slot {
      is_booked(found, slot) == (is_booked(day[..done], slot) and not is_booked(other, slot))
    }

    found += missing_parts(booking, other)
  }

  found
}

fn missing_parts(booking: Booking, other: [Booking]) -> List<Booking> {
  claim every slot: Slot {
    is_booked(result, slot) == (books(booking, slot) and not is_booked(other, slot))
  }

  var spans: List<Span> = [booking.span]
  for done, it in other {
    invariant every minute: Int {
      slot = Slot { horse: booking.horse, activity: booking.activity, minute }
      spans.any(span => span.covers(minute))
        == (books(booking, slot) and not is_booked(other[..done], slot))
    }

    if it.horse == booking.horse and it.activity == booking.activity {
      spans = spans.flat_map(span => span.without(it.span))
    }
  }

  spans.map(span => Booking { ..booking, span })
}
