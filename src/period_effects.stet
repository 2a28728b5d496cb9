// What setting a period does to the bookings, as it's shown beforehand and the owners are told.
// It's read off each day as it was and as it would be, so it can't leave anything out.
import time
import ../share/booking { Activity, Booking }
import ../share/clock { Span, joined_by_key }
import ../share/meanings { Slot, includes, is_booked }
import ../share/period { Subject }
import ../share/yard { HorseId }
import ./shown_lists { Line, has_all, has_spans, missing }
import ./state { DayTable, bookings_in }

// Some of one horse's rides, or of its time in one paddock.
pub data Stretch { horse: HorseId, activity: Activity, spans: List<Span> }

// Time that moves is listed where it goes, and not as canceled. The paddock time that a substitute
// gives up is canceled.
pub data Effects {
  key date: time.Date,
  canceled: List<Stretch> = [],
  moved: List<Stretch> = [],
  lent: List<Stretch> = [],
}

pub fn of(date: time.Date, subject: Subject, before: [Booking], after: [Booking]) -> Effects {
  claim result.date == date and accounts_for(result, before, after)

  (lost, gained) = (missing(before, after), missing(after, before))
  match subject {
    :horse(_) => Effects { date, canceled: stretches(lost), lent: stretches(gained) }
    :paddock(closed) => {
      vacated = gained.map(it => Booking { ..it, activity: :turnout(closed) })
      moved = stretches(gained)
      prove every it in gained {
        every minute: Int {
          if includes(it.span, minute) { has_moved(moved, after, it.horse, minute) }
        }
      } by {
        slot = Slot { horse: it.horse, activity: it.activity, minute }
        prove not includes(it.span, minute)
          or (is_booked(gained, slot) and is_booked(after, slot) and lists(moved, slot))
      }

      prove every slot: Slot {
        if is_booked(vacated, slot) { has_moved(moved, after, slot.horse, slot.minute) }
      }

      Effects { date, canceled: stretches(missing(lost, vacated)), moved }
    }
  }
}

fn stretches(bookings: [Booking]) -> List<Stretch> {
  claim every slot: Slot { lists(result, slot) or not is_booked(bookings, slot) }

  joined_by_key(bookings.map(it => ((it.horse, it.activity), it.span)))
    .map((((horse, activity), spans)) => Stretch { horse, activity, spans })
}

// `days` is all that changed between the two tables.
pub fn check_all_days(days: [Effects], before: DayTable, after: DayTable, shown: [Effects]) {
  proved require list_all_changes(days, before, after)
  claim if succeeds { list_all_changes(shown, before, after) }

  shown_lists.check(days, shown, not_shown)
}

const not_shown = "This would change booked time in a way that you haven't been shown. Check the list, and save again."

pub Effects is Line {
  fn is_part_of(self, seen: Effects) -> Bool {
    claim if result { says_as_much(seen, self) }

    @date == seen.date
      and has_all(seen.canceled, @canceled)
      and has_all(seen.moved, @moved)
      and has_all(seen.lent, @lent)
  }
}

pub Stretch is Line {
  fn is_part_of(self, seen: Stretch) -> Bool {
    claim if result {
      every slot: Slot {
        if lists([self], slot) { lists([seen], slot) }
      }
    }

    @horse == seen.horse and @activity == seen.activity and has_spans(seen.spans, @spans)
  }
}

// Each day that differs at any minute is among `days`, with all that differs.
pub spec fn list_all_changes(days: [Effects], before: DayTable, after: DayTable) -> Bool {
  every date: time.Date {
    bookings_in(after, date) == bookings_in(before, date) or any day in days {
      day.date == date and accounts_for(day, bookings_in(before, date), bookings_in(after, date))
    }
  }
}

// A minute that goes is listed as canceled, or else as moved to where it now is. One that comes is
// listed as moved or lent.
pub spec fn accounts_for(day: Effects, before: [Booking], after: [Booking]) -> Bool {
  // The proof of `State.rules` for `periods.set` doesn't need this, and only just passes if it
  // searches inside.
  opaque

  every slot: Slot {
    if is_booked(before, slot) and not is_booked(after, slot) {
      lists(day.canceled, slot) or has_moved(day.moved, after, slot.horse, slot.minute)
    } else if is_booked(after, slot) and not is_booked(before, slot) {
      lists(day.moved, slot) or lists(day.lent, slot)
    }
  }
}

spec fn has_moved(moved: [Stretch], after: [Booking], horse: HorseId, minute: Int) -> Bool {
  any it in after {
    it.horse == horse
      and includes(it.span, minute)
      and lists(moved, Slot { horse, activity: it.activity, minute })
  }
}

// `seen` lists every minute that `day` does, under the same heading.
spec fn says_as_much(seen: Effects, day: Effects) -> Bool {
  // The proof of `State.rules` for `periods.set` doesn't need this, and only just passes if it
  // searches inside.
  opaque

  seen.date == day.date and every slot: Slot {
    (lists(seen.canceled, slot) or not lists(day.canceled, slot))
      and (lists(seen.moved, slot) or not lists(day.moved, slot))
      and (lists(seen.lent, slot) or not lists(day.lent, slot))
  }
}

spec fn lists(listed: [Stretch], slot: Slot) -> Bool {
  any it in listed {
    it.horse == slot.horse
      and it.activity == slot.activity
      and any span in it.spans { includes(span, slot.minute) }
  }
}
