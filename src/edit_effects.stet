// The booked time that a manager's edit to the yard takes away, as it's shown beforehand and the
// owners are told.
import calls
import time
import ../share/clock { Span, joined }
import ../share/meanings { Slot, includes, is_booked }
import ../share/yard { HorseId }
import ./settling { Loss }
import ./state { DayTable, bookings_in }

// The time that one horse loses on one day.
pub data Recall { horse: HorseId, date: time.Date, spans: List<Span> }

pub fn of(date: time.Date, losses: [Loss]) -> List<Recall> {
  claim every loss in losses {
    every minute: Int {
      if includes(loss.span, minute) { lists(result, loss.horse, date, minute) }
    }
  }

  var spans = Map<HorseId, List<Span>>()
  for done, loss in losses {
    invariant every it in losses[..done] {
      spans.get(it.horse) is some(theirs) and theirs.has(it.span)
    }

    spans.get_or_insert(loss.horse, []).push(loss.span)
  }

  spans.map((horse, theirs) => Recall { horse, date, spans: joined(theirs) })
}

// Someone may have booked since the manager looked. Less than was shown is fine, as when time
// passes.
pub fn check_were_shown(recalls: [Recall], shown: [Recall]) {
  claim if succeeds {
    every recall in recalls {
      every span in recall.spans {
        every minute: Int {
          if includes(span, minute) { lists(shown, recall.horse, recall.date, minute) }
        }
      }
    }
  }

  for recall in recalls {
    seen =
      shown.first_where(it => it.horse == recall.horse and it.date == recall.date)?.spans else []
    if not recall.spans.all(span => seen.any(it => it.within(span) == span)) {
      fail calls.invalid(
        "This would take away booked time that you haven't been shown. Check the list, and save again."
      )
    }
  }
}

// Every booked minute that has gone, on any day, is among `recalls`.
pub spec fn lists_all_lost(recalls: [Recall], before: DayTable, after: DayTable) -> Bool {
  every date: time.Date {
    every slot: Slot {
      if is_booked(bookings_in(before, date), slot)
          and not is_booked(bookings_in(after, date), slot) {
        lists(recalls, slot.horse, date, slot.minute)
      }
    }
  }
}

spec fn lists(recalls: [Recall], horse: HorseId, date: time.Date, minute: Int) -> Bool {
  any recall in recalls {
    recall.horse == horse
      and recall.date == date
      and any span in recall.spans { includes(span, minute) }
  }
}
