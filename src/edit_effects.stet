// The booked time that a manager's edit to the yard takes away, as it's shown beforehand and the
// owners are told.
import time
import ../share/clock { Span, joined_by_key }
import ../share/meanings { Slot, includes, is_booked }
import ../share/yard { HorseId }
import ./settling { Loss }
import ./shown_lists { Line, has_spans }
import ./state { DayTable, bookings_in }

// The time that one horse loses on one day.
pub data Recall { horse: HorseId, date: time.Date, spans: List<Span> }

pub fn of(date: time.Date, losses: [Loss]) -> List<Recall> {
  claim every loss in losses {
    every minute: Int {
      if includes(loss.span, minute) { lists(result, loss.horse, date, minute) }
    }
  }

  joined_by_key(losses.map(loss => (loss.horse, loss.span)))
    .map(((horse, spans)) => Recall { horse, date, spans })
}

pub const not_shown =
  "This would take away booked time that you haven't been shown. Check the list, and save again."

pub Recall is Line {
  fn is_part_of(self, seen: Recall) -> Bool {
    claim if result {
      every span in @spans {
        every minute: Int {
          if includes(span, minute) { lists([seen], @horse, @date, minute) }
        }
      }
    }

    @horse == seen.horse and @date == seen.date and has_spans(seen.spans, @spans)
  }
}

// A horse has one line for a day. If a caller sends more, which no page does, only the first
// counts.
pub fn first_lines(shown: [Recall]) -> List<Recall> {
  claim every line in result { shown.has(line) }

  var firsts = List<Recall>(), listed = Set<(HorseId, time.Date)>()
  for line in shown {
    if listed.add((line.horse, line.date)) { firsts.push(line) }
  }

  firsts
}

// Every booked minute that has gone, on any day, is among `recalls`.
pub spec fn lists_all_lost(recalls: [Recall], before: DayTable, after: DayTable) -> Bool {
  every date: time.Date {
    every slot: Slot {
      if is_booked(bookings_in(before, date), slot)
          and not is_booked(bookings_in(after, date), slot) {
        lists(recalls, slot.horse, date, slot.minute)
      }
    }
  }
}

spec fn lists(recalls: [Recall], horse: HorseId, date: time.Date, minute: Int) -> Bool {
  any recall in recalls {
    recall.horse == horse
      and recall.date == date
      and any span in recall.spans { includes(span, minute) }
  }
}
