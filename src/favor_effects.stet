// The paddock time that a favor takes from its horse, which is listed before the save or the yes.
// It's read off each day as it was and as it would be, so it can't leave anything out.
import time
import ../share/booking { Booking, BookingNote }
import ../share/clock { Span }
import ../share/meanings { Slot, includes, is_booked, is_day_of, is_taken_by_favor }
import ../share/plan { Plan }
import ../share/yard { PaddockId }
import ./shown_lists { Line, missing }
import ./state { DayTable, bookings_in }

// The part of one booking that goes.
pub data GivenUp { date: time.Date, paddock: PaddockId, span: Span, note: BookingNote }

pub fn given_up(plan: Plan, date: time.Date, before: [Booking], after: [Booking]) -> List<GivenUp> {
  claim every slot: Slot {
    (slot.horse == plan.favor?.horse and lists(result, date, slot))
      == is_taken_by_favor(plan, before, after, slot)
  }

  favor = plan.favor else return []
  (removed, added) =
    ([plan.change.removed].filter_map(it => it), [plan.change.added].filter_map(it => it))
  lost = missing(before.filter(it => it.horse == favor.horse), after)

  // The favor may be for the plan's own horse, whose change can let go of time by itself.
  taken = missing(lost, missing(removed, added)).sorted_by(it => it.span.from)
  prove every it in taken {
    slot = Slot { horse: it.horse, activity: it.activity, minute: it.span.from }
    is_booked(taken, slot) and it.horse == favor.horse
  }

  taken.filter_map(it => GivenUp { date, paddock: try it.paddock(), span: it.span, note: it.note })
}

// A favor's list is read off the plan's days once it has been carried out.
pub fn check_each_day(plan: Plan, before: DayTable, after: DayTable, shown: [GivenUp]) {
  claim if succeeds { lists_all_taken(shown, plan, before, after) }

  if plan.favor is none { return }
  for date in plan.dates() {
    taken = given_up(plan, date, bookings_in(before, date), bookings_in(after, date))
    shown_lists.check(taken, shown, not_shown)
  }
}

const not_shown =
  "This would take away paddock time that you haven't been shown. Check the list, and try again."

GivenUp is Line {
  fn is_part_of(self, seen: GivenUp) -> Bool {
    self == GivenUp { ..seen, span: @span } and seen.span.contains(@span)
  }
}

pub spec fn lists_all_taken(
  shown: [GivenUp],
  plan: Plan,
  before: DayTable,
  after: DayTable,
) -> Bool {
  // A save and a yes only pass this on from `check_each_day`, so their proofs needn't
  // search inside.
  opaque

  every date: time.Date {
    every slot: Slot {
      if is_day_of(plan, date)
          and is_taken_by_favor(plan, bookings_in(before, date), bookings_in(after, date), slot) {
        lists(shown, date, slot)
      }
    }
  }
}

spec fn lists(listed: [GivenUp], date: time.Date, slot: Slot) -> Bool {
  any it in listed {
    it.date == date and slot.activity == :turnout(it.paddock) and includes(it.span, slot.minute)
  }
}
