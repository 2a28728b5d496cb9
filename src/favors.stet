// The paddock time that a favor takes from its horse, which is listed before the save or the yes.
// It's read off each day as it was and as it would be, so it can't leave anything out.
import time
import ../share/booking { Booking }
import ../share/meanings { Slot, books, is_booked, is_taken_by_favor }
import ../share/plan { Plan }
import ./effects

// `booking` has just the times that go.
pub data GivenUp { date: time.Date, booking: Booking }

pub fn given_up(plan: Plan, date: time.Date, before: [Booking], after: [Booking]) -> List<GivenUp> {
  claim every slot: Slot {
    lists(result, date, slot) == is_taken_by_favor(plan, before, after, slot)
  }

  favor = plan.favor else return []
  (removed, added) =
    ([plan.change.removed].filter_map(it => it), [plan.change.added].filter_map(it => it))
  lost = effects.missing(before.filter(it => it.horse == favor.horse), after)

  // The favor may be for the plan's own horse, whose change can let go of time by itself.
  taken = effects.missing(lost, effects.missing(removed, added))
  taken.sorted_by(it => it.span.from).map(booking => GivenUp { date, booking })
}

spec fn lists(listed: [GivenUp], date: time.Date, slot: Slot) -> Bool {
  any it in listed { it.date == date and books(it.booking, slot) }
}
