// Only its owner or a manager can change a horse's bookings, so an owner's rest can't keep in or
// lend a horse that's someone else's. clearing.stet doesn't know who is asking, so this looks at
// what it did.
import time
import ../share/booking { Booking }
import ../share/clock { joined }
import ../share/wording
import ../share/yard { HorseId, Yard }
import ./period_effects { Effects }
import ./state { DayTable, bookings_in }

// Returns the reason to give for the first day on which a horse that isn't `at_hand` would change.
// For a manager there's none, since every horse is at hand.
pub fn refusal_for_others_horse(
  yard: Yard,
  at_hand: [HorseId],
  changed: [Effects],
  before: DayTable,
  after: DayTable,
) -> Text? {
  claim (result is none) == every day in changed { changes_only(at_hand, day.date, before, after) }

  for done, day in changed {
    invariant every it in changed[..done] { changes_only(at_hand, it.date, before, after) }

    (was, now) = (bookings_in(before, day.date), bookings_in(after, day.date))
    if now.first_where(it => not at_hand.has(it.horse) and not was.has(it)) is some(gained) {
      return refusal_text(yard, day, gained.horse)
    }

    if was.first_where(it => not at_hand.has(it.horse) and not now.has(it)) is some(lost) {
      return refusal_text(yard, day, lost.horse)
    }
  }

  none
}

fn refusal_text(yard: Yard, day: Effects, horse: HorseId) -> Text {
  name = yard.horse_name(horse)
  advice =
    "Only {name}'s owner or a manager can change those bookings, so ask a manager to set this rest."
  if day.lent.any(it => it.horse == horse) { return advice }
  alone = joined(day.canceled.filter(it => it.horse == horse).flat_map(it => it.spans))
  "{name} would be alone on {wording.date_text(day.date)}, {wording.spans_text(alone)}. {advice}"
}

spec fn changes_only(
  horses: [HorseId],
  date: time.Date,
  before: DayTable,
  after: DayTable,
) -> Bool {
  every booking: Booking {
    horses.has(booking.horse)
      or bookings_in(before, date).has(booking) == bookings_in(after, date).has(booking)
  }
}
