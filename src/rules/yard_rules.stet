// The rules about the horses, the paddocks and the time zone, which `State.rules` applies to every
// change.
import time
import server/saved_state { Tx }
import ../../share/clock { StableTime }
import ../../share/safety
import ../../share/yard { Yard }
import ../state { DayTable, Transition, bookings_in }

pub fn keep_to_managers(change: Transition, edit tx: Tx) {
  kept =
    tx.keeps_rule("only a manager can change the yard", is_same_yard(change) or change.by_manager)
  proved require kept
}

pub fn keep_every_day_safe(change: Transition, edit tx: Tx) {
  kept = tx.keeps_rule(
    "a change to the yard leaves every day to come safe",
    is_same_yard(change) or all_are_safe(change.after.days, change.yard, change.now),
  )
  proved require kept
}

fn is_same_yard(change: Transition) -> Bool {
  Transition { before, after, .. } = change
  after.paddocks.all_changes(before.paddocks, (_, _, _) => false)
    and after.horses.all_changes(before.horses, (_, _, _) => false)
    and after.zone == before.zone
}

fn all_are_safe(days: DayTable, yard: Yard, now: StableTime) -> Bool {
  claim result == every date: time.Date {
    if date >= now.date and days.row(date) is some(day) {
      safety.is_safe(yard, day.bookings, now.start_on(date))
    }
  }

  days.all().keys().all(date => {
    date < now.date or safety.is_safe(yard, bookings_in(days, date), now.start_on(date))
  })
}
