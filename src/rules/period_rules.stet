// The rules about closures and rests, which `State.rules` applies to every change.
import time
import server/saved_state { Tx }
import ../../share/clock { StableTime }
import ../../share/meanings { Slot, forbids, has_same_past_period, is_booked }
import ../../share/period { Period, Setter }
import ../../share/yard { Yard }
import ../state { DayTable, PeriodTable, Transition, bookings_in }

// ## Who may set or lift one

pub fn keep_to_own_rests(change: Transition, edit tx: Tx) {
  Transition { before, after, yard, by_manager, .. } = change
  only_own_rests = after.periods.all_changes(before.periods, (_, was, saved) => {
    is_owners_rest(was, tx.user_id, yard) and is_owners_rest(saved, tx.user_id, yard)
  })

  kept = tx.keeps_rule(
    "an owner can change only an owner's rest, of a horse of their own",
    only_own_rests or by_manager,
  )
  proved require kept
}

// Returns whether a row is missing, or else is a rest that an owner set for one of this owner's
// horses.
fn is_owners_rest(row: Period?, owner_id: Str, yard: Yard) -> Bool {
  Period { subject, set_by, .. } = row else return true
  set_by is :owner and subject is :horse(horse) and yard.horses.get(horse)?.owner_id == owner_id
}

// Otherwise a manager's rest could come to count as an owner's, who could then lift it.
pub fn keep_who_set_them(change: Transition, edit tx: Tx) {
  Transition { before, after, by_manager, .. } = change
  say_who_set_them = after.periods.all_changes(before.periods, (_, was, saved) => {
    saved is not some(period)
      or period.set_by == (was?.set_by else if by_manager { Setter.manager } else { Setter.owner })
  })

  kept = tx.keeps_rule("a period keeps the role of whoever set it", say_who_set_them)
  proved require kept
}

// ## What has already happened

pub fn keep_the_past(change: Transition, edit tx: Tx) {
  Transition { before, after, now, .. } = change
  is_untouched = after.periods.all_changes(before.periods, (_, was, saved) => {
    past_part(was, now) == past_part(saved, now)
  })

  crosses_nothing = after.zone == before.zone or before.periods.all().values().all(period => {
    past_part(period, before.clock(tx.now)) == past_part(period, now)
  })

  tx.guard_rule(
    "nobody can change the part of a period that has passed",
    is_untouched and crosses_nothing,
  )

  if not tx.skips_proof {
    proved require every id: Text {
      has_same_past_period(before.periods.row(id), before.clock(tx.now), after.periods.row(id), now)
    }
  }
}

// The part of a closure or a rest that has passed, if any has.
fn past_part(row: Period?, now: StableTime) -> Period? {
  period = try row
  if not period.from.is_before(now) { return none }
  if period.is_over(now) { period } else { Period { ..period, to: now } }
}

// ## What's booked during one

pub fn keep_them_unbooked(change: Transition, edit tx: Tx) {
  Transition { before, after, yard, .. } = change
  are_same_periods = after.periods.all_changes(before.periods, (_, _, _) => false)
  are_clear = if are_same_periods {
    after.days.all_changes(before.days, (date, _, _) => is_clear(after.days, yard, date))
  } else {
    after.days.all().keys().all(date => is_clear(after.days, yard, date))
  }

  tx.guard_rule("nothing is booked during a closure or a rest", are_clear)

  // The first release with periods began with none, so it's enough that no change adds a breach.
  if not tx.skips_proof {
    proved require every id: Text {
      every date: time.Date {
        every slot: Slot {
          if is_breach(after.periods, after.days, id, date, slot) {
            is_breach(before.periods, before.days, id, date, slot)
          }
        }
      }
    }
  }
}

fn is_clear(days: DayTable, yard: Yard, date: time.Date) -> Bool {
  period.overlaps(yard, date, bookings_in(days, date)).is_empty()
}

// A minute is booked that the period with this id forbids.
spec fn is_breach(
  periods: PeriodTable,
  days: DayTable,
  id: Text,
  date: time.Date,
  slot: Slot,
) -> Bool {
  periods.row(id) is some(it)
    and forbids(it, date, slot)
    and is_booked(bookings_in(days, date), slot)
}
