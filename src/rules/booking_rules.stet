// The rules about the days' bookings, which `State.rules` applies to every change.
import time
import server/private_rows { Private }
import server/saved_state { Tx }
import ../../share/booking { Activity, Booking }
import ../../share/clock { Minute, StableTime }
import ../../share/meanings { has_same_past, is_as_planned, is_day_of, keeps_what_is_over }
import ../../share/safety
import ../../share/yard { HorseId, Yard }
import ../planning
import ../state { Day, DayTable, Request, Transition, bookings_in }

pub fn keep_changed_days_safe(change: Transition, edit tx: Tx) {
  Transition { before, after, yard, now, .. } = change
  are_safe = after.days.all_changes(before.days, (date, _, day) => {
    day is not some(Day { bookings }) or safety.is_safe(yard, bookings, now.start_on(date))
  })

  kept = tx.keeps_rule("a day that changes is left safe", are_safe)
  proved require kept
}

// ## Whose bookings may change

pub fn keep_to_own_horses(change: Transition, edit tx: Tx) {
  Transition { before, after, yard, now, by_manager } = change
  only_own_horses = after.days.all_changes(before.days, (date, _, _) => {
    day = DayEdit { date, before: before.bookings_on(date), after: after.bookings_on(date) }
    day.changes_only_horses_of(tx.user_id, yard) or before.requests.all().keys().any(id => {
      before.requests.get(id) is some(asked)
        and not after.requests.has(id)
        and is_granted(asked, tx.user_id, yard, now, day)
    })
  })

  kept = tx.keeps_rule(
    "only its owner or a manager can change a horse's bookings",
    by_manager or only_own_horses,
  )
  proved require kept
}

pub data DayEdit { date: time.Date, before: List<Booking>, after: List<Booking> }

pub fn DayEdit.changes_only_horses_of(self, owner_id: Str, yard: Yard) -> Bool {
  @before.all(it => @after.has(it) or yard.horses.get(it.horse)?.owner_id == owner_id)
    and @after.all(it => @before.has(it) or yard.horses.get(it.horse)?.owner_id == owner_id)
}

// Returns whether a day has changed in just the way that one horse's owner asked, at the word of
// the other's.
pub fn is_granted(
  stored: Private<Request>,
  helper_id: Str,
  yard: Yard,
  now: StableTime,
  day: DayEdit,
) -> Bool {
  request = stored.read(private_rows.read_as(stored.owner)) else return false
  plan = request.plan()
  plan.dates().has(day.date)
    and planning.possible_on(day.date, yard, day.before, plan, now) == day.after
    and yard.horses.get(request.change.horse)?.owner_id == stored.owner
    and yard.horses.get(request.favor.horse)?.owner_id == helper_id
}

// `possible_on` is also what saves a yes, so a slip in it would get past `is_granted`. This rules
// that out.
pub proof fn what_is_granted_was_asked_for(
  stored: Private<Request>,
  helper_id: Str,
  yard: Yard,
  now: StableTime,
  day: DayEdit,
) {
  require is_granted(stored, helper_id, yard, now, day)
  claim stored.read(private_rows.read_as(stored.owner)) is some(asked)
    and is_day_of(asked.plan(), day.date)
    and is_as_planned(asked.plan(), day.date, now.start_on(day.date), day.before, day.after)
}

// ## What has already happened

pub fn keep_the_past(change: Transition, edit tx: Tx) {
  Transition { before, after, now, .. } = change
  is_untouched = after.days.all_changes(before.days, (date, _, _) => {
    agree_until(now.start_on(date), before.bookings_on(date), after.bookings_on(date))
  })

  tx.guard_rule("nobody can change what has already happened", is_untouched)

  // Otherwise a manager could get round that by moving the clock.
  crosses_nothing =
    after.zone == before.zone or clocks_agree(before.days, before.clock(tx.now), now)
  tx.guard_rule("the clock isn't moved across booked time", crosses_nothing)

  if not tx.skips_proof {
    proved require every date: time.Date {
      (was, day) = (before.bookings_on(date), after.bookings_on(date))
      has_same_past(was, before.clock(tx.now).start_on(date), day, now.start_on(date))
        and keeps_what_is_over(now.start_on(date), was, day)
    }
  }
}

// Returns whether two versions of a day have every horse doing the same until `minute`, and the
// bookings that were over by then are untouched.
pub fn agree_until(minute: Minute, before: [Booking], after: [Booking]) -> Bool {
  (was, now) = (history(before, minute), history(after, minute))
  was.all(it => now.has(it))
    and now.all(it => was.has(it))
    and before.all(it => it.span.to > minute or after.has(it))
}

fn history(bookings: [Booking], until: Minute) -> List<(HorseId, Activity, Minute, Minute)> {
  begun = bookings.filter(it => it.span.from < until)
  begun.map(it => (it.horse, it.activity, it.span.from, min(it.span.to, until)))
}

// Returns whether just as much of each booking has happened by one clock as by the other.
fn clocks_agree(days: DayTable, a: StableTime, b: StableTime) -> Bool {
  days.all().keys().all(date => {
    bookings_in(days, date).all(it => {
      a.start_on(date).clamp(it.span.from, it.span.to)
        == b.start_on(date).clamp(it.span.from, it.span.to)
    })
  })
}
