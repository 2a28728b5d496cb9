// Closes a paddock, or puts a horse on stall rest, for a period.
import calls
import time
import server/backend { Now, Tx, User }
import ../share/booking { Booking }
import ../share/clock { StableTime, joined, minutes_in_day }
import ../share/meanings { Slot, is_booked, is_cleared, is_within }
import ../share/period { Period }
import ../share/safety
import ../share/wording
import ../share/yard { HorseId, Yard }
import ./access
import ./account
import ./clearing { Proposal }
import ./day_edits { most_days_ahead }
import ./endings
import ./period_effects { Effects }
import ./period_news
import ./rules
import ./shown_lists
import ./state { Day, DayTable, State, bookings_in }
import ./substitutes { Need }

pub type Preview = unfinished | refused(Text) | possible(Forecast)

// `period` is as it would be saved, and `days` are those whose bookings would change. `obstacle`
// says why this user can't save it as it stands, which a substitute may put right.
pub data Forecast { period: Period, days: List<Effects>, need: Need, obstacle: Text? }

// allow(mass-assignment): nothing is saved.
export query preview(user: User, db: State, now: Now, entered: Proposal?) -> Preview {
  proposal = entered else return :unfinished
  access.check_may_set(user, db.yard(), proposal.period.subject)
  :possible(foresee(user, db, db.clock(now), proposal) catch refusal {
    return :refused(refusal.message)
  })
}

// allow(lost-edit): it's a dry run, on a copy of the days.
fn foresee(user: User, db: State, now: StableTime, wanted: Proposal) -> Forecast {
  var yard = db.yard(), days = copy db.days
  proposal = Proposal { ..wanted, period: as_saved(user, yard, wanted.period, now) }
  yard.periods["new"] = proposal.period
  changed = clear_days(edit days, yard, proposal, now)
  at_hand = access.bookable(user, yard)
  Forecast {
    period: proposal.period,
    need: substitutes.find(yard, db.days, proposal.period, at_hand),
    obstacle: find_obstacle(yard, at_hand, changed, db.days, days),
    days: changed,
  }
}

// `shown` is what the user was told that it would do. Returns the period's id.
// allow(mass-assignment): `access` checks the subject, and `as_saved` says who set it.
export mutation set(
  user: User,
  edit db: State,
  edit tx: Tx,
  wanted: Proposal,
  shown: List<Effects>,
) -> Text {
  // It's saved as it was asked for, less any part that has passed.
  claim if succeeds {
    db.periods.row(result) is some(saved) and is_to_come_of(wanted.period, db.clock(tx.now), saved)
  }

  // No horse is anywhere else at a minute outside it.
  claim if succeeds {
    every date: time.Date {
      every slot: Slot {
        is_within(wanted.period, date, slot.minute)
          or is_booked(db.bookings_on(date), slot) == is_booked((old db).bookings_on(date), slot)
      }
    }
  }

  claim if succeeds { period_effects.list_all_changes(shown, old db.days, db.days) }
  claim if succeeds {
    every id: Text {
      db.requests.row(id)
        == endings.left_of((old db).requests.row(id), old db.days, db.days, db.clock(tx.now))
    }
  }

  now = db.clock(tx.now)
  access.check_may_set(user, db.yard(), wanted.period.subject)
  period = as_saved(user, db.yard(), wanted.period, now)
  id = tx.new_id()
  db.periods.insert(id, period)

  yard = db.yard()
  before = copy db.days
  changed = clear_days(edit db.days, yard, Proposal { ..wanted, period }, now)
  if find_obstacle(yard, access.bookable(user, yard), changed, before, db.days) is some(reason) {
    fail calls.invalid(reason)
  }

  // This is what `State.rules` asks of an owner's rest.
  prove every date: time.Date {
    day = rules.DayEdit { date, before: (old db).bookings_on(date), after: db.bookings_on(date) }
    access.is_manager(user) or day.changes_only_horses_of(user.id, yard)
  }

  shown_lists.check(changed, shown, period_effects.not_shown)
  endings.after_change(edit db, edit tx, before)
  period_news.tell_of_setting(edit db.news, edit tx, yard, period, changed)
  if not access.is_manager(user) {
    owner = account.name_of(db, user.id)
    period_news.tell_managers(edit db.news, edit tx, yard, owner, :set, period, now.date)
  }

  id
}

// The ids of the periods that the page offers to lift.
export query liftable(user: User, db: State, now: Now) -> List<Text> {
  (yard, clock) = (db.yard(), db.clock(now))
  var ids = List<Text>()
  for id, period in yard.periods {
    if not period.is_over(clock) and access.may_lift(user, yard, period) { ids.push(id) }
  }

  ids
}

// The part that has passed stays, and no booking changes. Lifting is the only way that a period is
// edited, so its id is enough to say what's being lifted.
export mutation lift(user: User, edit db: State, edit tx: Tx, id: Text) {
  claim every date: time.Date { db.bookings_on(date) == (old db).bookings_on(date) }
  claim every other: Text {
    other == id or db.periods.row(other) == (old db).periods.row(other)
  }

  claim if succeeds {
    (old db).periods.row(id) is some(was) and is_past_of(was, db.clock(tx.now), db.periods.row(id))
  }

  now = db.clock(tx.now)
  period = db.periods.get(id) else fail calls.not_found(no_such_period)
  access.check_may_lift(user, db.yard(), period)
  if period.is_over(now) { fail calls.not_found(no_such_period) }
  if period.from.is_before(now) {
    db.periods.put(id, Period { ..period, to: now })
  } else {
    db.periods.remove(id)
  }

  yard = db.yard()
  period_news.tell_of_lifting(edit db.news, edit tx, yard, period, now.date)
  if not access.is_manager(user) {
    owner = account.name_of(db, user.id)
    period_news.tell_managers(edit db.news, edit tx, yard, owner, :lifted, period, now.date)
  }
}

const no_such_period = "That period is over, or has been lifted."

// A period that should already have begun starts now.
fn as_saved(user: User, yard: Yard, wanted: Period, now: StableTime) -> Period {
  claim if succeeds { is_to_come_of(wanted, now, result) }
  claim if succeeds {
    every date: time.Date { result.from.start_on(date) >= now.start_on(date) }
  }

  match wanted.subject {
    :paddock(id) => if not yard.paddocks.has(id) {
      fail calls.not_found("There's no such paddock.")
    }
    :horse(id) => if not yard.horses.has(id) { fail calls.not_found("There's no such horse.") }
  }

  if not wanted.from.is_before(wanted.to) { fail calls.invalid("It has to end after it starts.") }
  if wanted.is_over(now) { fail calls.invalid("That time has already passed.") }
  tonight = StableTime { date: now.date, minute: minutes_in_day }
  if tonight.minutes_until(wanted.to) > most_days_ahead * minutes_in_day {
    fail calls.invalid("It can end up to a year ahead.")
  }

  from = if wanted.from.is_before(now) { now } else { wanted.from }
  Period { ..wanted, from, set_by: access.setter(user) }
}

// Only its owner or a manager can change a horse's bookings, so a rest can't keep in or lend a
// horse that isn't `at_hand`. Returns the reason to give for the first day on which it would.
pub fn find_obstacle(
  yard: Yard,
  at_hand: [HorseId],
  changed: [Effects],
  before: DayTable,
  after: DayTable,
) -> Text? {
  claim (result is none) == every day in changed { changes_only(at_hand, day.date, before, after) }

  for done, day in changed {
    invariant every it in changed[..done] { changes_only(at_hand, it.date, before, after) }

    (was, now) = (bookings_in(before, day.date), bookings_in(after, day.date))
    if now.first_where(it => not at_hand.has(it.horse) and not was.has(it)) is some(gained) {
      return obstacle_text(yard, day, gained.horse)
    }

    if was.first_where(it => not at_hand.has(it.horse) and not now.has(it)) is some(lost) {
      return obstacle_text(yard, day, lost.horse)
    }
  }

  none
}

spec fn changes_only(
  horses: [HorseId],
  date: time.Date,
  before: DayTable,
  after: DayTable,
) -> Bool {
  every booking: Booking {
    horses.has(booking.horse)
      or bookings_in(before, date).has(booking) == bookings_in(after, date).has(booking)
  }
}

fn obstacle_text(yard: Yard, day: Effects, horse: HorseId) -> Text {
  name = yard.horse_name(horse)
  advice =
    "Only {name}'s owner or a manager can change those bookings, so ask a manager to set this rest."
  if day.lent.any(it => it.horse == horse) { return advice }
  alone = joined(day.canceled.filter(it => it.horse == horse).flat_map(it => it.spans))
  "{name} would be alone on {wording.date_text(day.date)}, {wording.spans_text(alone)}. {advice}"
}

fn clear_days(
  edit days: DayTable,
  yard: Yard,
  proposal: Proposal,
  now: StableTime,
) -> List<Effects> {
  claim if succeeds {
    every date: time.Date { is_done(date, old days, days, yard, proposal.period, now) }
  }

  claim if succeeds { period_effects.list_all_changes(result, old days, days) }

  var changed = List<Effects>()
  dates = days.all().keys()
  for done, date in dates {
    invariant every other: time.Date {
      if dates[..done].has(other) {
        is_done(other, old days, days, yard, proposal.period, now)
      } else {
        identical(days.row(other), (old days).row(other))
      }
    }

    invariant period_effects.list_all_changes(changed, old days, days)

    if proposal.period.span_on(date) is none { continue }
    before = bookings_in(days, date)
    after = clearing.clear(yard, date, now.start_on(date), before, proposal) else continue
    changed.push(period_effects.of(date, proposal.period.subject, before, after))
    days.put(date, Day { bookings: after })
  }

  changed
}

spec fn is_done(
  date: time.Date,
  before: DayTable,
  after: DayTable,
  yard: Yard,
  period: Period,
  now: StableTime,
) -> Bool {
  is_cleared(yard, period, date, bookings_in(before, date), bookings_in(after, date))
    and (identical(after.row(date), before.row(date))
      or (after.row(date) is some(day) and safety.is_safe(yard, day.bookings, now.start_on(date))))
}

// `part` is all of the period that's still to come, and no more.
spec fn is_to_come_of(whole: Period, now: StableTime, part: Period) -> Bool {
  part.subject == whole.subject and part.reason == whole.reason and every date: time.Date {
    every minute: Int {
      is_within(part, date, minute)
        == (is_within(whole, date, minute) and minute >= now.start_on(date))
    }
  }
}

// `part` is all of the period that has passed, and no more.
spec fn is_past_of(whole: Period, now: StableTime, part: Period?) -> Bool {
  (part is not some(kept) or (kept.subject == whole.subject and kept.reason == whole.reason))
    and every date: time.Date {
      every minute: Int {
        (part is some(left) and is_within(left, date, minute))
          == (is_within(whole, date, minute) and minute < now.start_on(date))
      }
    }
}
