// The calls that close a paddock, or put a horse on stall rest, for a period, and that lift one.
import calls
import time
import server/backend { Now, Tx, User }
import ../share/clock { StableTime, minutes_in_day }
import ../share/meanings { Slot, is_booked, is_past_of, is_to_come_of, is_within }
import ../share/period { Period }
import ../share/yard { Yard }
import ./access
import ./clearing { Proposal }
import ./day_edits { most_days_ahead }
import ./endings
import ./owner_rests
import ./period_days
import ./period_effects { Effects }
import ./period_news
import ./rules/booking_rules
import ./state { State }
import ./substitutes { Need }

pub type Preview = unfinished | refused(Text) | possible(Forecast)

// `period` is as it would be saved, and `days` are those whose bookings would change. `obstacle`
// says why this user can't save it as it stands, which a substitute may put right.
pub data Forecast { period: Period, days: List<Effects>, need: Need, obstacle: Text? }

// allow(mass-assignment): nothing is saved.
// allow(lost-edit): it's a dry run.
export query preview(user: User, db: State, now: Now, entered: Proposal?) -> Preview {
  proposal = entered else return :unfinished
  access.check_may_set(user, db.yard(), proposal.period.subject)

  // This is what `set` does, on a copy that's then thrown away.
  var trial = copy db
  Outcome { yard, period, changed, refusal } = carry_out(
    user,
    edit trial,
    unsaved_id,
    proposal,
    db.clock(now),
  ) catch failure {
    return :refused(failure.message)
  }

  need = substitutes.find(yard, db.days, period, access.bookable(user, yard))
  :possible(Forecast { period, days: changed, need, obstacle: refusal })
}

// A query can't make an id, and any will do that no saved period has.
const unsaved_id = "unsaved"

// `shown` is what the user was told that it would do. Returns the period's id.
// allow(mass-assignment): `access` checks the subject, and `as_saved` says who set it.
export mutation set(
  user: User,
  edit db: State,
  edit tx: Tx,
  wanted: Proposal,
  shown: List<Effects>,
) -> Text {
  // It's saved as it was asked for, less any part that has passed.
  claim if succeeds {
    db.periods.row(result) is some(saved) and is_to_come_of(wanted.period, db.clock(tx.now), saved)
  }

  // No horse is anywhere else at a minute outside it.
  claim if succeeds {
    every date: time.Date {
      every slot: Slot {
        is_within(wanted.period, date, slot.minute)
          or is_booked(db.bookings_on(date), slot) == is_booked((old db).bookings_on(date), slot)
      }
    }
  }

  claim if succeeds { period_effects.list_all_changes(shown, old db.days, db.days) }
  claim if succeeds {
    every id: Text {
      db.requests.row(id)
        == endings.left_of((old db).requests.row(id), old db.days, db.days, db.clock(tx.now))
    }
  }

  now = db.clock(tx.now)
  access.check_may_set(user, db.yard(), wanted.period.subject)
  (id, before) = (tx.new_id(), copy db.days)
  Outcome { yard, period, changed, refusal } = carry_out(user, edit db, id, wanted, now)
  if refusal is some(reason) { fail calls.invalid(reason) }

  // This is what `State.rules` asks of an owner's rest.
  prove every date: time.Date {
    day = booking_rules.DayEdit {
      date,
      before: (old db).bookings_on(date),
      after: db.bookings_on(date),
    }

    access.is_manager(user) or day.changes_only_horses_of(user.id, yard)
  }

  period_effects.check_all_days(changed, before, db.days, shown)
  endings.after_change(edit db, edit tx, before)
  period_news.tell(edit db, edit tx, user, yard, period, :set(changed), now.date)
  id
}

// `refusal` is why this user can't save it, if it changes a horse that isn't theirs.
data Outcome { yard: Yard, period: Period, changed: List<Effects>, refusal: Text? }

fn carry_out(user: User, edit db: State, id: Text, wanted: Proposal, now: StableTime) -> Outcome {
  period = as_saved(user, db, wanted.period, now)
  db.periods.insert(id, period)
  (yard, before) = (db.yard(), copy db.days)
  changed = period_days.clear(edit db.days, yard, Proposal { ..wanted, period }, now)
  at_hand = access.bookable(user, yard)
  refusal = owner_rests.refusal_for_others_horse(yard, at_hand, changed, before, db.days)
  Outcome { yard, period, changed, refusal }
}

// A period that should already have begun starts now.
fn as_saved(user: User, db: State, wanted: Period, now: StableTime) -> Period {
  claim if succeeds { is_to_come_of(wanted, now, result) }
  claim if succeeds {
    every date: time.Date { result.from.start_on(date) >= now.start_on(date) }
  }

  match wanted.subject {
    :paddock(id) => if not db.paddocks.has(id) { fail calls.not_found("There's no such paddock.") }
    :horse(id) => if not db.horses.has(id) { fail calls.not_found("There's no such horse.") }
  }

  if not wanted.from.is_before(wanted.to) { fail calls.invalid("It has to end after it starts.") }
  if wanted.is_over(now) { fail calls.invalid("That time has already passed.") }
  tonight = StableTime { date: now.date, minute: minutes_in_day }
  if tonight.minutes_until(wanted.to) > most_days_ahead * minutes_in_day {
    fail calls.invalid("It can end up to a year ahead.")
  }

  from = if wanted.from.is_before(now) { now } else { wanted.from }
  Period { ..wanted, from, set_by: access.setter(user) }
}

// The ids of the periods that the page offers to lift.
export query liftable(user: User, db: State, now: Now) -> List<Text> {
  (yard, clock) = (db.yard(), db.clock(now))
  var ids = List<Text>()
  for id, period in yard.periods {
    if not period.is_over(clock) and access.may_lift(user, yard, period) { ids.push(id) }
  }

  ids
}

// The part that has passed stays, and no booking changes. Lifting is the only way that a period is
// edited, so its id is enough to say what's being lifted.
export mutation lift(user: User, edit db: State, edit tx: Tx, id: Text) {
  claim every date: time.Date { db.bookings_on(date) == (old db).bookings_on(date) }
  claim every other: Text {
    other == id or db.periods.row(other) == (old db).periods.row(other)
  }

  claim if succeeds {
    (old db).periods.row(id) is some(was) and is_past_of(was, db.clock(tx.now), db.periods.row(id))
  }

  now = db.clock(tx.now)
  period = db.periods.get(id) else fail calls.not_found(no_such_period)
  access.check_may_lift(user, db.yard(), period)
  if period.is_over(now) { fail calls.not_found(no_such_period) }
  if period.from.is_before(now) {
    db.periods.put(id, Period { ..period, to: now })
  } else {
    db.periods.remove(id)
  }

  yard = db.yard()
  period_news.tell(edit db, edit tx, user, yard, period, :lifted, now.date)
}

const no_such_period = "That period is over, or has been lifted."
