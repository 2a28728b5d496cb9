// A manager closes a paddock, or puts a horse on stall rest, for a period.
import calls
import time
import server/backend { Now, Staff, Tx }
import ../share/clock { StableTime, minutes_in_day }
import ../share/period { Period }
import ../share/yard { Yard }
import ./clearing { Proposal }
import ./day_edits { most_days_ahead }
import ./effects { Effects }
import ./endings
import ./period_news
import ./state { Day, DayTable, State, bookings_in }
import ./substitutes { Need }

pub type Preview = unfinished | refused(Text) | possible(Forecast)

// `period` is as it would be saved, and `days` are those whose bookings would change.
pub data Forecast { period: Period, days: List<Effects>, need: Need }

// allow(mass-assignment): nothing is saved.
export query preview(_manager: Staff, db: State, now: Now, entered: Proposal?) -> Preview {
  proposal = entered else return :unfinished
  :possible(foresee(db, db.clock(now), proposal) catch refusal { return :refused(refusal.message) })
}

// allow(lost-edit): it's a dry run, on a copy of the days.
fn foresee(db: State, now: StableTime, wanted: Proposal) -> Forecast {
  var yard = db.yard(), days = copy db.days
  proposal = Proposal { ..wanted, period: from_now_on(yard, wanted.period, now) }
  yard.periods["new"] = proposal.period
  Forecast {
    period: proposal.period,
    days: clear_days(edit days, yard, proposal, now),
    need: substitutes.find(yard, db.days, proposal.period),
  }
}

// `shown` is what the manager was told that it would do. Returns the period's id.
// allow(mass-assignment): a manager sets every field.
export mutation set(
  _manager: Staff,
  edit db: State,
  edit tx: Tx,
  wanted: Proposal,
  shown: List<Effects>,
) -> Text {
  now = db.clock(tx.now)
  period = from_now_on(db.yard(), wanted.period, now)
  id = tx.new_id()
  db.periods.insert(id, period)

  yard = db.yard()
  before = copy db.days
  changed = clear_days(edit db.days, yard, Proposal { ..wanted, period }, now)
  effects.check_were_shown(changed, shown)
  endings.after_change(edit db, edit tx, before)
  period_news.tell_of_setting(edit db.news, edit tx, yard, period, changed)
  id
}

// The part that has passed stays, and no booking changes. Lifting is the only way that a period is
// edited, so its id is enough to say what's being lifted.
export mutation lift(_manager: Staff, edit db: State, edit tx: Tx, id: Text) {
  now = db.clock(tx.now)
  period = db.periods.get(id) else fail calls.not_found(no_such_period)
  if period.is_over(now) { fail calls.not_found(no_such_period) }
  if period.from.is_before(now) {
    db.periods.put(id, Period { ..period, to: now })
  } else {
    db.periods.remove(id)
  }

  yard = db.yard()
  period_news.tell_of_lifting(edit db.news, edit tx, yard, period, now.date)
}

const no_such_period = "That period is over, or has been lifted."

// A period that should already have begun starts now.
fn from_now_on(yard: Yard, wanted: Period, now: StableTime) -> Period {
  match wanted.subject {
    :paddock(id) => if not yard.paddocks.has(id) {
      fail calls.not_found("There's no such paddock.")
    }
    :horse(id) => if not yard.horses.has(id) { fail calls.not_found("There's no such horse.") }
  }

  if not wanted.from.is_before(wanted.to) { fail calls.invalid("It has to end after it starts.") }
  if wanted.is_over(now) { fail calls.invalid("That time has already passed.") }
  tonight = StableTime { date: now.date, minute: minutes_in_day }
  if tonight.minutes_until(wanted.to) > most_days_ahead * minutes_in_day {
    fail calls.invalid("It can end up to a year ahead.")
  }

  Period { ..wanted, from: if wanted.from.is_before(now) { now } else { wanted.from } }
}

fn clear_days(
  edit days: DayTable,
  yard: Yard,
  proposal: Proposal,
  now: StableTime,
) -> List<Effects> {
  var changed = List<Effects>()
  for date in days.all().keys() {
    if proposal.period.span_on(date) is none { continue }
    before = bookings_in(days, date)
    after = clearing.clear(yard, date, now.start_on(date), before, proposal) else continue
    changed.push(effects.of(date, proposal.period.subject, before, after))
    days.put(date, Day { bookings: after })
  }

  changed
}
