// What the server saves, and the rules that it follows. Rows are held in memory, and each change is
// synced to a log on disk before the reply is sent.
import time
import server/members
import server/private_rows { Private }
import server/saved_state
import server/store
import ../share/booking { Booking }
import ../share/clock { StableTime }
import ../share/period { Period }
import ../share/plan { Change, Favor, Plan, Repeat }
import ../share/yard { Horse, HorseId, Note, Paddock, PaddockId, Yard }
import ./roles { Role }
import ./rules/booking_rules
import ./rules/name_rules
import ./rules/period_rules
import ./rules/request_rules
import ./rules/yard_rules
import ./stable_clock

// A form shows the message that follows each `where`.
pub type UserName = Text
  where not it.is_blank() and it.char_count() <= 100, "Enter a name of up to 100 characters."

pub data Day { bookings: List<Booking> }

pub type DayTable = store.Table<time.Date, Day>
pub type PeriodTable = store.Table<Text, Period>

// An owner's change, which waits for another owner to grant the favor that makes it safe.
pub data Request {
  date: time.Date,
  change: Change,
  favor: Favor,
  repeat: Repeat = :once,
  message: Note,
}

pub fn Request.plan(self) -> Plan {
  Plan { date: @date, change: @change, favor: @favor, repeat: @repeat }
}

// Returns whether the asker's own half of a request fits its first day. endings.stet ends
// requests by this, and a rule checks that none comes back.
pub fn is_possible(stored: Private<Request>, days: DayTable, now: StableTime) -> Bool {
  Request { date, change, .. } = stored.read(private_rows.read_as(stored.owner)) else return false
  start = now.start_on(date)
  days.read(date, day => change.fits(day.bookings, start)) else change.fits([], start)
}

// How many requests someone made on the last day that they made any.
pub data Tally { date: time.Date, count: Int }

pub data News { text: Text, date: time.Date, sent: Moment }

// By whom it's for, and then its id.
pub type NewsTable = store.Table<(Text, Text), Private<News>>

pub type State {
  // The name of the stable's time zone. Until a manager chooses one, the clock shows UTC.
  pub zone: Text? = none,

  // By user id. Show these to others, and not email addresses.
  pub names: store.Table<Text, UserName> = store.Table(),
  pub paddocks: store.Table<PaddockId, Paddock> = store.Table(),
  pub horses: store.Table<HorseId, Horse> = store.Table(),

  // The closures and rests, by id. Those that are over stay, for the calendar's past days.
  pub periods: PeriodTable = store.Table(),

  // A row has the whole of one day, since a booking is only safe or unsafe among the others.
  pub days: DayTable = store.Table(),

  // By id. Each is owned by whoever asked, and goes when it's answered.
  pub requests: store.Table<Text, Private<Request>> = store.Table(),
  pub news: NewsTable = store.Table(),

  // By user id.
  pub tallies: store.Table<Text, Tally> = store.Table(),
}

pub State is store.Tables

pub fn State.yard(self) -> Yard { yard_of(@paddocks, @horses, @periods) }

// This takes just the three tables, so a proof knows that changing a day leaves the yard as it was.
fn yard_of(
  paddocks: store.Table<PaddockId, Paddock>,
  horses: store.Table<HorseId, Horse>,
  periods: PeriodTable,
) -> Yard {
  claim every id: HorseId { identical(result.horses.get(id), horses.row(id)) }
  claim every id: PaddockId { identical(result.paddocks.get(id), paddocks.row(id)) }
  claim every id: Text { identical(result.periods.get(id), periods.row(id)) }

  Yard {
    paddocks: paddocks.all().to_map(),
    horses: horses.all().to_map(),
    periods: periods.all().to_map(),
  }
}

pub fn State.clock(self, now: Moment) -> StableTime { stable_clock.read(@zone else "UTC", now) }

pub fn State.bookings_on(self, date: time.Date) -> List<Booking> { bookings_in(@days, date) }

pub fn bookings_in(days: DayTable, date: time.Date) -> List<Booking> {
  days.get(date)?.bookings else []
}

pub const database = saved_state.Database<State>.new()

// Users sign in with an email address that they've shown is theirs. Their session is in a cookie.
pub const store_options: saved_state.Options = saved_state.Options {
  members: members.Options {
    token_transport: :cookie,
    names: :confirmed_emails,
    // So that a manager who leaves can be removed by another.
    top_role: Role.manager.rank,
  },
}

pub State is saved_state.Stored {
  keeps_members = true
  keeps_jobs = true
  staff_role = Role.manager.rank  // The lowest rank for an export that takes `Staff`.

  // This runs after every change, whichever mutation or job made it, and nothing is saved if a rule
  // is broken. Where a guard is followed by `proved require`, it's also proved that no change can
  // break that rule. `tx.skips_proof` only lets off the tests that break one on purpose.
  //
  // The numbers are those of the rules in NOTES.md. These are kept elsewhere:
  // - 6, by site/src/gate_list.stet.
  // - 10, for horses and paddocks, by horses.stet and paddocks.stet.
  // - 12, by the claims on `periods.set` and `periods.lift`.
  // - 13, by shown_lists.stet.
  // - 14, for the ending itself, by endings.stet.
  // - 15, by access.stet, with the proofs in privacy.stet.
  fn rules(before: State, after: State, edit tx: saved_state.Tx) {
    // A new table won't compile until it's listed here. See whether it needs a rule.
    State {
      zone: _,
      names: _,
      paddocks: _,
      horses: _,
      periods: _,
      days: _,
      requests: _,
      news: _,
      tallies: _,
    } = after

    change = Transition {
      before,
      after,
      yard: after.yard(),
      now: after.clock(tx.now),
      by_manager: tx.role >= Role.manager.rank,
    }

    booking_rules.keep_changed_days_safe(change, edit tx)  // 1 to 4
    booking_rules.keep_to_own_horses(change, edit tx)      // 7
    booking_rules.keep_the_past(change, edit tx)           // 11

    yard_rules.keep_to_managers(change, edit tx)     // 8
    yard_rules.keep_every_day_safe(change, edit tx)  // 1 to 4

    period_rules.keep_to_own_rests(change, edit tx)   // 9
    period_rules.keep_who_set_them(change, edit tx)   // 9
    period_rules.keep_the_past(change, edit tx)       // 11
    period_rules.keep_them_unbooked(change, edit tx)  // 5

    name_rules.keep_to_own_name(change, edit tx)  // 10
    name_rules.keep_names_apart(change, edit tx)  // 10

    request_rules.keep_to_own_name(change, edit tx)       // 7
    request_rules.keep_from_coming_back(change, edit tx)  // 14

    // A function only passes on its helpers' `proved require` lines if it has one itself. With
    // this, they're proved of each mutation.
    proved require true
  }
}

// One change, as the rules see it. `yard` and `now` are those of `after`.
pub data Transition {
  before: read State,
  after: read State,
  yard: Yard,
  now: StableTime,
  by_manager: Bool,
}
