// What the server saves, and the rules that it follows. Rows are held in memory, and each change is
// synced to a log on disk before the reply is sent.
import time
import unicode
import server/members
import server/private_rows { Private }
import server/saved_state
import server/store
import ../share/booking { Booking }
import ../share/clock { StableTime }
import ../share/meanings
import ../share/period { Period, Setter }
import ../share/plan { Change, Favor, Plan, Repeat }
import ../share/safety
import ../share/yard { Horse, HorseId, Note, Paddock, PaddockId, Yard }
import ./roles { Role }
import ./rules
import ./stable_clock

// A form shows the message that follows each `where`.
pub type UserName = Text
  where not it.is_blank() and it.char_count() <= 100, "Enter a name of up to 100 characters."

pub data Day { bookings: List<Booking> }

pub type DayTable = store.Table<time.Date, Day>
pub type PeriodTable = store.Table<Text, Period>

// An owner's change, which waits for another owner to grant the favor that makes it safe.
pub data Request {
  date: time.Date,
  change: Change,
  favor: Favor,
  repeat: Repeat = :once,
  message: Note,
}

pub fn Request.plan(self) -> Plan {
  Plan { date: @date, change: @change, favor: @favor, repeat: @repeat }
}

// How many requests someone made on the last day that they made any.
pub data Tally { date: time.Date, count: Int }

pub data News { text: Text, date: time.Date, sent: Moment }

// By whom it's for, and then its id.
pub type NewsTable = store.Table<(Text, Text), Private<News>>

pub type State {
  // The name of the stable's time zone. Until a manager chooses one, the clock shows UTC.
  pub zone: Text? = none,

  // By user id. Show these to others, and not email addresses.
  pub names: store.Table<Text, UserName> = store.Table(),
  pub paddocks: store.Table<PaddockId, Paddock> = store.Table(),
  pub horses: store.Table<HorseId, Horse> = store.Table(),

  // The closures and rests, by id. Those that are over stay, for the calendar's past days.
  pub periods: PeriodTable = store.Table(),

  // A row has the whole of one day, since a booking is only safe or unsafe among the others.
  pub days: DayTable = store.Table(),

  // By id. Each is owned by whoever asked, and goes when it's answered.
  pub requests: store.Table<Text, Private<Request>> = store.Table(),
  pub news: NewsTable = store.Table(),

  // By user id.
  pub tallies: store.Table<Text, Tally> = store.Table(),
}

pub State is store.Tables

pub fn State.yard(self) -> Yard { yard_of(@paddocks, @horses, @periods) }

// This takes just the three tables, so a proof knows that changing a day leaves the yard as it was.
fn yard_of(
  paddocks: store.Table<PaddockId, Paddock>,
  horses: store.Table<HorseId, Horse>,
  periods: PeriodTable,
) -> Yard {
  claim every id: HorseId { identical(result.horses.get(id), horses.row(id)) }
  claim every id: PaddockId { identical(result.paddocks.get(id), paddocks.row(id)) }
  claim every id: Text { identical(result.periods.get(id), periods.row(id)) }

  Yard {
    paddocks: paddocks.all().to_map(),
    horses: horses.all().to_map(),
    periods: periods.all().to_map(),
  }
}

pub fn State.clock(self, now: Moment) -> StableTime { stable_clock.read(@zone else "UTC", now) }

pub fn State.bookings_on(self, date: time.Date) -> List<Booking> { bookings_in(@days, date) }

pub fn bookings_in(days: DayTable, date: time.Date) -> List<Booking> {
  days.get(date)?.bookings else []
}

pub const database = saved_state.Database<State>.new()

// Users sign in with an email address that they've shown is theirs. Their session is in a cookie.
pub const store_options: saved_state.Options = saved_state.Options {
  members: members.Options {
    token_transport: :cookie,
    names: :confirmed_emails,
    // So that a manager who leaves can be removed by another.
    top_role: Role.manager.rank,
  },
}

pub State is saved_state.Stored {
  keeps_members = true
  keeps_jobs = true
  staff_role = Role.manager.rank  // The lowest rank for an export that takes `Staff`.

  // This runs after every change, whichever mutation or job made it, and nothing is saved if a rule
  // is broken. For those that say `keeps_rule`, it's also proved that no change can break them.
  fn rules(before: State, after: State, edit tx: saved_state.Tx) {
    // A new table won't compile until it's listed here. Give it a rule, or write `name: _`.
    State { zone, names, paddocks, horses, periods, days, requests, news: _, tallies: _ } = after
    (yard, now) = (after.yard(), after.clock(tx.now))
    is_manager = tx.role >= Role.manager.rank

    only_own_name = names.all_changes(before.names, (member_id, _, _) => member_id == tx.user_id)
    kept_names =
      tx.keeps_rule("only a manager can set someone else's name", only_own_name or is_manager)
    proved require kept_names

    // The manager whom ADMIN_EMAIL adds is the only one who gives themselves their first name.
    no_name_taken = names.all_changes(before.names, (member_id, was, given) => {
      given is not some(name)
        or (was is none and member_id == tx.user_id)
        or (was is some(earlier) and unicode.name_key(earlier) == unicode.name_key(name))
        or names.all().keys().all(id => {
          id == member_id
            or names.get(id) is not some(other)
            or unicode.name_key(other) != unicode.name_key(name)
        })
    })

    kept_names_apart = tx.keeps_rule("nobody is given another person's name", no_name_taken)
    proved require kept_names_apart

    is_same_yard = paddocks.all_changes(before.paddocks, (_, _, _) => false)
      and horses.all_changes(before.horses, (_, _, _) => false)
      and zone == before.zone
    kept_yard = tx.keeps_rule("only a manager can change the yard", is_same_yard or is_manager)
    proved require kept_yard

    only_own_rests = periods.all_changes(before.periods, (_, was, saved) => {
      rules.is_owners_rest(was, tx.user_id, yard) and rules.is_owners_rest(saved, tx.user_id, yard)
    })

    kept_periods = tx.keeps_rule(
      "an owner can change only an owner's rest, of a horse of their own",
      only_own_rests or is_manager,
    )
    proved require kept_periods

    // Otherwise a manager's rest could come to count as an owner's, and get round that rule.
    say_who_set_them = periods.all_changes(before.periods, (_, was, saved) => {
      saved is not some(period)
        or period.set_by
          == (was?.set_by else if is_manager { Setter.manager } else { Setter.owner })
    })

    kept_setters = tx.keeps_rule("a period keeps the role of whoever set it", say_who_set_them)
    proved require kept_setters

    changed_days_are_safe = days.all_changes(before.days, (date, _, day) => {
      day is not some(Day { bookings }) or safety.is_safe(yard, bookings, now.start_on(date))
    })

    kept_changed_days = tx.keeps_rule("a day that changes is left safe", changed_days_are_safe)
    proved require kept_changed_days

    kept_other_days = tx.keeps_rule(
      "a change to the yard leaves every day to come safe",
      is_same_yard or rules.all_are_safe(days, yard, now),
    )
    proved require kept_other_days

    only_own_horses = days.all_changes(before.days, (date, _, _) => {
      day = rules.DayEdit { date, before: before.bookings_on(date), after: after.bookings_on(date) }
      day.changes_only_horses_of(tx.user_id, yard) or before.requests.all().keys().any(id => {
        before.requests.get(id) is some(asked)
          and not requests.has(id)
          and rules.is_granted(asked, tx.user_id, yard, now, day)
      })
    })

    kept_owners = tx.keeps_rule(
      "only its owner or a manager can change a horse's bookings",
      is_manager or only_own_horses,
    )
    proved require kept_owners

    in_own_name = requests.all_changes(before.requests, (_, old_row, new_row) => {
      new_row is not some(stored) or (old_row is none and stored.owner == tx.user_id)
    })

    tx.guard_rule("a request is made in one's own name, and never edited", in_own_name)

    none_comes_back = days.all_changes(before.days, (_, _, _) => false)
      or requests.all().keys().all(id => {
        requests.get(id) is not some(asked)
          or rules.is_possible(asked, before.days, now)
          or not rules.is_possible(asked, days, now)
      })

    kept_requests = tx.keeps_rule("an impossible request never comes back", none_comes_back)
    proved require kept_requests

    keeps_the_past = days.all_changes(before.days, (date, _, _) => {
      rules.agree_until(now.start_on(date), before.bookings_on(date), after.bookings_on(date))
    })

    tx.guard_rule("nobody can change what has already happened", keeps_the_past)

    // Otherwise a manager could get round that rule by moving the clock.
    crosses_nothing =
      zone == before.zone or rules.clocks_agree(before.days, before.clock(tx.now), now)
    tx.guard_rule("the clock isn't moved across booked time", crosses_nothing)

    // The same two for closures and rests.
    keeps_past_periods = periods.all_changes(before.periods, (_, was, saved) => {
      rules.past_part(was, now) == rules.past_part(saved, now)
    })

    crosses_no_period = zone == before.zone or before.periods.all().values().all(period => {
      rules.past_part(period, before.clock(tx.now)) == rules.past_part(period, now)
    })

    tx.guard_rule(
      "nobody can change the part of a period that has passed",
      keeps_past_periods and crosses_no_period,
    )

    are_same_periods = periods.all_changes(before.periods, (_, _, _) => false)
    periods_are_clear = if are_same_periods {
      days.all_changes(before.days, (date, _, _) => rules.is_clear(days, yard, date))
    } else {
      days.all().keys().all(date => rules.is_clear(days, yard, date))
    }

    tx.guard_rule("nothing is booked during a closure or a rest", periods_are_clear)

    // What those last four guards are for is proved too. Only a test that breaks a rule skips that.
    if not tx.skips_proof {
      proved require every date: time.Date {
        (was, day) = (before.bookings_on(date), after.bookings_on(date))
        meanings.has_same_past(was, before.clock(tx.now).start_on(date), day, now.start_on(date))
          and meanings.keeps_what_is_over(now.start_on(date), was, day)
      }

      proved require every id: Text {
        meanings.has_same_past_period(
          before.periods.row(id),
          before.clock(tx.now),
          periods.row(id),
          now,
        )
      }

      // The first release with periods began with none, so it's enough that no change adds a
      // breach.
      proved require every id: Text {
        every date: time.Date {
          every slot: meanings.Slot {
            if rules.is_breach(periods, days, id, date, slot) {
              rules.is_breach(before.periods, before.days, id, date, slot)
            }
          }
        }
      }
    }
  }
}
