// Reading a day, and booking, changing and canceling in it.
import calls
import time
import server/backend { Now, Tx, User }
import ../share/booking { Booking }
import ../share/clock { StableTime, minutes_in_day }
import ../share/plan { Plan }
import ../share/wording
import ../share/yard { HorseId, Yard }
import ./access
import ./account
import ./endings
import ./favor_effects { GivenUp }
import ./news
import ./planning
import ./rules/booking_rules
import ./state { State }

pub data DaySheet {
  date: time.Date,
  now: StableTime,
  yard: Yard,  // It has only that day's periods.
  bookings: List<Booking>,
  my_horses: List<HorseId>,
  bookable: List<HorseId>,

  // The bookings in the minute before the day, and in the one after it, for horses out all night.
  last_night: List<Booking>,
  next_morning: List<Booking>,
}

// With no date, this gives the stable's today.
export query on(user: User, db: State, now: Now, date: time.Date?) -> DaySheet {
  clock = db.clock(now)
  shown = date else clock.date
  var yard = db.yard()
  yard.periods.retain((_, period) => period.span_on(shown) is not none)
  stabled = yard.stabled_horses()
  DaySheet {
    date: shown,
    now: clock,
    bookings: db.bookings_on(shown),
    my_horses: stabled.filter(horse => access.owns(user, yard, horse)),
    bookable: stabled.filter(horse => access.may_book(user, yard, horse)),
    last_night: booked_at(db, shown.plus_days(-1), minutes_in_day - 1),
    next_morning: booked_at(db, shown.plus_days(1), 0),
    yard,
  }
}

fn booked_at(db: State, date: time.Date?, minute: Int) -> List<Booking> {
  db.bookings_on(date else return []).filter(booking => booking.span.covers(minute))
}

pub data HorseDay { key date: time.Date, bookings: List<Booking> }

// A horse's bookings for two weeks, starting today.
export query ahead(_user: User, db: State, now: Now, horse: HorseId) -> List<HorseDay> {
  if not db.horses.has(horse) { fail calls.not_found("There's no such horse.") }
  today = db.clock(now).date
  today.through(today.plus_days(13) else today).map(date => {
    HorseDay { date, bookings: db.bookings_on(date).filter(booking => booking.horse == horse) }
  })
}

// `shown` is the time that the user was told its favor would take. Returns the days on which a
// repeat had to be skipped.
// allow(mass-assignment): `access` checks whose horse it is, and the rest is the caller's to choose.
export mutation save(
  user: User,
  edit db: State,
  edit tx: Tx,
  plan: Plan,
  shown: List<GivenUp> = [],
) -> List<time.Date> {
  claim if succeeds {
    favor_effects.lists_all_taken(shown, plan, old db.days, db.days)
  }

  claim if succeeds {
    planning.is_saved(plan, result, db.clock(tx.now), old db.days, db.days)
  }

  claim if succeeds {
    every id: Text {
      db.requests.row(id)
        == endings.left_of((old db).requests.row(id), old db.days, db.days, db.clock(tx.now))
    }
  }

  yard = db.yard()
  access.check_may_carry_out(user, yard, plan)
  before = copy db.days
  skipped = planning.carry_out(edit db.days, yard, plan, db.clock(tx.now))
  favor_effects.check_each_day(plan, before, db.days, shown)
  endings.after_change(edit db, edit tx, before)

  // This is what `State.rules` asks of an owner's save.
  prove every date: time.Date {
    day = booking_rules.DayEdit {
      date,
      before: (old db).bookings_on(date),
      after: db.bookings_on(date),
    }

    access.is_manager(user) or day.changes_only_horses_of(user.id, yard)
  }

  text = "{account.name_of(db, user.id)} made a change. {wording.plan_text(yard, plan, skipped)}"
  news.tell_owner(edit db.news, edit tx, yard, plan.change.horse, plan.date, text)
  if plan.favor is some(favor) and yard.owner_of(favor.horse) != yard.owner_of(plan.change.horse) {
    news.tell_owner(edit db.news, edit tx, yard, favor.horse, plan.date, text)
  }

  skipped
}
