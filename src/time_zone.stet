// The stable's time zone, which decides what has already happened.
import calls
import text_search
import time
import tzdata
import server/backend { Now, Staff, Tx, User }
import ../share/clock { Span, StableTime }
import ../share/meanings { has_same_past, has_same_past_period }
import ../share/wording
import ../share/yard { Yard }
import ./state { DayTable, State, bookings_in }
import ./yard_edits

pub data Setting { name: Text?, now: StableTime }

export query current(_user: User, db: State, now: Now) -> Setting {
  Setting { name: db.zone, now: db.clock(now) }
}

export query matching(_manager: Staff, _db: State, typed: Text) -> List<Text> {
  var names = tzdata.names().filter(name => text_search.contains(name, typed.replace(" ", "_")))
  names.truncate(8)
  names
}

// Bookings and periods keep their times on the clock.
export mutation choose(_manager: Staff, edit db: State, edit tx: Tx, name: Text) {
  if tzdata.load(name) is none {
    fail calls.invalid("Pick a zone from the list, such as America/Chicago.")
  }

  was = db.clock(tx.now)
  db.zone = name
  (yard, now) = (db.yard(), db.clock(tx.now))
  check_crosses_no_period(yard, was, now)
  check_crosses_no_booking(db.days, yard, was, now)
  yard_edits.follow_up(edit db, edit tx, "a change to the stable's clock")
}

// Putting the clock back across a booking would let it be changed after it has happened. Putting it
// forward would record one that hasn't, and couldn't be undone.
fn check_crosses_no_booking(days: DayTable, yard: Yard, was: StableTime, now: StableTime) {
  claim if succeeds {
    every date: time.Date {
      day = bookings_in(days, date)
      has_same_past(day, was.start_on(date), day, now.start_on(date))
    }
  }

  dates = days.all().keys()
  for done, date in dates {
    invariant every earlier in dates[..done] {
      day = bookings_in(days, earlier)
      has_same_past(day, was.start_on(earlier), day, now.start_on(earlier))
    }

    (a, b) = (was.start_on(date), now.start_on(date))
    crossed = Span.between(min(a, b), max(a, b)) else continue
    if bookings_in(days, date).first_where(it => it.span.overlaps(crossed)) is some(booking) {
      (horse, day) = (yard.horse_name(booking.horse), wording.date_text(date))
      fail calls.invalid(
        "That would move the clock across {horse}'s booking on {day}, {booking.span.text()}. Set it when nothing is booked between the old time and the new."
      )
    }
  }
}

// Likewise, time that has been rested could be lifted, or a rest that's over be in force again.
fn check_crosses_no_period(yard: Yard, was: StableTime, now: StableTime) {
  claim if succeeds {
    every _, period in yard.periods { has_same_past_period(period, was, period, now) }
  }

  if was.minutes_until(now) == 0 { return }
  (earlier, later) = if was.is_before(now) { (was, now) } else { (now, was) }
  crossed = yard.periods.values()
      .first_where(it => it.from.is_before(later) and not it.is_over(earlier))
    else return
  name = match crossed.subject {
    :paddock(id) => "{yard.paddock_name(id)}'s closure"
    :horse(id) => "{yard.horse_name(id)}'s stall rest"
  }

  fail calls.invalid(
    "That would move the clock across {name} {wording.period_text(crossed)}. Set it when there's no closure or rest between the old time and the new."
  )
}
