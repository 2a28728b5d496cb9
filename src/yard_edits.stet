// What follows from a change to the horses, the paddocks or the time zone: every day to come is
// made safe again, and the owners are told what that took.
import time
import server/backend { Tx }
import ../share/clock { StableTime }
import ../share/meanings { only_loses_from }
import ../share/safety
import ../share/wording
import ../share/yard { HorseId, Yard }
import ./alerts
import ./edit_effects { Recall, lists_all_lost }
import ./endings
import ./news
import ./settling
import ./shown_lists
import ./state { Day, State, bookings_in }

// What `follow_up` would take, if the yard became this one.
pub fn foresee(db: State, yard: Yard, now: StableTime, edited: HorseId?) -> List<Recall> {
  db.days.all().from(now.date).keys().flat_map(date => {
    settled = settling.settle(yard, db.bookings_on(date), now.start_on(date), edited)
    edit_effects.of(date, settled.losses)
  })
}

// Every change to the yard ends with this. `shown` is the time that the manager was told it would
// take, and `cause` completes "Because of".
pub fn follow_up(
  edit db: State,
  edit tx: Tx,
  cause: Str,
  shown: [Recall]? = none,
  edited: HorseId? = none,
) {
  claim if succeeds and shown is some(expected) { lists_all_lost(expected, old db.days, db.days) }
  claim if succeeds {
    every id: Text {
      db.requests.row(id)
        == endings.left_of((old db).requests.row(id), old db.days, db.days, db.clock(tx.now))
    }
  }

  yard = db.yard()
  before = copy db.days
  taken = settle_days(edit db.days, yard, db.clock(tx.now), edited)
  if shown is some(expected) {
    shown_lists.check(taken, edit_effects.first_lines(expected), edit_effects.not_shown)
  }

  endings.after_change(edit db, edit tx, before)
  tell_owners(edit db.news, edit tx, yard, taken, cause)
}

fn settle_days(
  edit days: state.DayTable,
  yard: Yard,
  now: StableTime,
  edited: HorseId?,
) -> List<Recall> {
  claim every date: time.Date {
    if date < now.date {
      identical(days.row(date), (old days).row(date))
    } else if days.row(date) is some(day) {
      safety.is_safe(yard, day.bookings, now.start_on(date))
    }
  }

  claim every date: time.Date {
    only_loses_from(now.start_on(date), bookings_in(old days, date), bookings_in(days, date))
  }

  claim lists_all_lost(result, old days, days)

  var recalls = List<Recall>()
  dates = days.all().keys().filter(date => date >= now.date)
  for done, date in dates {
    invariant every other: time.Date {
      if not dates[..done].has(other) {
        identical(days.row(other), (old days).row(other))
      } else if days.row(other) is some(day) {
        safety.is_safe(yard, day.bookings, now.start_on(other))
      }
    }

    invariant every other: time.Date {
      only_loses_from(now.start_on(other), bookings_in(old days, other), bookings_in(days, other))
    }

    invariant lists_all_lost(recalls, old days, days)

    day = days.get(date) else continue
    settled = settling.settle(yard, day.bookings, now.start_on(date), edited)
    days.put(date, Day { bookings: settled.bookings })
    recalls += edit_effects.of(date, settled.losses)
  }

  recalls
}

// Each owner hears once about each of their horses.
fn tell_owners(
  edit inbox: state.NewsTable,
  edit tx: Tx,
  yard: Yard,
  recalls: [Recall],
  cause: Str,
) {
  for i, first in recalls {
    if recalls[..i].any(earlier => earlier.horse == first.horse) { continue }
    later_days = recalls.count(it => it.horse == first.horse) - 1
    more = if later_days == 0 {
      ""
    } else {
      ", and loses time on {later_days.with_noun("later day", "later days")}"
    }

    text = "Because of {cause}, {yard.horse_name(first.horse)} is no longer booked {wording.spans_text(first.spans)}{more}."
    news.tell_owner(edit inbox, edit tx, yard, first.horse, first.date, text)
    subject = "Canceled time on {wording.date_text(first.date)}"
    alerts.send(edit tx, yard.owner_of(first.horse) else "", subject, text)
  }
}
