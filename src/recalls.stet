// The booked time that a change to the yard takes away. The manager sees it before they save, and
// the owners are told after.
import calls
import time
import server/backend { Now, Staff, Tx }
import ../share/clock { Span, StableTime, joined }
import ../share/meanings { Slot, includes, is_booked, only_loses_from }
import ../share/safety
import ../share/wording
import ../share/yard { Horse, HorseId, Paddock, PaddockId, Yard }
import ./alerts
import ./endings
import ./news
import ./settling { Loss }
import ./state { Day, State, bookings_in }

pub data Recall { horse: HorseId, date: time.Date, spans: List<Span> }

// allow(mass-assignment): nothing is saved.
export query for_horse(
  _manager: Staff,
  db: State,
  now: Now,
  id: HorseId,
  edited: Horse?,
) -> List<Recall> {
  var yard = db.yard()
  yard.horses[id] = edited else return []
  foresee(db, yard, db.clock(now), id)
}

// allow(mass-assignment): nothing is saved.
export query for_paddock(
  _manager: Staff,
  db: State,
  now: Now,
  id: PaddockId,
  edited: Paddock?,
) -> List<Recall> {
  var yard = db.yard()
  yard.paddocks[id] = edited else return []
  foresee(db, yard, db.clock(now), none)
}

fn foresee(db: State, yard: Yard, now: StableTime, edited: HorseId?) -> List<Recall> {
  db.days.all().from(now.date).keys().flat_map(date => {
    by_horse(date, settling.settle(yard, db.bookings_on(date), now.start_on(date), edited).losses)
  })
}

// Every change to the yard ends with this. `shown` is the time that the manager was told it would
// take, and `cause` completes "Because of".
pub fn follow_up(
  edit db: State,
  edit tx: Tx,
  cause: Str,
  shown: [Recall]? = none,
  edited: HorseId? = none,
) {
  claim if succeeds and shown is some(expected) { lists_all_lost(expected, old db.days, db.days) }
  claim if succeeds {
    every id: Text {
      db.requests.row(id)
        == endings.left_of((old db).requests.row(id), old db.days, db.days, db.clock(tx.now))
    }
  }

  yard = db.yard()
  before = copy db.days
  taken = settle_days(edit db.days, yard, db.clock(tx.now), edited)
  if shown is some(expected) { check_were_shown(taken, expected) }
  endings.after_change(edit db, edit tx, before)
  tell_owners(edit db.news, edit tx, yard, taken, cause)
}

fn settle_days(
  edit days: state.DayTable,
  yard: Yard,
  now: StableTime,
  edited: HorseId?,
) -> List<Recall> {
  claim every date: time.Date {
    if date < now.date {
      identical(days.row(date), (old days).row(date))
    } else if days.row(date) is some(day) {
      safety.is_safe(yard, day.bookings, now.start_on(date))
    }
  }

  claim every date: time.Date {
    only_loses_from(now.start_on(date), bookings_in(old days, date), bookings_in(days, date))
  }

  claim lists_all_lost(result, old days, days)

  var recalls = List<Recall>()
  dates = days.all().keys().filter(date => date >= now.date)
  for done, date in dates {
    invariant every other: time.Date {
      if not dates[..done].has(other) {
        identical(days.row(other), (old days).row(other))
      } else if days.row(other) is some(day) {
        safety.is_safe(yard, day.bookings, now.start_on(other))
      }
    }

    invariant every other: time.Date {
      only_loses_from(now.start_on(other), bookings_in(old days, other), bookings_in(days, other))
    }

    invariant lists_all_lost(recalls, old days, days)

    day = days.get(date) else continue
    settled = settling.settle(yard, day.bookings, now.start_on(date), edited)
    days.put(date, Day { bookings: settled.bookings })
    recalls += by_horse(date, settled.losses)
  }

  recalls
}

fn by_horse(date: time.Date, losses: [Loss]) -> List<Recall> {
  claim every loss in losses {
    every minute: Int {
      if includes(loss.span, minute) { lists(result, loss.horse, date, minute) }
    }
  }

  var spans = Map<HorseId, List<Span>>()
  for done, loss in losses {
    invariant every it in losses[..done] {
      spans.get(it.horse) is some(theirs) and theirs.has(it.span)
    }

    spans.get_or_insert(loss.horse, []).push(loss.span)
  }

  spans.map((horse, theirs) => Recall { horse, date, spans: joined(theirs) })
}

// Someone may have booked since the manager looked. Less than was shown is fine, as when time
// passes.
fn check_were_shown(recalls: [Recall], shown: [Recall]) {
  claim if succeeds {
    every recall in recalls {
      every span in recall.spans {
        every minute: Int {
          if includes(span, minute) { lists(shown, recall.horse, recall.date, minute) }
        }
      }
    }
  }

  for recall in recalls {
    seen =
      shown.first_where(it => it.horse == recall.horse and it.date == recall.date)?.spans else []
    if not recall.spans.all(span => seen.any(it => it.within(span) == span)) {
      fail calls.invalid(
        "This would take away booked time that you haven't been shown. Check the list, and save again."
      )
    }
  }
}

// Each owner hears once about each of their horses.
fn tell_owners(
  edit inbox: state.NewsTable,
  edit tx: Tx,
  yard: Yard,
  recalls: [Recall],
  cause: Str,
) {
  for i, first in recalls {
    if recalls[..i].any(earlier => earlier.horse == first.horse) { continue }
    later_days = recalls.count(it => it.horse == first.horse) - 1
    more = if later_days == 0 {
      ""
    } else {
      ", and loses time on {later_days.with_noun("later day", "later days")}"
    }

    text = "Because of {cause}, {yard.horse_name(first.horse)} is no longer booked {wording.spans_text(first.spans)}{more}."
    news.tell_owner(edit inbox, edit tx, yard, first.horse, first.date, text)
    subject = "Canceled time on {wording.date_text(first.date)}"
    alerts.send(edit tx, yard.owner_of(first.horse) else "", subject, text)
  }
}

// Every booked minute that has gone, on any day, is among `recalls`.
pub spec fn lists_all_lost(
  recalls: [Recall],
  before: state.DayTable,
  after: state.DayTable,
) -> Bool {
  every date: time.Date {
    every slot: Slot {
      if is_booked(bookings_in(before, date), slot)
          and not is_booked(bookings_in(after, date), slot) {
        lists(recalls, slot.horse, date, slot.minute)
      }
    }
  }
}

spec fn lists(recalls: [Recall], horse: HorseId, date: time.Date, minute: Int) -> Bool {
  any recall in recalls {
    recall.horse == horse
      and recall.date == date
      and any span in recall.spans { includes(span, minute) }
  }
}
