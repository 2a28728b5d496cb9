// What owners and managers are told about closures and rests.
import time
import server/backend { Tx, User }
import ../share/clock { joined }
import ../share/period { Period }
import ../share/wording
import ../share/yard { HorseId, Yard }
import ./access
import ./account
import ./alerts
import ./news
import ./period_effects { Effects, Stretch }
import ./state { NewsTable, State }

pub type Deed = set(List<Effects>) | lifted

// The owners hear of whatever is done, and the managers of what an owner does.
pub fn tell(
  edit db: State,
  edit tx: Tx,
  user: User,
  yard: Yard,
  period: Period,
  deed: Deed,
  today: time.Date,
) {
  match deed {
    :set(days) => tell_of_setting(edit db.news, edit tx, yard, period, days)
    :lifted => tell_of_lifting(edit db.news, edit tx, yard, period, today)
  }

  if access.is_manager(user) { return }
  owner = account.name_of(db, user.id)
  tell_managers(edit db.news, edit tx, yard, owner, deed, period, today)
}

// An owner hears once about each of their horses that's rested, or whose bookings change.
fn tell_of_setting(
  edit inbox: NewsTable,
  edit tx: Tx,
  yard: Yard,
  period: Period,
  days: [Effects],
) {
  cause = "{wording.subject_text(yard, period.subject)} {wording.period_text(period)}"
  opening = with_reason(cause, period)
  kind = if period.subject is :horse(_) { "Stall rest" } else { "A closure" }
  for horse, details in yard.horses {
    parts = [
      part(days, day => day.canceled.filter(it => it.horse == horse), _ => "is no longer booked"),
      part(
        days,
        day => day.moved.filter(it => it.horse == horse),
        first => "moves to {wording.activity_text(yard, first.activity)},",
      ),
      part(days, day => day.lent.filter(it => it.horse == horse), _ => "goes out for company,"),
    ].filter_map(it => it)
    if parts.is_empty() and period.subject != :horse(horse) { continue }

    text = opening + parts.map(it => " {details.name} {it.text}.").join("")
    date = parts.map(it => it.first_date).min() else period.from.date
    news.tell_owner(edit inbox, edit tx, yard, horse, date, text)
    alerts.send(
      edit tx,
      details.owner_id,
      "{kind} from {wording.date_text(period.from.date)}",
      text,
    )
  }
}

// A closure is news to everyone who has a horse at the stable. None of this is mailed.
fn tell_of_lifting(
  edit inbox: NewsTable,
  edit tx: Tx,
  yard: Yard,
  period: Period,
  today: time.Date,
) {
  (what, horses): (Text, List<HorseId>) = match period.subject {
    :paddock(id) => ("The closure of {yard.paddock_name(id)}", yard.stabled_horses())
    :horse(id) => ("{yard.horse_name(id)}'s stall rest", [id])
  }

  text = "{what} {wording.period_text(period)} has been lifted. No booking has changed."
  date = first_day_left(period, today)
  for owner_id in Set.of(horses.filter_map(horse => yard.owner_of(horse))) {
    if owner_id != tx.user_id { news.tell(edit inbox, edit tx, owner_id, date, text) }
  }
}

// None of this is mailed.
fn tell_managers(
  edit inbox: NewsTable,
  edit tx: Tx,
  yard: Yard,
  owner: Str,
  deed: Deed,
  rest: Period,
  today: time.Date,
) {
  :horse(id) = rest.subject else panic("an owner never sets or lifts a closure")
  (horse, when) = (yard.horse_name(id), wording.period_text(rest))
  text = match deed {
    :set(_) => with_reason("{owner} put {horse} on stall rest {when}", rest)
    :lifted => "{owner} lifted {horse}'s stall rest {when}. No booking has changed."
  }

  for manager_id in access.managers(tx.members) {
    news.tell(edit inbox, edit tx, manager_id, first_day_left(rest, today), text)
  }
}

fn with_reason(sentence: Str, period: Period) -> Text {
  if period.reason.is_blank() { "{sentence}." } else { "{sentence} ({period.reason})." }
}

fn first_day_left(period: Period, today: time.Date) -> time.Date {
  if period.from.date < today { today } else { period.from.date }
}

data Part { first_date: time.Date, text: Text }

// Gives the times on the first day for which `pick` finds any, and counts the other days.
fn part(days: [Effects], pick: fn(Effects) -> List<Stretch>, verb: fn(Stretch) -> Text) -> Part? {
  theirs = days.map(day => (day.date, pick(day))).filter(((_, listed)) => not listed.is_empty())
  (first_date, listed) = try theirs.first()
  spans = joined(listed.flat_map(it => it.spans))
  later = theirs.size - 1
  more = if later == 0 {
    ""
  } else {
    ", and at times on {later.with_noun("later day", "later days")}"
  }

  when = "{wording.spans_text(spans)} on {wording.date_text(first_date)}"
  Part { first_date, text: "{verb(listed[0])} {when}{more}" }
}
