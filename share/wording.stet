// How bookings and their problems are put to people.
import time
import ./booking { Activity, Booking }
import ./clock { Span, StableTime, clock_text, joined_by_key, minutes_in_day }
import ./period { Overlap, Period, Subject }
import ./plan { Change, Favor, Plan }
import ./safety { Problem }
import ./yard { Yard }

pub fn place_text(yard: Yard, booking: Booking) -> Text { activity_text(yard, booking.activity) }

pub fn activity_text(yard: Yard, activity: Activity) -> Text {
  if activity is :turnout(paddock) { yard.paddock_name(paddock) } else { "Ride" }
}

pub fn problem_text(yard: Yard, problem: Problem) -> Text {
  (paddock, when) = (yard.paddock_name(problem.paddock), problem.span.text())
  match problem.hazard {
    :alone(horse) => "{yard.horse_name(horse)} would be alone in {paddock}, {when}."
    :enemies(a, b) =>
      "{yard.horse_name(a)} and {yard.horse_name(b)} fight, and would share {paddock}, {when}."
    :crowded => "{paddock} would have too many horses, {when}."
    :closed => "{paddock} is closed."
  }
}

// Each paddock or horse gets one sentence, however many of its periods are in the way.
pub fn overlaps_text(yard: Yard, overlaps: [Overlap]) -> Text {
  joined_by_key(overlaps.map(it => (it.subject, it.span)))
    .map(((subject, spans)) => "{subject_text(yard, subject)}, {spans_text(spans)}.")
    .join(" ")
}

pub fn subject_text(yard: Yard, subject: Subject) -> Text {
  match subject {
    :paddock(id) => "{yard.paddock_name(id)} is closed"
    :horse(id) => "{yard.horse_name(id)} is on stall rest"
  }
}

pub fn period_text(period: Period) -> Text {
  Period { from, to, .. } = period
  if from.date == to.date and period.span_on(from.date) is some(span) {
    return "on {date_text(from.date)}, {hours_text(span)}"
  }

  year = if to.date.year == from.date.year { "" } else { ", {to.date.year}" }
  "from {moment_text(from)} to {moment_text(to)}{year}"
}

// The part of one day that a period takes.
pub fn hours_text(span: Span) -> Text {
  if span.length() == minutes_in_day { "all day" } else { span.text() }
}

fn moment_text(moment: StableTime) -> Text {
  day = date_text(moment.date)
  if moment.minute == 0 { return "the start of {day}" }
  if moment.minute == minutes_in_day { return "the end of {day}" }
  "{clock_text(moment.minute)} on {day}"
}

pub fn spans_text(spans: [Span]) -> Text { spans.map(span => span.text()).join(" and ") }

pub fn favor_text(yard: Yard, favor: Favor) -> Text {
  (horse, when) = (yard.horse_name(favor.horse), spans_text(favor.spans))
  match favor.paddock {
    some(paddock) => "{horse} goes into {yard.paddock_name(paddock)} for company, {when}"
    none => "{horse} waits in the barn, {when}"
  }
}

pub fn change_text(yard: Yard, change: Change) -> Text {
  horse = yard.horse_name(change.horse)
  match (change.removed, change.added) {
    (some(was), some(now)) =>
      "{horse} has {booking_text(yard, now)}, in place of {booking_text(yard, was)}"
    (some(was), none) => "{horse} no longer has {booking_text(yard, was)}"
    (none, some(now)) => "{horse} has {booking_text(yard, now)}"
    (none, none) => panic("a change removes or adds something")
  }
}

fn booking_text(yard: Yard, booking: Booking) -> Text {
  what = if booking.paddock() is some(id) { "time in {yard.paddock_name(id)}" } else { "a ride" }
  "{what}, {booking.span.text()}"
}

// `skipped` are the later days on which it couldn't be done.
pub fn plan_text(yard: Yard, plan: Plan, skipped: [time.Date]) -> Text {
  var text = "{change_text(yard, plan.change)}."
  if plan.favor is some(favor) { text.add(" {favor_text(yard, favor)}.") }
  if plan.repeat is not :once {
    except = if skipped.is_empty() { "" } else { ", except on {skipped.map(date_text).join(", ")}" }
    text.add(" That repeats {plan.repeat.label.lower_ascii()}{except}.")
  }

  text
}

pub fn date_text(date: time.Date) -> Text {
  "{time.month_names[date.month - 1].first_bytes(3)} {date.day}"
}
