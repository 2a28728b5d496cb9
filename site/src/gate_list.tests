import time
import ../../share/booking { grazers_at }
import ../../share/clock { Span, StableTime }
import ../../share/examples {
  Drawn, at, biscuit, drawn_day, duke, juniper, meadow, pepper, small_yard, turnout, willow,
}

// Duke fights with three others, and each feud is noted on just one of the two.
const feuds = [(duke, juniper), (biscuit, duke), (duke, willow), (pepper, juniper)]

fn sheet_of(
  bookings: [Booking],
  last_night: [Booking] = [],
  next_morning: [Booking] = [],
) -> DaySheet {
  var yard = small_yard()
  for (one, other) in feuds {
    if edit yard.horses.get(one) is some(horse) { horse.enemies.push(other) }
  }

  date = time.Date { year: 2027, month: 3, day: 1 }
  DaySheet {
    date,
    now: StableTime { date, minute: 0 },
    yard,
    bookings,
    my_horses: [],
    bookable: [],
    last_night: last_night.filter(it => it.span.to == minutes_in_day),
    next_morning: next_morning.filter(it => it.span.from == 0),
  }
}

fn lines_at(sheet: DaySheet, minute: Int) -> List<Text> {
  rounds(sheet).first_where(round => round.minute == minute)?.moves else []
}

// The names of the enemies that a horse would meet as they come out, if it went straight in.
fn met_at_the_gate(yard: Yard, day: [Booking], horse: HorseId, minute: Int) -> List<Text> {
  (before, after) = (grazers_at(day, minute - 1), grazers_at(day, minute))
  entering = after.first_where(it => it.horse == horse and not before.has(it)) else return []
  before
    .filter(it => it.paddock == entering.paddock and not after.has(it))
    .filter(it => feuds.has((horse, it.horse)) or feuds.has((it.horse, horse)))
    .map(it => yard.horse_name(it.horse))
    .sorted()
}

test "a line names just the enemies that its horse would meet, and comes after those that name none" (
  drawn: List<Drawn>,
) {
  sheet = sheet_of(drawn_day(drawn))
  yard = sheet.yard
  names = yard.horses.keys().map(horse => yard.horse_name(horse)).sorted()
  for minute in at(1200)..at(1220) {
    lines = lines_at(sheet, minute)
    expect lines == lines.sorted_by(line => (line.contains(", once "), line[..]))
    for horse in yard.horses.keys() {
      line = lines.first_where(it => it.starts_with(yard.horse_name(horse))) else ""
      warning = line.cut_text(", once ").1 else ""
      expect names.filter(name => warning.contains(name))
        == met_at_the_gate(yard, sheet.bookings, horse, minute)
    }
  }
}

test "three enemies are named in one line" {
  leaving = [willow, juniper, biscuit].map(horse => turnout(horse, meadow, 900, 1000))
  expect lines_at(sheet_of(leaving + [turnout(duke, meadow, 1000, 1100)]), at(1000)).last()
    == "Duke to Meadow, once Biscuit, Juniper and Willow are out"
}

// What's left within one day, once every booking has been made this much later.
fn shifted(day: [Booking], minutes: Int) -> List<Booking> {
  day.filter_map(it => Booking {
    ..it,
    span: try Span.between(
      max(it.span.from + minutes, 0),
      min(it.span.to + minutes, minutes_in_day),
    ),
  })
}

test "the lines for midnight are those that the same moves would have at noon" (
  drawn: List<Drawn>,
) {
  day = drawn_day(drawn)
  for minute in at(1200)..at(1220) {
    (evening, morning) = (shifted(day, minutes_in_day - minute), shifted(day, -minute))
    usual = lines_at(sheet_of(day), minute)
    if evening.any(it => it.span.to == minutes_in_day) {
      expect lines_at(sheet_of(evening, next_morning: morning), minutes_in_day) == usual
    }

    if morning.any(it => it.span.from == 0) {
      expect lines_at(sheet_of(morning, last_night: evening), 0) == usual
    }
  }
}
