// Sets generated periods over two generated days, beside a model that's written from NOTES.md and
// goes minute by minute.
import server/store
import ../share/booking { Activity }
import ../share/clock { StableTime }
import ../share/examples {
  Drawn, at, biscuit, drawn_day, duke, juniper, meadow, orchard, pepper, period_on, ride,
  small_yard, today, tomorrow, turnout, willow,
}
import ./owner_rests
import ./period_effects { Stretch }
import ./settling
import ./state { Day, DayTable, bookings_in }
import ./substitutes

// ## The model

data Cell { horse: HorseId, activity: Activity, minute: Int, note: Text }

fn cells_of(bookings: [Booking]) -> List<Cell> {
  var cells = List<Cell>()
  for it in bookings {
    for minute in it.span.from..it.span.to {
      cells.push(Cell { horse: it.horse, activity: it.activity, minute, note: it.note })
    }
  }

  cells
}

fn is_barred(period: Period, date: time.Date, cell: Cell) -> Bool {
  when = (date.day, cell.minute)
  (period.from.date.day, Int(period.from.minute))
      <= when
      < (period.to.date.day, Int(period.to.minute))
    and match period.subject {
      :horse(horse) => cell.horse == horse
      :paddock(paddock) => cell.activity == :turnout(paddock)
    }
}

// The horses that are standing where this cell has its own, which is none if that's being ridden.
fn herd_of(cells: [Cell], cell: Cell) -> List<HorseId> {
  current = cells.filter(it => it.minute == cell.minute)
  ridden = current.filter(it => it.activity is :ride).map(it => it.horse)
  if ridden.has(cell.horse) { return [] }
  current
    .filter(it => it.activity == cell.activity and not ridden.has(it.horse))
    .map(it => it.horse)
}

fn is_lonely(cells: [Cell], cell: Cell) -> Bool {
  [willow, pepper].has(cell.horse) and herd_of(cells, cell).size == 1
}

fn is_fine(yard: Yard, date: time.Date, cells: [Cell]) -> Bool {
  cells.all(cell => {
    herd = herd_of(cells, cell)
    herd.size <= (if cell.activity == :turnout(meadow) { 2 } else { 3 })
      and not (herd.has(duke) and herd.has(juniper))
      and not is_lonely(cells, cell)
      and not yard.periods.any((_, period) => is_barred(period, date, cell))
  })
}

data Modeled { cells: List<Cell>, lonely: List<HorseId>, is_helped: Bool }

fn model_day(yard: Yard, date: time.Date, before: [Cell], proposal: Proposal) -> Modeled {
  kept = before.filter(it => not is_barred(proposal.period, date, it))
  alone = kept.filter(it => is_lonely(kept, it))
  var helped = copy kept
  if proposal.move_to is some(paddock) {
    helped += before
      .filter(it => not kept.has(it))
      .map(it => Cell { ..it, activity: :turnout(paddock) })
  }

  if proposal.substitute is some(horse)
      and (proposal.period.subject, horse) != (:horse(duke), juniper)
      and (proposal.period.subject, horse) != (:horse(juniper), duke) {
    for it in alone {
      helped.retain(own => own.horse != horse or own.minute != it.minute or own.activity is :ride)
      helped.push(Cell { ..it, horse, note: "For company" })
    }
  }

  is_helped = helped != kept and is_fine(yard, date, helped)
  Modeled {
    cells: if is_helped { helped } else { kept.filter(it => not alone.has(it)) },
    lonely: alone.map(it => it.horse),
    is_helped,
  }
}

// ## The steps

// Each end is within a few minutes of noon. A period runs within one of the days, or over both.
data Step { subject: u8, days: u8, from: u8, length: u8, helper: u8?, owned: u8 }
type Steps = List<Step> where 1 <= it.size <= 4

const all_horses: List<HorseId> = [biscuit, duke, juniper, pepper, willow]

fn Step.proposal(self) -> Proposal {
  (first, last) = [(today, today), (tomorrow, tomorrow), (today, tomorrow)][@days % 3]
  minute = at(1200) + @from % 8
  from = StableTime { date: first, minute }
  to = StableTime { date: last, minute: minute + @length % 12 + 1 }
  if all_horses.get(@subject % 8) is some(horse) {
    substitute = @helper.map(it => all_horses[it % 5])
    Proposal { period: Period { subject: :horse(horse), from, to }, substitute }
  } else {
    period = Period { subject: :paddock([orchard, meadow][@subject % 2]), from, to }
    Proposal { period, move_to: @helper.map(it => [meadow, orchard][it % 2]) }
  }
}

// The resting horse, and any of the others.
fn Step.owners_horses(self, resting: HorseId) -> List<HorseId> {
  all_horses.filter(horse => horse == resting or ((@owned >> Int(horse)) & 1) == 1)
}

// Most generated days have few horses together, so this one begins with two pairs.
fn safe_day(drawn: [Drawn]) -> List<Booking> {
  pairs = [
    turnout(willow, orchard, 1200, 1207),
    turnout(juniper, orchard, 1200, 1212),
    turnout(pepper, meadow, 1204, 1210),
    turnout(biscuit, meadow, 1203, 1210),
  ]
  var day = drawn_day(drawn)
  day += pairs.filter(it => not day.any(other => other.clashes_with(it)))
  safe = settling.settle(small_yard(), day, 0, none).bookings
  safe.map(it => Booking { ..it, note: it.span.text() })
}

fn unnoted(cells: [Cell]) -> Set<Cell> { Set.of(cells.map(it => Cell { ..it, note: "" })) }

fn listed(stretches: [Stretch]) -> Set<Cell> {
  unnoted(cells_of(stretches.flat_map(it => {
    it.spans.map(span => Booking { horse: it.horse, activity: it.activity, span })
  })))
}

fn check_effects(date: time.Date, before: [Booking], after: [Booking], proposal: Proposal) {
  (was, now) = (unnoted(cells_of(before)), unnoted(cells_of(after)))
  lost = cells_of(before).filter(it => not now.has(Cell { ..it, note: "" }))
  gained = unnoted(cells_of(after).filter(it => not was.has(Cell { ..it, note: "" })))
  shown = period_effects.of(date, proposal.period.subject, before, after)
  has_moved = proposal.move_to is not none and gained.size > 0
  expect (listed(shown.canceled), listed(shown.moved), listed(shown.lent))
    == if has_moved { (Set(), gained, Set()) } else { (unnoted(lost), Set(), gained) }
}

fn check_offers(yard: Yard, days: DayTable, period: Period, owners_horses: [HorseId]) {
  outcomes = all_horses.map(horse => [today, tomorrow].map(date => {
    model_day(yard, date, cells_of(bookings_in(days, date)), Proposal { period, substitute: horse })
  }))

  var expected = List<(HorseId, Int)>()
  for count in [2, 1] {
    for i, horse in all_horses {
      if outcomes[i].count(it => it.is_helped) == count { expected.push((horse, count)) }
    }
  }

  need = substitutes.find(yard, days, period, all_horses)
  expect need.offers.map(it => (it.horse, it.days)) == expected
  expect need.lonely == all_horses.filter(horse => outcomes[0].any(it => it.lonely.has(horse)))
  expect need.days == outcomes[0].count(it => not it.lonely.is_empty())
  expect substitutes.find(yard, days, period, owners_horses).offers.map(it => (it.horse, it.days))
    == expected.filter(it => owners_horses.has(it.0))
}

// An owner is refused just when a minute would change for a horse that isn't theirs.
fn check_owners_refusal(
  yard: Yard,
  before: DayTable,
  after: DayTable,
  rest: Proposal,
  owners_horses: [HorseId],
) {
  upset = [today, tomorrow].flat_map(date => {
    was = cells_of(bookings_in(before, date))
    now = model_day(yard, date, was, rest).cells
    (was + now).filter(it => was.has(it) != now.has(it) and not owners_horses.has(it.horse))
  })

  changed = [today, tomorrow].map(date => {
    period_effects.of(
      date,
      rest.period.subject,
      bookings_in(before, date),
      bookings_in(after, date),
    )
  })

  found = owner_rests.refusal_for_others_horse(yard, owners_horses, changed, before, after)
  expect (found is none) == upset.is_empty()
  expect found is not some(reason) or upset.any(it => reason.contains(yard.horse_name(it.horse)))
}

test "periods cancel, move, lend, list and offer just what the model says" (
  first: List<Drawn>,
  second: List<Drawn>,
  steps: Steps,
) {
  var yard = small_yard(), days: DayTable = store.Table()
  days.put(today, Day { bookings: safe_day(first) })
  days.put(tomorrow, Day { bookings: safe_day(second) })
  for number, step in steps {
    proposal = step.proposal()
    yard.periods["{number}"] = proposal.period
    earlier = copy days
    for date in [today, tomorrow] {
      before = bookings_in(days, date)
      after = clear(yard, date, 0, before, proposal) else before
      expect Set.of(cells_of(after))
        == Set.of(model_day(yard, date, cells_of(before), proposal).cells)
      check_effects(date, before, after, proposal)
      days.put(date, Day { bookings: after })
    }

    :horse(resting) = proposal.period.subject else continue
    check_offers(yard, earlier, proposal.period, step.owners_horses(resting))
    check_owners_refusal(yard, earlier, days, proposal, step.owners_horses(resting))
  }
}

// ## Days that the generated ones don't reach

test "a split may pass the limit on a horse's bookings, but a move may not" {
  var day: List<Booking> = [turnout(juniper, orchard, 900, 1500)]
  for minute in 0..23 { day.push(ride(juniper, minute, minute + 1)) }
  for (from, to, size, moved) in [(1000, 1100, 25, 0), (900, 1500, 24, 1)] {
    proposal = Proposal { period: period_on(today, :paddock(orchard), from, to), move_to: meadow }
    after = clear(small_yard(), today, 0, day, proposal) else never
    expect (after.size, after.count(it => it.paddock() == meadow)) == (size, moved)
  }
}

// The server's clock can be set back to time that the manager has since found to be unsafe.
test "a period is refused, and doesn't reach outside itself, on a day that's unsafe elsewhere" {
  day = [turnout(willow, orchard, 800, 900), turnout(duke, meadow, 1000, 1100)]
  proposal = Proposal { period: period_on(today, :horse(duke), 1000, 1100) }
  expect clear(small_yard(), today, 0, day, proposal) fails e
    and e.message == "Willow would be alone in Orchard, 8am–9am."
}
