// Carries out generated plans over three months, beside a model that's written from NOTES.md. The
// proofs say what a plan that's saved has done. This also says which are saved, which days are
// skipped, and when a favor is used.
import server/store
import ../share/booking { Activity }
import ../share/clock { Span }
import ../share/examples {
  biscuit, day, duke, juniper, meadow, orchard, pair, pepper, period_on, small_yard, today, turnout,
  willow,
}
import ../share/period
import ../share/plan { Change, Favor, Repeat }
import ../share/yard { HorseId }

// Every time in these tests is one of these, so what holds at each holds until the next.
const marks: List<Int> = [0, 1, 540, 600, 601, 720, 900, 1439, 1440]

// ## The model

data Cell { horse: HorseId, activity: Activity, minute: Int }

fn cells_of(bookings: [Booking]) -> List<Cell> {
  bookings.flat_map(it => {
    expect marks.has(it.span.from) and marks.has(it.span.to)
    marks
      .filter(minute => it.span.from <= minute < it.span.to)
      .map(minute => Cell { horse: it.horse, activity: it.activity, minute })
  })
}

fn is_fine_at(cells: [Cell], minute: Int) -> Bool {
  current = cells.filter(it => it.minute == minute)
  ridden = current.filter(it => it.activity is :ride).map(it => it.horse)
  [(orchard, 3), (meadow, 2)].all(((paddock, room)) => {
    herd = current
      .filter(it => it.activity == :turnout(paddock) and not ridden.has(it.horse))
      .map(it => it.horse)
    herd.size <= room
      and not (herd.has(duke) and herd.has(juniper))
      and herd != [willow]
      and herd != [pepper]
  })
}

// The periods of `yard_with_periods`, for the day that's `later` days after today.
fn is_barred(later: Int, cell: Cell) -> Bool {
  when = (later, cell.minute)
  (cell.activity == :turnout(meadow) and (1, 720) <= when < (3, 601))
    or (cell.horse == duke and later == 7 and 600 <= cell.minute < 900)
}

// What a day becomes, or none if the change can't be made.
fn model_day(
  later: Int,
  before: [Booking],
  change: Change,
  favor: Favor?,
  start: Int,
) -> Set<Cell>? {
  if change.bookings().any(it => it.span.to <= start) { return none }
  if change.removed is some(removed) and not before.has(removed) { return none }

  var coming = cells_of(before.filter(it => it != change.removed)).filter(it => it.minute >= start)
  if change.added is some(added) {
    for cell in cells_of([added]).filter(it => it.minute >= start) {
      is_taken = coming.any(it => {
        (it.horse, it.minute, it.activity is :ride) == (cell.horse, cell.minute, added.is_ride())
      })

      if is_taken or is_barred(later, cell) { return none }
      coming.push(cell)
    }
  }

  if favor is some(Favor { horse, paddock, spans }) {
    for minute in marks {
      if minute < start or not spans.any(it => it.from <= minute < it.to) { continue }
      coming.retain(it => it.horse != horse or it.minute != minute or it.activity is :ride)
      if paddock is some(id) { coming.push(Cell { horse, activity: :turnout(id), minute }) }
    }
  }

  if coming.any(cell => is_barred(later, cell)) { return none }
  if not marks.all(minute => is_fine_at(coming, minute)) { return none }
  Set.of(cells_of(before).filter(it => it.minute < start) + coming)
}

fn is_repeated_after(repeat: Repeat, days: Int) -> Bool {
  match repeat {
    :once => false
    :week => 1 <= days <= 6
    :month => 1 <= days <= 27
    :weekly => days is 7 | 14 | 21 | 28 | 35 | 42 | 49 | 56 | 63 | 70 | 77
  }
}

// ## The steps

data Pick { horse: u8, place: u8, from: u8, length: u8 }

fn Pick.booking(self) -> Booking {
  first = Int(@from) % (marks.size - 1)
  last = min(first + 1 + @length % 5, marks.size - 1)
  Booking {
    horse: [juniper, willow, duke, biscuit, pepper][@horse % 5],
    activity: [Activity.ride, :turnout(orchard), :turnout(meadow)][@place % 3],
    span: Span { from: marks[first], to: marks[last] },
  }
}

// `cover` has a favor take the place of the plan's own horse, as a suggestion would.
type Help = no_favor | cover(horse: u8) | other(Pick, Pick?)

data Step { clock: u8, day: u8, repeat: Repeat, removes: u8?, adds: Pick?, help: Help }
type Steps = List<Step> where it.size <= 12

fn yard_with_periods() -> Yard {
  var yard = small_yard()
  yard.periods["1"] = period.Period {
    subject: :paddock(meadow),
    from: StableTime { date: day(1), minute: 720 },
    to: StableTime { date: day(3), minute: 601 },
  }

  yard.periods["2"] = period_on(day(7), :horse(duke), 1000, 1500)
  yard
}

fn Step.plan(self, days: DayTable) -> Plan? {
  date = day([0, 1, 2, 7, -1][@day % 5])
  booked = bookings_in(days, date)
  removed = if @removes is some(index) { booked.get(index % max(booked.size, 1)) } else { none }
  own = removed else (try @adds).booking()
  added = @adds.map(it => Booking { ..it.booking(), horse: own.horse })
  favor: Favor? = match @help {
    :no_favor => none
    :cover(horse) => Favor {
      horse: [pepper, biscuit, duke, juniper, willow][horse % 5],
      paddock: orchard,
      spans: [own.span],
    }
    :other(first, second) => {
      spans = [some(first), second].filter_map(it => it?.booking().span)
      Favor { horse: first.booking().horse, paddock: first.booking().paddock(), spans }
    }
  }

  Plan { date, change: Change { horse: own.horse, removed, added }, favor, repeat: @repeat }
}

test "plans are saved, refused and repeated just as the model says" (steps: Steps) {
  var days: DayTable = store.Table(), now = StableTime { date: today, minute: 0 }
  for later in [0, 2, 3, 7, 14, 27, 77] { days.put(day(later), Day { bookings: pair }) }

  for step in steps {
    now.minute = max(now.minute, marks[step.clock % 6])
    plan = step.plan(days) else continue
    before = copy days
    start = if plan.date < today { 1440 } else if plan.date == today { now.minute } else { 0 }
    first_day = model_day(
      time.days_between(today, plan.date),
      bookings_in(before, plan.date),
      plan.change,
      plan.favor,
      start,
    )
    skipped = carry_out(edit days, yard_with_periods(), plan, now) catch _ {
      expect first_day is none
      continue
    }

    expect first_day is not none
    var expected_skips = List<time.Date>()
    for later in -1..=92 {
      date = day(later)
      was = bookings_in(before, date)
      var expected = if date == plan.date { first_day } else { none }
      if is_repeated_after(plan.repeat, time.days_between(plan.date, date)) {
        expected = model_day(later, was, plan.change, none, 0)
        if expected is none { expected = model_day(later, was, plan.change, plan.favor, 0) }
        if expected is none { expected_skips.push(date) }
      }

      expect Set.of(cells_of(bookings_in(days, date))) == (expected else Set.of(cells_of(was)))
    }

    expect skipped == expected_skips
  }
}

test "a repeat stops at a year ahead" {
  var days: DayTable = store.Table()
  change = Change.adding(turnout(juniper, orchard, 900, 1500))
  plan = Plan { date: day(360), change, repeat: :week }
  expect carry_out(edit days, small_yard(), plan, StableTime { date: today, minute: 0 })
    == [day(366)]
  expect days.size() == 6
}
