// What someone wants to do to a day's bookings.
import time
import ./booking { Booking }
import ./clock { Minute, Span }
import ./meanings
import ./yard { HorseId, PaddockId }

// A new booking has only `added`, a cancellation only `removed`, and an edit both.
pub data Change { horse: HorseId, removed: Booking? = none, added: Booking? = none }
  where (removed is not none or added is not none)
    and (removed?.horse else horse) == horse
    and (added?.horse else horse) == horse

pub fn Change.adding(booking: Booking) -> Change { Change { horse: booking.horse, added: booking } }

pub fn Change.canceling(booking: Booking) -> Change {
  Change { horse: booking.horse, removed: booking }
}

pub fn Change.bookings(self) -> List<Booking> { [@removed, @added].filter_map(it => it) }

// Returns whether the day still has the booking that this replaces, and from `start` on has no
// other that clashes with the one that it adds.
pub fn Change.fits(self, day: [Booking], start: Minute) -> Bool {
  if @removed is some(booking) and not day.has(booking) { return false }
  added = @added else return true
  not day.any(other => {
    other != @removed and other.clashes_with(added) and min(other.span.to, added.span.to) > start
  })
}

// Makes a change safe by having a horse spend some time in a paddock, or in the barn if `paddock`
// is none. That takes the place of any paddock time that it had then.
pub data Favor { horse: HorseId, paddock: PaddockId?, spans: List<Span> }
  where 1 <= spans.size <= most_spans

const most_spans = 12

pub fn Favor.over(spans: [Span], horse: HorseId, paddock: PaddockId?) -> Favor? {
  if 1 <= spans.size <= most_spans { Favor { horse, paddock, spans } } else { none }
}

pub table Repeat | label: Str            | days_apart: Int | times: Int {
  once           | "Just this day"       | 1               | 1
  week           | "Daily for a week"    | 1               | 7
  month          | "Daily for 4 weeks"   | 1               | 28
  weekly         | "Weekly for 12 weeks" | 7               | 12
}

// On each day, the change and the favor are saved together or not at all.
pub data Plan { date: time.Date, change: Change, favor: Favor? = none, repeat: Repeat = :once }

// The time that it asks for on a day, from `start` on.
pub fn Plan.wanted_from(self, start: Minute) -> List<Booking> {
  var wanted = List<Booking>()
  if @change.added is some(added) { wanted.push(added) }
  if @favor is some(Favor { horse, paddock: some(id), spans }) {
    wanted += spans.map(span => Booking { horse, activity: :turnout(id), span })
  }

  wanted.filter_map(it => Booking {
    ..it,
    span: try Span.between(max(it.span.from, start), it.span.to),
  })
}

pub fn Plan.dates(self) -> List<time.Date> {
  claim every date: time.Date { result.has(date) == meanings.is_day_of(self, date) }

  var dates = List<time.Date>()
  for i in 0..@repeat.times {
    invariant every date: time.Date {
      dates.has(date)
        == (meanings.is_day_of(self, date)
          and time.days_between(@date, date) < i * @repeat.days_apart)
    }

    dates.push(@date.plus_days(i * @repeat.days_apart) else break)
  }

  dates
}
