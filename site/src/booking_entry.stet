// What's entered in the booking form, and the booking that it stands for.
import time
import ../../share/booking { Booking, BookingNote }
import ../../share/clock { Span, end_minute_of, minute_of, minutes_in_day }
import ../../share/yard { HorseId, PaddockId }
import ../../src/bookings { DaySheet }

pub data Entry {
  horse: HorseId,
  is_ride: Bool,
  paddock: PaddockId?,
  date: time.Date?,
  from: time.TimeOfDay?,
  to: time.TimeOfDay?,
  note: Text,
}

pub fn Entry.of(booking: Booking, date: time.Date) -> Entry {
  Entry {
    horse: booking.horse,
    is_ride: booking.is_ride(),
    paddock: booking.paddock(),
    date,
    from: time_of_day(booking.span.from),
    to: time_of_day(booking.span.to),
    note: booking.note,
  }
}

// A first guess at a new booking, which is a ride if there's no paddock.
pub fn Entry.suggested(sheet: DaySheet, horse: HorseId, paddock: PaddockId?) -> Entry {
  date = if sheet.date < sheet.now.date { sheet.now.date } else { sheet.date }
  (usual_start, length) = if paddock is none { (10 * 60, 60) } else { (9 * 60, 6 * 60) }
  next_quarter = sheet.now.start_on(date).ceil_div(15) * 15
  from = min(max(usual_start, next_quarter), minutes_in_day - 15)
  span = Span { from, to: min(from + length, minutes_in_day) }
  activity = if paddock is some(id) { booking.Activity.turnout(id) } else { booking.Activity.ride }
  Entry.of(Booking { horse, activity, span }, date)
}

// Takes only a suggestion's time and place, since the rest may have been typed after it was made.
pub fn Entry.moved_to(self, suggested: Booking) -> Entry {
  Entry {
    ..self,
    paddock: suggested.paddock(),
    from: time_of_day(suggested.span.from),
    to: time_of_day(suggested.span.to),
  }
}

// This is none until every field has been filled in properly.
pub fn Entry.booking(self) -> Booking? {
  Booking {
    horse: @horse,
    activity: if @is_ride { :ride } else { :turnout(try @paddock) },
    span: try @span(),
    note: try BookingNote.of(@note.trim()),
  }
}

pub fn Entry.span(self) -> Span? { Span.between(minute_of(try @from), end_minute_of(try @to)) }

fn time_of_day(minute: Int) -> time.TimeOfDay? {
  time.TimeOfDay.of(minute / 60 % 24, minute % 60, 0)
}
