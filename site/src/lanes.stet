// Turns a day's bookings into the rows and bars that are drawn for it.
import ../../share/booking { Booking, grazers_at }
import ../../share/clock { Span, minutes_in_day }
import ../../share/safety
import ../../share/yard { HorseId, PaddockId, Yard }

// The part of a booking that shows in one piece.
pub data Bar { span: Span, booking: Booking }

// A ride's are those of the whole ride, or the horse would seem to be back when the bar ends.
pub fn Bar.times(self) -> Text {
  if @booking.is_ride() { @booking.span.text() } else { @span.text() }
}

// A time when `horse` needs company, and has nobody but the lane's horse.
pub data Reliance { span: Span, horse: HorseId }

// `covered` is paddock time that has no bar, since rides take all of it.
pub data Lane {
  key horse: HorseId,
  bars: List<Bar>,
  covered: List<Booking> = [],
  reliances: List<Reliance> = [],
}

// A lane for each horse that's booked in the paddock. A ride shows where it takes the horse out.
pub fn paddock_lanes(yard: Yard, bookings: [Booking], paddock: PaddockId) -> List<Lane> {
  turnouts = bookings.filter(booking => booking.paddock() == paddock)
  horses_of(yard, turnouts).map(horse => {
    rides = bookings.filter(booking => booking.horse == horse and booking.is_ride())
    theirs = turnouts.filter(booking => booking.horse == horse)
    bars = theirs.flat_map(turnout => split_by_rides(turnout, rides))
    Lane {
      horse,
      bars: bars.sorted_by(bar => bar.span.from),
      covered: theirs
        .filter(turnout => not bars.any(bar => bar.booking == turnout))
        .sorted_by(turnout => turnout.span.from),
      reliances: reliances_on(yard, bookings, paddock, horse),
    }
  })
}

pub fn ride_lanes(yard: Yard, bookings: [Booking]) -> List<Lane> {
  rides = bookings.filter(booking => booking.is_ride()).sorted_by(ride => ride.span.from)
  horses_of(yard, rides).map(horse => Lane {
    horse,
    bars: rides
      .filter(ride => ride.horse == horse)
      .map(ride => Bar { span: ride.span, booking: ride }),
  })
}

// One horse's day in a single row.
pub fn whereabouts(bookings: [Booking]) -> List<Bar> {
  rides = bookings.filter(booking => booking.is_ride())
  grazing = bookings
    .filter(booking => not booking.is_ride())
    .flat_map(turnout => split_by_rides(turnout, rides))
  bars = grazing.filter(bar => not bar.booking.is_ride())
    + rides.map(ride => Bar { span: ride.span, booking: ride })
  bars.sorted_by(bar => bar.span.from)
}

// The hours to draw: the usual working day, and more if something is booked outside it, or a
// closure begins or ends there.
pub fn drawn_hours(bookings: [Booking], closures: [Span] = []) -> Span {
  var from = 7 * 60, to = 19 * 60
  for booking in bookings {
    from = min(from, booking.span.from)
    to = max(to, booking.span.to)
  }

  for closure in closures {
    if closure.from > 0 {
      (from, to) = (min(from, closure.from), max(to, closure.from + 1))
    }

    if closure.to < minutes_in_day {
      (from, to) = (min(from, closure.to - 1), max(to, closure.to))
    }
  }

  Span { from: from / 60 * 60, to: to.ceil_div(60) * 60 }
}

// Each horse once, in the order that they first go out.
fn horses_of(yard: Yard, bookings: [Booking]) -> List<HorseId> {
  var horses = List<HorseId>()
  for booking in bookings.sorted_by(it => (it.span.from, yard.horse_name(it.horse))) {
    if not horses.has(booking.horse) { horses.push(booking.horse) }
  }

  horses
}

fn split_by_rides(turnout: Booking, rides: [Booking]) -> List<Bar> {
  var grazing: List<Span> = [turnout.span], bars = List<Bar>()
  for ride in rides {
    span = ride.span.within(turnout.span) else continue
    grazing = grazing.flat_map(part => part.without(span))
    bars.push(Bar { span, booking: ride })
  }

  bars + grazing.map(span => Bar { span, booking: turnout })
}

fn reliances_on(
  yard: Yard,
  bookings: [Booking],
  paddock: PaddockId,
  companion: HorseId,
) -> List<Reliance> {
  var found = List<Reliance>()
  for span in safety.steady_spans(bookings, 0) {
    herd = grazers_at(bookings, span.from).filter(it => it.paddock == paddock).map(it => it.horse)
    if herd.size != 2 or not herd.has(companion) { continue }
    horse = herd.first_where(it => it != companion and yard.needs_company(it)) else continue
    var from = span.from
    if found.last() is some(last) and last.horse == horse and last.span.to == span.from {
      from = last.span.from
      _ = found.pop()
    }

    found.push(Reliance { span: Span { from, to: span.to }, horse })
  }

  found
}
