// A day's bookings, and where they put each horse.
import json { Json }
import ./clock { Span }
import ./meanings { Slot, is_booked, keeps_what_is_over }
import ./promises
import ./yard { HorseId, PaddockId }

// A ride takes a horse out of its paddock, and it goes back afterward if it has time left there.
pub type Activity = turnout(PaddockId) | ride

pub type BookingNote = Text where it.char_count() <= 60, "Keep the note to 60 characters."

// A booking has no id. A horse can't have two of a kind at once, so its value tells it from the
// rest, and a change that names an old value finds nothing.
pub data Booking { horse: HorseId, activity: Activity, span: Span, note: BookingNote = "" }

pub Booking is Json

// The paddock time that a substitute is given, by a favor or during a rest.
pub fn Booking.for_company(horse: HorseId, paddock: PaddockId, span: Span) -> Booking {
  Booking { horse, activity: :turnout(paddock), span, note: "For company" }
}

pub fn Booking.is_ride(self) -> Bool { @activity is :ride }

pub fn Booking.paddock(self) -> PaddockId? {
  if @activity is :turnout(paddock) { paddock } else { none }
}

// Returns whether the two would have one horse in two paddocks, or on two rides, at once.
pub fn Booking.clashes_with(self, other: Booking) -> Bool {
  @horse == other.horse and @is_ride() == other.is_ride() and @span.overlaps(other.span)
}

// Takes `span` out of a horse's paddock time, and leaves its rides as they are.
pub fn bring_in(edit day: List<Booking>, horse: HorseId, span: Span) {
  claim every booking: Booking {
    booking.horse == horse or day.has(booking) == (old day).has(booking)
  }

  claim every slot: Slot {
    is_booked(day, slot)
      == (is_booked(old day, slot)
        and not (slot.horse == horse and slot.activity is not :ride and span.covers(slot.minute)))
  }

  claim keeps_what_is_over(span.from, old day, day)

  day = day.flat_map(booking => {
    if booking.horse != horse or booking.is_ride() { return [copy booking] }
    booking.span.without(span).map(side => Booking { ..booking, span: side })
  })
}

// A horse that's standing in a paddock.
pub data Grazer { horse: HorseId, paddock: PaddockId }

pub fn grazers_at(bookings: [Booking], minute: Int) -> List<Grazer> {
  claim promises.are_the_grazers(result, bookings, minute)

  rides = bookings.filter(booking => booking.is_ride() and booking.span.covers(minute))
  var grazers = List<Grazer>()
  for done, booking in bookings {
    invariant every grazer in grazers {
      any it in bookings {
        it.horse == grazer.horse and promises.puts_in(bookings, it, grazer.paddock, minute)
      }
    }

    invariant every it in bookings[..done] {
      if it.activity is :turnout(place) and promises.puts_in(bookings, it, place, minute) {
        grazers.has(Grazer { horse: it.horse, paddock: place })
      }
    }

    invariant every place: PaddockId {
      grazers.count(grazer => grazer.paddock == place)
        == bookings[..done].count(it => promises.puts_in(bookings, it, place, minute))
    }

    paddock = booking.paddock() else continue
    if booking.span.covers(minute) and not rides.any(ride => ride.horse == booking.horse) {
      grazers.push(Grazer { horse: booking.horse, paddock })
    }
  }

  grazers
}

// The minutes at which a horse may come or go.
pub fn gate_times(bookings: [Booking]) -> Set<Int> {
  claim every booking in bookings {
    result.has(booking.span.from) and result.has(booking.span.to)
  }

  var times = Set<Int>()
  for booking in bookings {
    times.add(booking.span.from)
    times.add(booking.span.to)
  }

  times
}
