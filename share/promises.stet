// What the app promises about a day's bookings, in the plainest terms. None of this runs. The
// claims in safety.stet tie the code to it, so it mustn't call that code.
import ./booking { Booking, Grazer }
import ./yard { HorseId, PaddockId, Yard }

spec fn is_on_a_ride(bookings: [Booking], horse: HorseId, minute: Int) -> Bool {
  any ride in bookings {
    ride.horse == horse and ride.activity is :ride and ride.span.from <= minute < ride.span.to
  }
}

// Whether this booking has its horse standing in that paddock.
pub spec fn puts_in(
  bookings: [Booking],
  booking: Booking,
  paddock: PaddockId,
  minute: Int,
) -> Bool {
  booking.activity == :turnout(paddock)
    and booking.span.from <= minute < booking.span.to
    and not is_on_a_ride(bookings, booking.horse, minute)
}

pub spec fn are_the_grazers(grazers: [Grazer], bookings: [Booking], minute: Int) -> Bool {
  (every grazer in grazers {
    any it in bookings {
      it.horse == grazer.horse and puts_in(bookings, it, grazer.paddock, minute)
    }
  })
    and (every it in bookings {
      if it.activity is :turnout(paddock) and puts_in(bookings, it, paddock, minute) {
        grazers.has(Grazer { horse: it.horse, paddock })
      }
    })
    and (every paddock: PaddockId {
      grazers.count(grazer => grazer.paddock == paddock)
        == bookings.count(it => puts_in(bookings, it, paddock, minute))
    })
}

pub spec fn all_hold(yard: Yard, bookings: [Booking], minute: Int) -> Bool {
  every booking in bookings {
    if booking.activity is :turnout(paddock) and puts_in(bookings, booking, paddock, minute) {
      is_well(yard, bookings, booking.horse, paddock, minute)
    }
  }
}

pub spec fn is_well(
  yard: Yard,
  bookings: [Booking],
  horse: HorseId,
  paddock: PaddockId,
  minute: Int,
) -> Bool {
  has_the_company_it_needs(yard, bookings, horse, paddock, minute)
    and meets_no_enemy(yard, bookings, horse, paddock, minute)
    and is_open_with_room(yard, bookings, paddock, minute)
}

pub spec fn has_the_company_it_needs(
  yard: Yard,
  bookings: [Booking],
  horse: HorseId,
  paddock: PaddockId,
  minute: Int,
) -> Bool {
  if yard.horses.get(horse) is some(listed) and listed.needs_company {
    any other in bookings {
      other.horse != horse and puts_in(bookings, other, paddock, minute)
    }
  }
}

pub spec fn meets_no_enemy(
  yard: Yard,
  bookings: [Booking],
  horse: HorseId,
  paddock: PaddockId,
  minute: Int,
) -> Bool {
  every other in bookings {
    if puts_in(bookings, other, paddock, minute) {
      not fights(yard, horse, other.horse) and not fights(yard, other.horse, horse)
    }
  }
}

spec fn fights(yard: Yard, horse: HorseId, other: HorseId) -> Bool {
  yard.horses.get(horse) is some(listed) and listed.enemies.has(other)
}

pub spec fn is_open_with_room(
  yard: Yard,
  bookings: [Booking],
  paddock: PaddockId,
  minute: Int,
) -> Bool {
  yard.paddocks.get(paddock) is some(listed)
    and not listed.is_closed
    and bookings.count(booking => puts_in(bookings, booking, paddock, minute)) <= listed.capacity
}

pub spec fn has_no_double_bookings(bookings: [Booking]) -> Bool {
  every i in 0..bookings.size {
    every j in 0..i {
      bookings[i].horse != bookings[j].horse
        or (bookings[i].activity is :ride) != (bookings[j].activity is :ride)
        or bookings[i].span.to <= bookings[j].span.from
        or bookings[j].span.to <= bookings[i].span.from
    }
  }
}

// No time from `start` on is booked for a horse that has left, or in a paddock that's closed.
pub spec fn has_no_void_bookings(yard: Yard, bookings: [Booking], start: Int) -> Bool {
  every booking in bookings {
    if booking.span.to > start {
      not (yard.horses.get(booking.horse) is some(horse) and horse.has_left)
        and not (booking.activity is :turnout(id)
          and yard.paddocks.get(id) is some(paddock)
          and paddock.is_closed)
    }
  }
}
