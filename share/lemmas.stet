// The steps by which safety.stet is proved to keep the promises in promises.stet.
import ./booking { Booking, Grazer }
import ./promises { all_hold, is_well, puts_in }
import ./yard { PaddockId, Yard }

// What `is_well` says, in terms of who is standing where.
pub spec fn is_well_among(yard: Yard, grazers: [Grazer], grazer: Grazer) -> Bool {
  Grazer { horse, paddock } = grazer
  (every other in grazers {
    other.paddock != paddock or not yard.are_enemies(horse, other.horse)
  })
    and (not yard.needs_company(horse)
      or any other in grazers { other.paddock == paddock and other.horse != horse })
    and yard.paddocks.get(paddock) is some(listed)
    and not listed.is_closed
    and grazers.count(other => other.paddock == paddock) <= listed.capacity
}

pub proof fn grazers_are_enough(
  yard: Yard,
  bookings: [Booking],
  minute: Int,
  grazers: [Grazer],
  grazer: Grazer,
) {
  require promises.are_the_grazers(grazers, bookings, minute)
  claim is_well_among(yard, grazers, grazer)
    == is_well(yard, bookings, grazer.horse, grazer.paddock, minute)

  (horse, paddock) = (grazer.horse, grazer.paddock)
  prove promises.meets_no_enemy(yard, bookings, horse, paddock, minute) == (every other in grazers {
    other.paddock != paddock or not yard.are_enemies(horse, other.horse)
  })

  prove promises.has_the_company_it_needs(yard, bookings, horse, paddock, minute)
    == (not yard.needs_company(horse)
      or any other in grazers { other.paddock == paddock and other.horse != horse })
  prove promises.is_open_with_room(yard, bookings, paddock, minute)
    == (yard.paddocks.get(paddock) is some(listed)
      and not listed.is_closed
      and grazers.count(other => other.paddock == paddock) <= listed.capacity)
}

// A minute at which no booking starts or ends is as safe as the one before it.
pub proof fn quiet_minute_changes_nothing(yard: Yard, bookings: [Booking], minute: Int) {
  require every booking in bookings { booking.span.from != minute and booking.span.to != minute }
  require all_hold(yard, bookings, minute - 1)
  claim all_hold(yard, bookings, minute)

  prove every booking in bookings {
    every paddock: PaddockId {
      puts_in(bookings, booking, paddock, minute) == puts_in(bookings, booking, paddock, minute - 1)
    }
  }

  prove every paddock: PaddockId {
    bookings.count(booking => puts_in(bookings, booking, paddock, minute))
      == bookings.count(booking => puts_in(bookings, booking, paddock, minute - 1))
  }
}
