// What someone wants to do to a day's bookings.
import time
import ./booking { Booking }
import ./yard { HorseId }

// A new booking has only `added`, a cancellation only `removed`, and an edit both.
pub data Change { horse: HorseId, removed: Booking? = none, added: Booking? = none }
  where (removed is not none or added is not none)
    and (removed?.horse else horse) == horse
    and (added?.horse else horse) == horse

pub fn Change.adding(booking: Booking) -> Change { Change { horse: booking.horse, added: booking } }

pub fn Change.canceling(booking: Booking) -> Change {
  Change { horse: booking.horse, removed: booking }
}

pub fn Change.bookings(self) -> List<Booking> { [@removed, @added].filter_map(it => it) }

pub data Plan { date: time.Date, change: Change }
