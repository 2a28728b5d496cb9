// Makes a day safe again after the yard has changed under it. It only ever takes time away, since
// sending a horse somewhere new is for its owner to decide.
import ../share/booking { Booking, Grazer, bring_in, grazers_at }
import ../share/clock { Minute, Span }
import ../share/meanings { Slot, includes, is_booked, only_loses_from }
import ../share/safety { Hazard }
import ../share/yard { HorseId, PaddockId, Yard }

pub data Loss { horse: HorseId, span: Span }
pub data Settled { bookings: List<Booking>, losses: List<Loss> = [] }

// Of two horses that now fight, `edited` is the one that stays in.
pub fn settle(yard: Yard, bookings: [Booking], start: Minute, edited: HorseId?) -> Settled {
  claim safety.is_safe(yard, result.bookings, start)
  claim only_loses_from(start, bookings, result.bookings)
  claim lists_its_losses(bookings, result)

  var day = without_void_bookings(yard, bookings, start)
  if safety.is_safe(yard, day.bookings, start) { return day }

  for loss in cures(yard, day.bookings, start, edited) {
    invariant only_loses_from(start, bookings, day.bookings)
    invariant lists_its_losses(bookings, day)

    bring_in(edit day.bookings, loss.horse, loss.span)
    day.losses.push(loss)
  }

  if not safety.is_safe(yard, day.bookings, start) { panic("every hazard has been cured") }
  day
}

// Ends the bookings of horses that have left, and those in paddocks that are closed.
fn without_void_bookings(yard: Yard, bookings: [Booking], start: Minute) -> Settled {
  claim only_loses_from(start, bookings, result.bookings)
  claim lists_its_losses(bookings, result)

  var day = Settled { bookings: [] }
  for done, booking in bookings {
    invariant only_loses_from(start, bookings[..done], day.bookings)
    invariant lists_its_losses(bookings[..done], day)

    if safety.is_void(yard, booking)
        and Span.between(max(booking.span.from, start), booking.span.to) is some(lost) {
      day.losses.push(Loss { horse: booking.horse, span: lost })
      if Span.between(booking.span.from, start) is some(span) {
        day.bookings.push(Booking { ..booking, span })
      }
    } else {
      day.bookings.push(booking)
    }
  }

  day
}

// The paddock time that has to go. Bringing a horse in only affects that paddock at that time, so
// one pass through the day is enough.
fn cures(yard: Yard, bookings: [Booking], start: Minute, edited: HorseId?) -> List<Loss> {
  claim every loss in result { loss.span.from >= start }

  var losses = List<Loss>(), latest = Map<HorseId, Int>(), arrivals = Map<Grazer, Minute>()

  // This begins at midnight, since a stay may have begun before `start`.
  for steady in safety.steady_spans(bookings, 0) {
    grazers = grazers_at(bookings, steady.from)
    arrivals = Map.of(grazers, it => (it, arrivals.get(it) else steady.from))
    span = Span.between(max(steady.from, start), steady.to) else continue
    var herds = Map<PaddockId, List<Grazer>>()
    for grazer in in_order_of_arrival(arrivals) {
      herds.get_or_insert(grazer.paddock, []).push(grazer)
    }

    for horse in herds.values().flat_map(herd => to_keep_in(yard, herd, edited)) {
      if latest.get(horse) is some(i) and losses[i].span.to == span.from {
        losses[i].span = Span { from: losses[i].span.from, to: span.to }
      } else {
        latest[horse] = losses.size
        losses.push(Loss { horse, span })
      }
    }
  }

  losses
}

// On a tie, the horse that was added to the stable later comes later.
fn in_order_of_arrival(arrivals: Map<Grazer, Minute>) -> List<Grazer> {
  timed = arrivals.map((grazer, minute) => (minute, grazer))
  timed.sorted_by(((minute, grazer)) => (minute, grazer.horse)).map(((_, grazer)) => grazer)
}

// Takes horses out of one paddock until the rest are safe, since bringing one in can leave another
// alone. `herd` is in the order that they arrive.
fn to_keep_in(yard: Yard, take herd: List<Grazer>, edited: HorseId?) -> List<HorseId> {
  var kept_in = List<HorseId>()
  while first_hazard(yard, herd) is some(hazard) {
    horse = match hazard {
      :alone(lonely) => lonely
      :enemies(a, b) => if edited == a { a } else { b }
      :crowded | :closed => herd[herd.size - 1].horse
    }

    herd.retain(it => it.horse != horse)
    kept_in.push(horse)
  }

  kept_in
}

fn first_hazard(yard: Yard, herd: [Grazer]) -> Hazard? {
  for grazer in herd {
    if safety.hazard_to(yard, herd, grazer) is some(hazard) { return hazard }
  }

  none
}

spec fn lists_its_losses(before: [Booking], settled: Settled) -> Bool {
  every slot: Slot {
    if is_booked(before, slot) and not is_booked(settled.bookings, slot) {
      is_lost(settled.losses, slot.horse, slot.minute)
    }
  }
}

pub spec fn is_lost(losses: [Loss], horse: HorseId, minute: Int) -> Bool {
  any loss in losses { loss.horse == horse and includes(loss.span, minute) }
}
