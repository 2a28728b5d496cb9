// Makes a day safe again after the yard has changed under it. It only ever takes time away, since
// sending a horse somewhere new is for its owner to decide.
import ../share/booking { Booking, bring_in, grazers_at }
import ../share/clock { Minute, Span }
import ../share/meanings { Slot, includes, is_booked, only_loses_from }
import ../share/safety { Problem }
import ../share/yard { HorseId, Yard }

pub data Loss { horse: HorseId, span: Span }
pub data Settled { bookings: List<Booking>, losses: List<Loss> = [] }

// Of two horses that now fight, `edited` is the one that stays in.
pub fn settle(yard: Yard, bookings: [Booking], start: Minute, edited: HorseId?) -> Settled {
  claim safety.is_safe(yard, result.bookings, start)
  claim only_loses_from(start, bookings, result.bookings)
  claim lists_its_losses(bookings, result)

  var day = without_void_bookings(yard, bookings, start)

  // Bringing one horse in can leave another alone. Each round takes a minute or more, so this ends.
  while not safety.is_safe(yard, day.bookings, start) {
    invariant only_loses_from(start, bookings, day.bookings)
    invariant lists_its_losses(bookings, day)

    problem = safety.problems(yard, day.bookings, start).first()
      else panic("no change to the yard books a horse twice")
    loss = cure(day.bookings, problem, edited)
    bring_in(edit day.bookings, loss.horse, loss.span)
    day.losses.push(loss)
  }

  day
}

// Ends the bookings of horses that have left, and those in paddocks that are closed.
fn without_void_bookings(yard: Yard, bookings: [Booking], start: Minute) -> Settled {
  claim only_loses_from(start, bookings, result.bookings)
  claim lists_its_losses(bookings, result)

  var day = Settled { bookings: [] }
  for done, booking in bookings {
    invariant only_loses_from(start, bookings[..done], day.bookings)
    invariant lists_its_losses(bookings[..done], day)

    if safety.is_void(yard, booking)
        and Span.between(max(booking.span.from, start), booking.span.to) is some(lost) {
      day.losses.push(Loss { horse: booking.horse, span: lost })
      if Span.between(booking.span.from, start) is some(span) {
        day.bookings.push(Booking { ..booking, span })
      }
    } else {
      day.bookings.push(booking)
    }
  }

  day
}

fn cure(bookings: [Booking], problem: Problem, edited: HorseId?) -> Loss {
  match problem.hazard {
    :alone(horse) => Loss { horse, span: problem.span }
    :enemies(a, b) => Loss { horse: if edited == a { a } else { b }, span: problem.span }
    :crowded | :closed => last_one_in(bookings, problem)
  }
}

// The horse that came into the paddock last makes room, until the problem or its own time ends.
fn last_one_in(bookings: [Booking], problem: Problem) -> Loss {
  herd = grazers_at(bookings, problem.span.from).map(grazer => grazer.horse)
  turnouts = bookings.filter(it => {
    it.paddock() == problem.paddock and it.span.covers(problem.span.from) and herd.has(it.horse)
  })

  last = turnouts.sorted_by(it => it.span.from).last() else panic("a problem has a horse in it")
  Loss {
    horse: last.horse,
    span: Span { from: problem.span.from, to: min(problem.span.to, last.span.to) },
  }
}

spec fn lists_its_losses(before: [Booking], settled: Settled) -> Bool {
  every slot: Slot {
    if is_booked(before, slot) and not is_booked(settled.bookings, slot) {
      is_lost(settled.losses, slot.horse, slot.minute)
    }
  }
}

pub spec fn is_lost(losses: [Loss], horse: HorseId, minute: Int) -> Bool {
  any loss in losses { loss.horse == horse and includes(loss.span, minute) }
}
