// Whether a day's bookings are safe for the horses. promises.stet says what that has to mean.
import ./booking { Booking, Grazer, gate_times, grazers_at }
import ./clock { Minute, Span, minutes_in_day }
import ./lemmas
import ./promises
import ./yard { HorseId, PaddockId, Yard }

pub type Hazard = alone(HorseId) | enemies(HorseId, HorseId) | crowded | closed

pub data Problem { hazard: Hazard, paddock: PaddockId, span: Span }

// Only the minutes from `start` on count, since what the manager learns at noon can't change the
// morning.
pub fn is_safe(yard: Yard, bookings: [Booking], start: Minute) -> Bool {
  claim result
    == (promises.has_no_double_bookings(bookings)
      and promises.has_no_void_bookings(yard, bookings, start)
      and every minute in start..minutes_in_day { promises.all_hold(yard, bookings, minute) })

  if has_clash(bookings) or has_void(yard, bookings, start) { return false }

  // Nothing changes between two gate times, so the minutes in between needn't be looked at.
  times = gate_times(bookings)
  for minute in start..minutes_in_day {
    invariant every earlier in start..minute { promises.all_hold(yard, bookings, earlier) }

    if minute > start and not times.has(minute) {
      proof lemmas.quiet_minute_changes_nothing(yard, bookings, minute)
    } else if not is_safe_at(yard, bookings, minute) {
      return false
    }
  }

  true
}

fn has_clash(bookings: [Booking]) -> Bool {
  claim result == not promises.has_no_double_bookings(bookings)

  for i, booking in bookings {
    if bookings[..i].any(earlier => earlier.clashes_with(booking)) { return true }
  }

  false
}

fn has_void(yard: Yard, bookings: [Booking], start: Minute) -> Bool {
  claim result == not promises.has_no_void_bookings(yard, bookings, start)

  bookings.any(booking => booking.span.to > start and is_void(yard, booking))
}

// Whether its horse has left, or its paddock is closed.
pub fn is_void(yard: Yard, booking: Booking) -> Bool {
  yard.horses.get(booking.horse)?.has_left == true
    or (booking.paddock() is some(id) and yard.paddocks.get(id)?.is_closed == true)
}

fn is_safe_at(yard: Yard, bookings: [Booking], minute: Int) -> Bool {
  claim result == promises.all_hold(yard, bookings, minute)

  grazers = grazers_at(bookings, minute)
  prove every grazer in grazers {
    lemmas.is_well_among(yard, grazers, grazer)
      == promises.is_well(yard, bookings, grazer.horse, grazer.paddock, minute)
  } by {
    lemmas.grazers_are_enough(yard, bookings, minute, grazers, grazer)
  }

  grazers.all(grazer => hazard_to(yard, grazers, grazer) is none)
}

pub fn hazard_to(yard: Yard, grazers: [Grazer], grazer: Grazer) -> Hazard? {
  claim (result is none) == lemmas.is_well_among(yard, grazers, grazer)

  paddock = yard.paddocks.get(grazer.paddock) else return :closed
  if paddock.is_closed { return :closed }

  herd = grazers.filter(other => other.paddock == grazer.paddock)
  if herd.first_where(other => yard.are_enemies(grazer.horse, other.horse)) is some(enemy) {
    return :enemies(min(grazer.horse, enemy.horse), max(grazer.horse, enemy.horse))
  }

  if herd.size > paddock.capacity { return :crowded }
  is_alone = herd.all(other => other.horse == grazer.horse)
  if is_alone and yard.needs_company(grazer.horse) { :alone(grazer.horse) } else { none }
}

// Says what's wrong in the paddocks from `start` on, earliest first. `is_safe` decides, and this
// explains.
pub fn problems(yard: Yard, bookings: [Booking], start: Minute) -> List<Problem> {
  claim every problem in result { problem.span.from >= start }

  var found = List<Problem>()
  for span in steady_spans(bookings, start) {
    grazers = grazers_at(bookings, span.from)
    for grazer in grazers {
      hazard = hazard_to(yard, grazers, grazer) else continue
      add_problem(edit found, Problem { hazard, paddock: grazer.paddock, span })
    }
  }

  found
}

// Cuts the day from `start` on into spans during which no horse comes or goes.
pub fn steady_spans(bookings: [Booking], start: Minute) -> List<Span> {
  claim every span in result { span.from >= start }

  var spans = List<Span>(), from: Int = start
  times = gate_times(bookings)
  for minute in start + 1..=minutes_in_day {
    if not times.has(minute) { continue }
    spans.push(Span { from, to: minute })
    from = minute
  }

  spans
}

// A problem that goes on from an earlier one lengthens that.
fn add_problem(edit found: List<Problem>, problem: Problem) {
  for edit earlier in found {
    is_same = earlier.hazard == problem.hazard and earlier.paddock == problem.paddock
    if is_same and earlier.span.to >= problem.span.from {
      earlier.span = Span { from: earlier.span.from, to: problem.span.to }
      return
    }
  }

  found.push(problem)
}
