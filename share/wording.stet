// How bookings and their problems are put to people.
import ./booking { Booking }
import ./safety { Problem }
import ./yard { Yard }

pub fn place_text(yard: Yard, booking: Booking) -> Text {
  if booking.paddock() is some(paddock) { yard.paddock_name(paddock) } else { "Ride" }
}

pub fn problem_text(yard: Yard, problem: Problem) -> Text {
  (paddock, when) = (yard.paddock_name(problem.paddock), problem.span.text())
  match problem.hazard {
    :alone(horse) => "{yard.horse_name(horse)} would be alone in {paddock}, {when}."
    :enemies(a, b) =>
      "{yard.horse_name(a)} and {yard.horse_name(b)} fight, and would share {paddock}, {when}."
    :crowded => "{paddock} would have too many horses, {when}."
    :closed => "{paddock} is closed."
  }
}
