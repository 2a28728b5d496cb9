// What a plan would do, which the booking form shows before anything is saved.
import server/backend { Now, User }
import ../share/booking { Booking }
import ../share/clock { Minute }
import ../share/plan { Plan }
import ../share/safety { Problem }
import ./access
import ./planning
import ./state { State }

pub type Preview = unfinished | refused(Text) | possible(Outcome)

// `passed` is how much of the plan's day is over.
pub data Outcome { bookings: List<Booking>, passed: Minute, problems: List<Problem> }

// allow(mass-assignment): nothing is saved.
export query of(user: User, db: State, now: Now, entered: Plan?) -> Preview {
  plan = entered else return :unfinished
  (yard, clock) = (db.yard(), db.clock(now))
  access.check_may_book(user, yard, plan.change.horse)
  bookings = planning.outcome(yard, db.bookings_on(plan.date), plan, clock) catch refusal {
    return :refused(refusal.message)
  }

  passed = clock.start_on(plan.date)
  :possible(Outcome { problems: safety.problems(yard, bookings, passed), bookings, passed })
}
