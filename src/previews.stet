// What a plan would do, which the booking form shows before anything is saved.
import time
import server/backend { Now, Request, User }
import ../share/booking { Booking }
import ../share/clock { Minute }
import ../share/plan { Plan }
import ../share/safety { Problem }
import ./access
import ./account
import ./day_edits
import ./favor_effects { GivenUp }
import ./planning
import ./remedies { Situation }
import ./state { database, State }

pub type Preview = unfinished | refused(Text) | possible(Outcome)

// `passed` is how much of the plan's day is over.
pub data Outcome {
  bookings: List<Booking>,
  passed: Minute,
  problems: List<Problem>,
  skips: List<Skip>,
  given_up: List<GivenUp>,
}

// A later day on which a repeat can't be done.
pub data Skip { key date: time.Date, reason: Text }

// This shows nothing that the calendar doesn't, so anyone may try any plan, as whoever is asked for
// a favor has to.
// allow(mass-assignment): nothing is saved.
export query of(_user: User, db: State, now: Now, entered: Plan?) -> Preview {
  plan = entered else return :unfinished
  (yard, clock) = (db.yard(), db.clock(now))
  bookings = day_edits.outcome(yard, db.bookings_on(plan.date), plan, clock) catch refusal {
    return :refused(refusal.message)
  }

  passed = clock.start_on(plan.date)
  var skips = List<Skip>()
  var given_up = favor_effects.given_up(plan, plan.date, db.bookings_on(plan.date), bookings)
  for date in plan.dates()[1..] {
    before = db.bookings_on(date)
    after = planning.safe_outcome_on(date, yard, before, plan, clock) catch refusal {
      skips.push(Skip { date, reason: refusal.message })
      continue
    }

    given_up += favor_effects.given_up(plan, date, before, after)
  }

  problems = safety.problems(yard, bookings, passed)
  :possible(Outcome { bookings, passed, problems, skips, given_up })
}

// `owner_to_ask` is the name of whoever has to agree, if that isn't the user.
pub data Suggestion { plan: Plan, owner_to_ask: Text? }

// allow(mass-assignment): nothing is saved.
export query suggestions(
  user: User,
  request: Request,
  now: Now,
  entered: Plan?,
) -> List<Suggestion> {
  able = database.members().list().items.filter(access.can_answer).map(member => member.id)
  database.read(request, db => suggestions_in(db, user, now, entered, able))
}

// `able` are the ids of everyone who can answer a request.
pub fn suggestions_in(
  db: State,
  user: User,
  now: Now,
  entered: Plan?,
  able: [Text],
) -> List<Suggestion> {
  wanted = entered else return []
  yard = db.yard()
  access.check_may_carry_out(user, yard, wanted)
  at_hand = access.bookable(user, yard)
  out_of_reach = yard.horses.keys()
    .filter(horse => not at_hand.has(horse) and not able.has(yard.owner_of(horse) else ""))
  situation = Situation {
    yard,
    bookings: db.bookings_on(wanted.date),
    now: db.clock(now),
    at_hand,
    out_of_reach,
  }

  remedies.find(situation, wanted).map(plan => {
    if plan.favor is not some(favor) or at_hand.has(favor.horse) {
      return Suggestion { plan, owner_to_ask: none }
    }

    Suggestion { plan, owner_to_ask: account.name_of(db, yard.owner_of(favor.horse) else "") }
  })
}
