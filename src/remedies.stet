// Looks for other plans that would be safe, when the one that someone wants isn't.
import ../share/booking { Booking, Grazer, grazers_at }
import ../share/clock { Minute, Span, StableTime, joined }
import ../share/meanings
import ../share/plan { Change, Favor, Plan }
import ../share/promises
import ../share/safety { Problem }
import ../share/yard { HorseId, Yard }
import ./day_edits

// The day as it's booked now. `at_hand` are the horses that can be moved without asking anyone, and
// `out_of_reach` are those that would need a yes from someone who can't answer.
pub data Situation {
  yard: Yard,
  bookings: List<Booking>,
  now: StableTime,
  at_hand: List<HorseId>,
  out_of_reach: List<HorseId> = [],
}

const daylight = Span { from: 6 * 60, to: 21 * 60 }
const quarter_hour = 15

// The functions below only propose. Nothing is offered unless the check that a save makes passes
// it.
pub fn find(situation: Situation, wanted: Plan) -> List<Plan> {
  claim every remedy in result { works(situation, remedy) }

  claim every remedy in result {
    if remedy.favor is some(favor) { not situation.out_of_reach.has(favor.horse) }
  }

  // Nobody who wants paddock time is offered a plan in which their horse never gets there.
  claim every remedy in result { reaches_its_paddock(situation, remedy) }

  Situation { yard, now, .. } = situation
  problems = outcome_of(situation, wanted)
      .map(after => safety.problems(yard, after, now.start_on(wanted.date)))
    else []

  // No favor gets round a closure or a rest, but another time or paddock may.
  if problems.is_empty() and day_edits.overlaps_of(yard, wanted, now).is_empty() { return [] }

  (earlier, later) = other_times(wanted, now)
  first_that_work(3, situation, stand_ins(situation, wanted, problems))
    + first_that_work(1, situation, earlier)
    + first_that_work(1, situation, later)
    + first_that_work(2, situation, other_paddocks(yard, wanted))
    + first_that_work(2, situation, stays_in_the_barn(wanted, problems))
}

spec fn reaches_its_paddock(situation: Situation, remedy: Plan) -> Bool {
  // `find` only passes this on from `works`. Left open, its proof broke at any edit nearby.
  opaque

  if remedy.change.added is some(added) and added.activity is :turnout(paddock) {
    outcome_of(situation, remedy) is some(day) and any minute: Int {
      minute >= situation.now.start_on(remedy.date)
        and meanings.includes(added.span, minute)
        and any it in day {
          it.horse == added.horse and promises.puts_in(day, it, paddock, minute)
        }
    }
  }
}

fn first_that_work(most: Int, situation: Situation, proposals: [Plan]) -> List<Plan> {
  claim every remedy in result { works(situation, remedy) }
  claim every remedy in result {
    if remedy.favor is some(favor) { not situation.out_of_reach.has(favor.horse) }
  }

  var found = List<Plan>()
  for plan in proposals {
    if found.size == most { break }
    if plan.favor is some(favor) and situation.out_of_reach.has(favor.horse) { continue }
    if works(situation, plan) { found.push(plan) }
  }

  found
}

fn works(situation: Situation, plan: Plan) -> Bool {
  claim if result { reaches_its_paddock(situation, plan) }

  after = outcome_of(situation, plan) else return false
  start = situation.now.start_on(plan.date)
  safety.is_safe(situation.yard, after, start) and gets_out(plan.change, after, start)
}

// Paddock time that's all spent in the barn, or on a ride, is safe but no use.
fn gets_out(change: Change, day: [Booking], start: Minute) -> Bool {
  added = change.added else return true
  grazer = Grazer { horse: added.horse, paddock: added.paddock() else return true }
  safety.steady_spans(day, start)
    .any(span => added.span.covers(span.from) and grazers_at(day, span.from).has(grazer))
}

fn outcome_of(situation: Situation, plan: Plan) -> List<Booking>? {
  Situation { yard, bookings, now, .. } = situation
  day_edits.outcome(yard, bookings, plan, now) catch _ { return none }
}

// Horses that could keep the lonely one company, with those that are least trouble first.
fn stand_ins(situation: Situation, wanted: Plan, problems: [Problem]) -> List<Plan> {
  Situation { yard, bookings, at_hand, .. } = situation
  paddock = problems.first()?.paddock else return []
  spans = joined(problems.map(problem => problem.span))

  // An enemy of the horse that it replaces would meet that one at the gate.
  own = wanted.change.horse
  candidates =
    yard.stabled_horses().filter(horse => horse != own and not yard.are_enemies(horse, own))
  ranked = candidates.sorted_by(horse => {
    is_out = bookings.any(it => it.horse == horse and spans.any(span => span.overlaps(it.span)))
    (not at_hand.has(horse), is_out, yard.needs_company(horse))
  })

  ranked.filter_map(horse => Plan { ..wanted, favor: try Favor.over(spans, horse, paddock) })
}

// The same booking on the quarter hours before and after, with the nearest first.
fn other_times(wanted: Plan, now: StableTime) -> (List<Plan>, List<Plan>) {
  var earlier = List<Plan>(), later = List<Plan>()
  booking = wanted.change.added else return (earlier, later)
  for from in daylight.from..=daylight.to - booking.span.length() by quarter_hour {
    if from < now.start_on(wanted.date) { continue }
    span = Span { from, to: from + booking.span.length() }
    plan = instead(wanted, Booking { ..booking, span }) else continue
    if from < booking.span.from { earlier.push(plan) } else { later.push(plan) }
  }

  (earlier.reversed(), later)
}

fn other_paddocks(yard: Yard, wanted: Plan) -> List<Plan> {
  booking = wanted.change.added else return []
  if booking.is_ride() { return [] }
  yard.paddocks.keys()
    .filter_map(id => instead(wanted, Booking { ..booking, activity: :turnout(id) }))
}

// This is none if it would only put back the booking that's being changed.
fn instead(wanted: Plan, added: Booking) -> Plan? {
  removed = wanted.change.removed
  if removed?.span == added.span and removed?.activity == added.activity { return none }
  Plan { ..wanted, change: Change { horse: added.horse, removed, added } }
}

// Keeps one horse in while the trouble lasts: the plan's own, or one that would be left alone.
fn stays_in_the_barn(wanted: Plan, problems: [Problem]) -> List<Plan> {
  spans = joined(problems.map(problem => problem.span))
  var horses: List<HorseId> = [wanted.change.horse]
  for problem in problems {
    if problem.hazard is :alone(horse) and not horses.has(horse) { horses.push(horse) }
  }

  horses.filter_map(horse => Plan { ..wanted, favor: try Favor.over(spans, horse, none) })
}
