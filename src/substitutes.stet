// Finds the horses that a rest would leave alone, and those that could keep them company. This only
// proposes, and clearing.stet decides. It doesn't try each horse on each day as that does, since a
// large stable would then take minutes.
import time
import unicode
import ../share/booking { Booking, grazers_at }
import ../share/period { Period }
import ../share/safety
import ../share/yard { HorseId, PaddockId, Yard }
import ./clearing { Gap }
import ./state { DayTable, bookings_in }

// `days` is how many days the horse could cover.
pub data Offer { key horse: HorseId, days: Int }

// `days` is how many days a horse would be alone on.
pub data Need { lonely: List<HorseId> = [], days: Int = 0, offers: List<Offer> = [] }

// `yard` already has the period, and `days` are as they were before it. Only a horse that's
// `at_hand` is offered.
pub fn find(yard: Yard, days: DayTable, period: Period, at_hand: [HorseId]) -> Need {
  :horse(resting) = period.subject else return Need {}
  candidates = yard.stabled_horses()
    .filter(horse => at_hand.has(horse) and clearing.may_stand_in(yard, horse, resting))
  var lonely = Set<HorseId>(), needed = 0, covered = Map<HorseId, Int>()
  for date in days.all().keys() {
    span = period.span_on(date) else continue
    day = clearing.without(bookings_in(days, date), period.subject, span) else continue
    gaps = clearing.gaps_in(yard, day, span)
    if gaps.is_empty() { continue }

    needed += 1
    for gap in gaps { lonely.add(gap.horse) }
    for horse in able_to_cover(yard, date, day, gaps, candidates) {
      covered.get_or_insert(horse, 0) += 1
    }
  }

  offers = covered.map((horse, count) => Offer { horse, days: count })
  Need {
    lonely: yard.stabled_horses().filter(horse => lonely.has(horse)),
    days: needed,
    offers: offers.sorted_by(it => (-it.days, unicode.name_key(yard.horse_name(it.horse)))),
  }
}

// A substitute takes the resting horse's place, so there's always room for it.
fn able_to_cover(
  yard: Yard,
  date: time.Date,
  day: [Booking],
  gaps: [Gap],
  candidates: [HorseId],
) -> List<HorseId> {
  busy = busy_during(yard, day, gaps)
  candidates.filter(horse => {
    not busy.has(horse)
      and not gaps.any(gap => gap.horse == horse or yard.are_enemies(gap.horse, horse))
      and clearing.with_arrivals(
        yard,
        date,
        day.filter(it => it.horse == horse),
        clearing.visits(horse, gaps),
      ) is not none
  })
}

// The horses that are on a ride during a gap, or are then another's only company.
fn busy_during(yard: Yard, day: [Booking], gaps: [Gap]) -> Set<HorseId> {
  rides = day.filter(it => it.is_ride() and gaps.any(gap => gap.span.overlaps(it.span)))
  var busy = Set.of(rides.map(it => it.horse))
  for span in safety.steady_spans(day, 0) {
    if not gaps.any(gap => gap.span.overlaps(span)) { continue }
    var herds = Map<PaddockId, List<HorseId>>()
    for it in grazers_at(day, span.from) { herds.get_or_insert(it.paddock, []).push(it.horse) }
    for _, herd in herds {
      [a, b] = herd else continue
      if yard.needs_company(a) { busy.add(b) }
      if yard.needs_company(b) { busy.add(a) }
    }
  }

  busy
}
