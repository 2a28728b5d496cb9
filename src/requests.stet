// Asking another owner for a favor. Nothing is booked or held until they agree, and then both
// halves are saved together, if that's still safe.
import calls
import time
import server/backend { Now, Tx, User }
import server/private_rows { Private }
import ../share/plan { Plan }
import ../share/wording
import ../share/yard { Note }
import ./access
import ./account
import ./alerts
import ./endings
import ./favor_effects { GivenUp }
import ./news
import ./planning
import ./rules/booking_rules
import ./state { Request, State, Tally, is_possible }

const most_open_requests = 10

// Each one is mailed, even if it's then withdrawn.
const most_requests_in_a_day = 50

// How the user comes into a request. Only a manager is ever an onlooker.
pub type Part = asker | helper | onlooker

pub data Listed { key id: Text, part: Part, asker: Text, helper: Text, plan: Plan, message: Text }

// The requests that the user may see, soonest first.
export query list(user: User, db: State, now: Now) -> List<Listed> {
  (yard, clock) = (db.yard(), db.clock(now))
  var requests = List<Listed>()
  for row in db.requests.all() {
    stored = row.value()
    request = access.request(user, yard, stored) else continue
    if request.date < clock.date { continue }
    requests.push(Listed {
      id: row.key(),
      part: access.part_in(user, yard, stored.owner, request),
      asker: account.name_of(db, stored.owner),
      helper: account.name_of(db, yard.owner_of(request.favor.horse) else ""),
      plan: request.plan(),
      message: request.message,
    })
  }

  requests.sort_by(listed => listed.plan.date.day_number())
  requests
}

// allow(mass-assignment): `access` checks whose horse it is, and the rest is the caller's to choose.
export mutation ask(user: User, edit db: State, edit tx: Tx, plan: Plan, message: Note) {
  claim if succeeds {
    every id: Text {
      if db.requests.row(id) is some(stored) and (old db).requests.row(id) is none {
        plan_in(stored) == plan
      }
    }
  }

  claim if succeeds {
    plan.favor is some(asked)
      and db.horses.row(asked.horse) is some(horse)
      and (old tx).members.get(horse.owner_id) is some(owner)
      and not owner.disabled
      and not owner.invited
  }

  (yard, clock) = (db.yard(), db.clock(tx.now))
  favor = plan.favor else fail calls.invalid("Choose what to ask for.")
  access.check_may_ask(user, yard, plan.change.horse, favor.horse)
  access.check_owner_can_answer(tx.members, yard, favor.horse)
  _ = planning.safe_outcome(yard, db.bookings_on(plan.date), plan, clock)

  drop_own(edit db, user, earlier => earlier.date < clock.date or earlier.plan() == plan)
  if db.requests.all().values().count(stored => stored.owner == user.id) >= most_open_requests {
    fail calls.invalid("You have {most_open_requests} requests waiting. Withdraw one first.")
  }

  count_request(edit db, user, clock.date)
  request = Request { date: plan.date, change: plan.change, favor, repeat: plan.repeat, message }
  db.requests.insert(tx.new_id(), Private(user.id, request))

  (asker, day) = (account.name_of(db, user.id), wording.date_text(plan.date))
  text = "{asker} asks whether you'd agree to this for {day}. {wording.plan_text(yard, plan, [])}"
  alerts.send(edit tx, yard.owner_of(favor.horse) else "", "A favor for {day}", text)
}

fn count_request(edit db: State, user: User, today: time.Date) {
  made = if db.tallies.get(user.id) is some(tally) and tally.date == today {
    tally.count
  } else {
    0
  }

  if made >= most_requests_in_a_day {
    fail calls.invalid(
      "You've made {most_requests_in_a_day} requests today. Ask a manager to book it."
    )
  }

  db.tallies.put(user.id, Tally { date: today, count: made + 1 })
}

fn drop_own(edit db: State, user: User, is_unwanted: fn(Request) -> Bool) {
  for id in db.requests.all().keys() {
    stored = db.requests.get(id) else continue
    if access.own(user, stored) is some(request) and is_unwanted(request) { db.requests.remove(id) }
  }
}

export mutation withdraw(user: User, edit db: State, id: Text) {
  access.check_asked(user, db, id)
  db.requests.remove(id)
}

// A request is never edited, so its id is enough to say what's being agreed to. `shown` is the
// time that the user was told its favor would take.
export mutation agree(
  user: User,
  edit db: State,
  edit tx: Tx,
  id: Text,
  shown: List<GivenUp> = [],
) {
  claim if succeeds {
    (old db).requests.row(id) is some(stored)
      and plan_in(stored) is some(asked)
      and favor_effects.lists_all_taken(shown, asked, old db.days, db.days)
  }

  claim if succeeds {
    (old db).requests.row(id) is some(stored)
      and plan_in(stored) is some(asked)
      and any skipped: List<time.Date> {
        planning.is_saved(asked, skipped, (old db).clock(tx.now), old db.days, db.days)
      }
  }

  claim if succeeds {
    (old db).requests.row(id) is some(stored)
      and is_possible(stored, old db.days, (old db).clock(tx.now))
  }

  claim if succeeds {
    db.requests.row(id) is none and every other: Text {
      other == id
        or db.requests.row(other)
          == endings.left_of((old db).requests.row(other), old db.days, db.days, db.clock(tx.now))
    }
  }

  yard = db.yard()
  (asker_id, request) = access.request_to_answer(user, db, yard, id)
  access.check_still_theirs(asker_id, yard, request.change.horse)
  plan = request.plan()
  clock = db.clock(tx.now)
  before = copy db.days
  skipped = planning.carry_out(edit db.days, yard, plan, clock)
  favor_effects.check_each_day(plan, before, db.days, shown)

  // This is what lets `State.rules` allow a change to the asker's horse.
  prove every date: time.Date {
    day = booking_rules.DayEdit {
      date,
      before: (old db).bookings_on(date),
      after: db.bookings_on(date),
    }

    access.is_manager(user)
      or identical(db.days.row(date), (old db).days.row(date))
      or (db.requests.row(id) is some(stored)
        and booking_rules.is_granted(stored, user.id, yard, clock, day))
  }

  db.requests.remove(id)
  endings.after_change(edit db, edit tx, before)
  prove every other: Text {
    if db.requests.row(other) is some(left) {
      is_possible(left, (old db).days, clock) == is_possible(left, db.days, clock)
    }
  }

  text = "{account.name_of(db, user.id)} said yes. {wording.plan_text(yard, plan, skipped)}"
  news.tell(edit db.news, edit tx, asker_id, plan.date, text)
  alerts.send(edit tx, asker_id, "Yes for {wording.date_text(plan.date)}", text)
  news.tell_owner(edit db.news, edit tx, yard, request.favor.horse, plan.date, text)
}

export mutation decline(user: User, edit db: State, edit tx: Tx, id: Text) {
  yard = db.yard()
  (asker_id, request) = access.request_to_answer(user, db, yard, id)
  db.requests.remove(id)

  (helper, horse) = (yard.horse_name(request.favor.horse), yard.horse_name(request.change.horse))
  text =
    "{account.name_of(db, user.id)} can't spare {helper}, so {horse}'s bookings haven't changed."
  news.tell(edit db.news, edit tx, asker_id, request.date, text)
  alerts.send(edit tx, asker_id, "No for {wording.date_text(request.date)}", text)
}

spec fn plan_in(stored: Private<Request>) -> Plan? {
  stored.read(private_rows.read_as(stored.owner)).map(request => request.plan())
}
