// Who may do what. Queries and mutations ask these functions, and don't test the user themselves.

import calls
import server/backend { User }
import server/members { Member, Members }
import server/private_rows { Private }
import ../share/period { Period, Setter, Subject }
import ../share/plan { Plan }
import ../share/yard { HorseId, Yard }
import ./requests { Part }
import ./roles { Role }
import ./state { Request, State }

pub fn is_manager(user: User) -> Bool { user.role >= Role.manager.rank }

pub fn owns(user: User, yard: Yard, horse: HorseId) -> Bool {
  yard.horses.get(horse)?.owner_id == user.id
}

// The calendar asks this too, so the page offers only what the server would allow.
pub fn may_book(user: User, yard: Yard, horse: HorseId) -> Bool {
  is_manager(user) or owns(user, yard, horse)
}

pub fn bookable(user: User, yard: Yard) -> List<HorseId> {
  yard.horses.keys().filter(horse => may_book(user, yard, horse))
}

pub fn check_may_carry_out(user: User, yard: Yard, plan: Plan) {
  check_may_book(user, yard, plan.change.horse)
  if plan.favor is some(favor) { check_may_book(user, yard, favor.horse) }
}

pub fn check_may_book(user: User, yard: Yard, horse: HorseId) {
  if not yard.horses.has(horse) { fail calls.not_found("There's no such horse.") }
  if not may_book(user, yard, horse) {
    fail calls.forbidden(
      "Only {yard.horse_name(horse)}'s owner or a manager can change those bookings."
    )
  }
}

// ## Closures and rests

pub fn setter(user: User) -> Setter {
  if is_manager(user) { :manager } else { :owner }
}

pub fn may_set(user: User, yard: Yard, subject: Subject) -> Bool {
  is_manager(user) or (subject is :horse(horse) and owns(user, yard, horse))
}

pub fn check_may_set(user: User, yard: Yard, subject: Subject) {
  if may_set(user, yard, subject) { return }
  fail calls.forbidden(match subject {
    :paddock(_) => "Only a manager can close a paddock."
    :horse(_) => "Only a horse's owner or a manager can put it on stall rest."
  })
}

// A rest that a manager set is the stable's order.
pub fn may_lift(user: User, yard: Yard, period: Period) -> Bool {
  is_manager(user) or (period.set_by is :owner and may_set(user, yard, period.subject))
}

pub fn check_may_lift(user: User, yard: Yard, period: Period) {
  if may_lift(user, yard, period) { return }
  fail calls.forbidden(match period.set_by {
    :manager => "A manager set that, so only a manager can lift it."
    :owner => "Only the horse's owner or a manager can lift that."
  })
}

// ## Private rows

// Returns none if the row is someone else's.
pub fn own<T>(user: User, stored: Private<T>) -> read T? {
  from stored

  claim if result is not none { stored.owner == user.id }

  stored.read(private_rows.read_as(user.id))
}

// Returns none unless the user made the request, or may answer it.
pub fn request(user: User, yard: Yard, stored: Private<Request>) -> Request? {
  claim if result is some(shown) {
    stored.owner == user.id
      or user.role >= Role.manager.rank
      or yard.horses.get(shown.favor.horse)?.owner_id == user.id
  }

  // The proof that a yes saves just what was asked for needs this.
  claim result is none or result == stored.read(private_rows.read_as(stored.owner))

  inside = try stored.read(private_rows.read_as(stored.owner))
  if stored.owner == user.id or may_book(user, yard, inside.favor.horse) { inside } else { none }
}

// ## Requests

pub fn part_in(user: User, yard: Yard, asker_id: Str, asked: Request) -> Part {
  if asker_id == user.id { return :asker }
  if owns(user, yard, asked.favor.horse) { :helper } else { :onlooker }
}

pub fn check_may_ask(user: User, yard: Yard, own_horse: HorseId, other_horse: HorseId) {
  if not owns(user, yard, own_horse) {
    fail calls.forbidden("You can only ask for your own horse.")
  }

  if not yard.horses.has(other_horse) { fail calls.not_found("There's no such horse.") }
  if may_book(user, yard, other_horse) {
    fail calls.invalid(
      "You don't need to ask, since you can book {yard.horse_name(other_horse)} yourself."
    )
  }
}

pub fn can_answer(member: Member) -> Bool { not member.disabled and not member.invited }

// The ids of the managers who can sign in.
pub fn managers(accounts: Members) -> List<Text> {
  accounts.list().items
    .filter(it => it.role >= Role.manager.rank and can_answer(it))
    .map(it => it.id)
}

pub fn check_owner_can_answer(accounts: Members, yard: Yard, horse: HorseId) {
  if accounts.get(yard.owner_of(horse) else "") is some(owner) and can_answer(owner) { return }
  fail calls.invalid("{yard.horse_name(horse)}'s owner can't answer. Ask a manager to book it.")
}

// Someone else's request gets the same answer as one that has gone, so they can't tell it exists.
const no_such_request = "That request has been answered or withdrawn."

pub fn check_asked(user: User, db: State, id: Str) {
  if db.requests.get(id)?.owner != user.id { fail calls.not_found(no_such_request) }
}

// Returns who asked, and for what.
pub fn request_to_answer(user: User, db: State, yard: Yard, id: Str) -> (Text, Request) {
  stored = db.requests.get(id) else fail calls.not_found(no_such_request)
  asked = request(user, yard, stored) else fail calls.not_found(no_such_request)
  check_may_book(user, yard, asked.favor.horse)
  (stored.owner, asked)
}

// A request only speaks for a horse for as long as the asker owns it.
pub fn check_still_theirs(asker_id: Str, yard: Yard, horse: HorseId) {
  if yard.owner_of(horse) != asker_id {
    fail calls.invalid("{yard.horse_name(horse)} has a new owner, who hasn't asked for this.")
  }
}
