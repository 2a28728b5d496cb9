// Who may do what. Queries and mutations ask these functions, and don't test the user themselves.

import calls
import server/backend { User }
import ../share/yard { HorseId, Yard }
import ./roles { Role }

pub fn is_manager(user: User) -> Bool { user.role >= Role.manager.rank }

pub fn owns(user: User, yard: Yard, horse: HorseId) -> Bool {
  yard.horses.get(horse)?.owner_id == user.id
}

// The calendar asks this too, so the page offers only what the server would allow.
pub fn may_book(user: User, yard: Yard, horse: HorseId) -> Bool {
  is_manager(user) or owns(user, yard, horse)
}

pub fn check_may_book(user: User, yard: Yard, horse: HorseId) {
  if not yard.horses.has(horse) { fail calls.not_found("There's no such horse.") }
  if not may_book(user, yard, horse) {
    fail calls.forbidden(
      "Only {yard.horse_name(horse)}'s owner or a manager can change those bookings."
    )
  }
}
