// Edits a horse or a paddock, as a manager would.
import calls
import server/scenarios { TestClient }
import ../../share/yard { Horse, HorseId, Paddock, PaddockId }
import ../edit_effects { Recall }
import ../horses
import ../paddocks
import ../recalls
import ./account_steps { id_of }

// The edit has to cancel nothing.
pub fn edit_horse(manager: TestClient, id: HorseId, make_edit: fn(edit Horse)) {
  expect edit_horse_as_shown(manager, id, make_edit) == []
}

// Saves it just as it's shown, and returns that list.
pub fn edit_horse_as_shown(
  manager: TestClient,
  id: HorseId,
  make_edit: fn(edit Horse),
) -> List<Recall> {
  saved = manager.send(Server.horses.in_yard()).horses.get(id) else panic("no such horse")
  var edited = copy saved
  make_edit(edit edited)
  shown = manager.send(Server.recalls.for_horse(id, edited))
  _ = manager.send(Server.horses.update(id, shown, calls.Edit.of(saved, edited)))
  shown
}

pub fn sell(manager: TestClient, horse: HorseId, buyer: Str) {
  owner_id = id_of(manager, buyer)
  edit_horse(manager, horse, (edit edited) => { edited.owner_id = owner_id })
}

// ## Closing a paddock until further notice

// Saves it just as it's shown, and returns that list.
pub fn close_paddock(manager: TestClient, id: PaddockId) -> List<Recall> {
  shown = foresee_closing(manager, id)
  expect try_to_close(manager, id, shown) == "saved"
  shown
}

pub fn foresee_closing(manager: TestClient, id: PaddockId) -> List<Recall> {
  manager.send(Server.recalls.for_paddock(id, Paddock { ..details(manager, id), is_closed: true }))
}

// Returns "saved", or else what the manager is told.
pub fn try_to_close(manager: TestClient, id: PaddockId, shown: List<Recall>) -> Text {
  open = details(manager, id)
  closing = calls.Edit.of(open, Paddock { ..open, is_closed: true })
  _ = manager.send(Server.paddocks.update(id, shown, closing)) catch refusal {
    return refusal.message
  }

  "saved"
}

pub const edit_not_shown =
  "This would take away booked time that you haven't been shown. Check the list, and save again."

pub fn reopen_paddock(manager: TestClient, id: PaddockId) {
  closed = details(manager, id)
  opening = calls.Edit.of(closed, Paddock { ..closed, is_closed: false })
  _ = manager.send(Server.paddocks.update(id, [], opening))
}

fn details(manager: TestClient, id: PaddockId) -> Paddock {
  manager.send(Server.horses.in_yard()).paddocks.get(id) else panic("no such paddock")
}
