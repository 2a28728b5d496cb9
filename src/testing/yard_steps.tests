// Edits a horse or a paddock, as a manager would.
import calls
import server/scenarios { TestClient }
import ../../share/yard { Horse, HorseId }
import ../horses
import ./account_steps { id_of }

pub fn edit_horse(manager: TestClient, id: HorseId, make_edit: fn(edit Horse)) {
  saved = manager.send(Server.horses.in_yard()).horses.get(id) else panic("no such horse")
  var edited = copy saved
  make_edit(edit edited)
  _ = manager.send(Server.horses.update(id, [], calls.Edit.of(saved, edited)))
}

pub fn sell(manager: TestClient, horse: HorseId, buyer: Str) {
  owner_id = id_of(manager, buyer)
  edit_horse(manager, horse, (edit edited) => { edited.owner_id = owner_id })
}
