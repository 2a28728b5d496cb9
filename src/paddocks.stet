// The manager's list of paddocks.
import calls { Edit }
import unicode
import server/backend { Staff, Tx, User }
import ../share/yard { Paddock, PaddockId }
import ./edit_effects { Recall }
import ./state { State }
import ./yard_edits

pub data ListedPaddock { key id: PaddockId, paddock: Paddock }

export query list(_user: User, db: State) -> List<ListedPaddock> {
  db.paddocks.all().map(row => ListedPaddock { id: row.key(), paddock: row.value() })
}

// allow(mass-assignment): a manager sets every field.
export mutation add(_manager: Staff, edit db: State, edit tx: Tx, paddock: Paddock) -> PaddockId {
  id = PaddockId(db.paddocks.size() + 1)
  check_name_is_free(db, id, paddock.name)
  db.paddocks.insert(id, paddock)
  yard_edits.follow_up(edit db, edit tx, "the new {paddock.name}")
  id
}

// allow(mass-assignment): a manager sets every field.
export mutation update(
  _manager: Staff,
  edit db: State,
  edit tx: Tx,
  id: PaddockId,
  shown: List<Recall>,
  change: Edit<Paddock>,
) -> Paddock {
  claim if succeeds { edit_effects.lists_all_lost(shown, old db.days, db.days) }

  saved = db.paddocks.get(id) else fail calls.not_found("There's no such paddock.")
  paddock = change.over(saved)
  check_name_is_free(db, id, paddock.name)
  db.paddocks.put(id, paddock)
  yard_edits.follow_up(edit db, edit tx, "a change to {paddock.name}", shown: shown)
  paddock
}

// Warnings and suggestions call a paddock by its name alone.
fn check_name_is_free(db: State, id: PaddockId, name: Str) {
  for row in db.paddocks.all() {
    if row.key() != id and unicode.name_key(row.value().name) == unicode.name_key(name) {
      fail calls.invalid("Another paddock has that name.", field: "name")
    }
  }
}
