// The calls by which the form for a horse or a paddock asks what its edit would take away. This
// file's name is part of their addresses.
import server/backend { Now, Staff }
import ../share/yard { Horse, HorseId, Paddock, PaddockId }
import ./edit_effects { Recall }
import ./state { State }
import ./yard_edits

// allow(mass-assignment): nothing is saved.
export query for_horse(
  _manager: Staff,
  db: State,
  now: Now,
  id: HorseId,
  edited: Horse?,
) -> List<Recall> {
  var yard = db.yard()
  yard.horses[id] = edited else return []
  yard_edits.foresee(db, yard, db.clock(now), id)
}

// allow(mass-assignment): nothing is saved.
export query for_paddock(
  _manager: Staff,
  db: State,
  now: Now,
  id: PaddockId,
  edited: Paddock?,
) -> List<Recall> {
  var yard = db.yard()
  yard.paddocks[id] = edited else return []
  yard_edits.foresee(db, yard, db.clock(now), none)
}
