// The manager's list of horses, with which of them fight and which need company.
import calls { Edit }
import unicode
import server/backend { Now, Staff, Tx, User }
import ../share/yard { Horse, HorseId, Yard }
import ./access
import ./account
import ./edit_effects { Recall }
import ./state { State }
import ./yard_edits

pub data ListedHorse {
  key id: HorseId,
  horse: Horse,
  owner: Text,
  enemy_names: List<Text>,
  may_rest: Bool,
}

export query list(user: User, db: State) -> List<ListedHorse> {
  yard = db.yard()
  var listed = yard.horses.map((id, horse) => ListedHorse {
    id,
    horse,
    owner: account.name_of(db, horse.owner_id),
    enemy_names: horse.enemies.map(enemy => yard.horse_name(enemy)).sorted(),
    may_rest: access.may_set(user, yard, :horse(id)),
  })

  listed.sort_by(row => unicode.name_key(row.horse.name))
  listed
}

// The horses, the paddocks and the periods that aren't over, for a screen that has to name or draw
// them.
export query in_yard(_user: User, db: State, now: Now) -> Yard {
  var yard = db.yard()
  clock = db.clock(now)
  yard.periods.retain((_, period) => not period.is_over(clock))
  yard
}

// allow(mass-assignment): a manager sets every field.
export mutation add(_manager: Staff, edit db: State, edit tx: Tx, horse: Horse) -> HorseId {
  id = HorseId(db.horses.size() + 1)
  save(edit db, id, horse)
  yard_edits.follow_up(edit db, edit tx, "{horse.name}'s arrival")
  id
}

// allow(mass-assignment): a manager sets every field.
export mutation update(
  _manager: Staff,
  edit db: State,
  edit tx: Tx,
  id: HorseId,
  shown: List<Recall>,
  change: Edit<Horse>,
) -> Horse {
  claim if succeeds { edit_effects.lists_all_lost(shown, old db.days, db.days) }

  saved = db.horses.get(id) else fail calls.not_found("There's no such horse.")
  horse = change.over(saved)
  save(edit db, id, horse)
  yard_edits.follow_up(
    edit db,
    edit tx,
    "a change to {horse.name}'s details",
    shown: shown,
    edited: id,
  )
  horse
}

fn save(edit db: State, id: HorseId, horse: Horse) {
  check_details(db, id, horse)
  db.horses.put(id, horse)

  // A feud is noted on both horses, so it can be seen and ended from either.
  for other_id in db.horses.all().keys() {
    if other_id == id { continue }
    _ = db.horses.update(other_id, other => {
      if not horse.enemies.has(other_id) {
        other.enemies.retain(enemy => enemy != id)
      } else if not other.enemies.has(id) {
        other.enemies.push(id)
      }
    })
  }
}

fn check_details(db: State, id: HorseId, horse: Horse) {
  if not db.names.has(horse.owner_id) { fail calls.invalid("Choose an owner.", field: "owner_id") }

  are_other_horses = horse.enemies.all(enemy => enemy != id and db.horses.has(enemy))
  if not are_other_horses or Set.of(horse.enemies).size != horse.enemies.size {
    fail calls.invalid("List each enemy once, from the stable's other horses.")
  }

  // Warnings and suggestions call a horse by its name alone.
  name = unicode.name_key(horse.name)
  for row in db.horses.all() {
    other = row.value()
    if row.key() == id or other.has_left or horse.has_left { continue }
    if unicode.name_key(other.name) == name {
      fail calls.invalid(
        "Another horse has that name. Add something to tell them apart.",
        field: "name",
      )
    }
  }
}
