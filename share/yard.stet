// The paddocks and the horses, as the manager has listed them. Neither is ever deleted, so that
// past days can still be drawn. Everyone at the stable sees every field, and a manager sets them
// all.
import json { Json }
import ./period { Period }

pub type PaddockId = distinct Int
pub type HorseId = distinct Int

// A form shows the message that follows each `where`.
pub type Name = Text
  where not it.is_blank() and it.char_count() <= 40, "Enter a name of up to 40 characters."

pub type Note = Text where it.char_count() <= 300, "Keep the note to 300 characters."
pub type Capacity = Int where 1 <= it <= 99, "Choose a number from 1 to 99."

pub data Paddock { name: Name, capacity: Capacity = 4, note: Note = "", is_closed: Bool = false }

pub Paddock is Json

// The calendar draws each horse in the color of its coat.
pub table Coat | label: Str {
  bay          | "Bay"
  chestnut     | "Chestnut"
  black        | "Black"
  gray         | "Gray"
  palomino     | "Palomino"
  dun          | "Dun"
  roan         | "Roan"
  pinto        | "Pinto"
}

pub data Horse {
  name: Name,
  owner_id: Text,
  coat: Coat = :bay,
  needs_company: Bool = false,
  enemies: List<HorseId> = [],
  note: Note = "",
  has_left: Bool = false,
}

pub Horse is Json

pub data Yard {
  paddocks: Map<PaddockId, Paddock>,
  horses: Map<HorseId, Horse>,
  periods: Map<Text, Period>,
}

pub fn Yard.needs_company(self, horse: HorseId) -> Bool {
  @horses.get(horse)?.needs_company else false
}

// It's enough that the manager has noted it on either horse.
pub fn Yard.are_enemies(self, a: HorseId, b: HorseId) -> Bool {
  (@horses.get(a) is some(first) and first.enemies.has(b))
    or (@horses.get(b) is some(second) and second.enemies.has(a))
}

pub fn Yard.horse_name(self, horse: HorseId) -> Text { @horses.get(horse)?.name else "That horse" }

pub fn Yard.paddock_name(self, paddock: PaddockId) -> Text {
  @paddocks.get(paddock)?.name else "That paddock"
}

// The horses that haven't left, by name.
pub fn Yard.stabled_horses(self) -> List<HorseId> {
  here = @horses.keys().filter(id => @horses.get(id)?.has_left == false)
  here.sorted_by(id => @horse_name(id).lower_ascii())
}

pub fn Yard.first_open_paddock(self) -> PaddockId? {
  @paddocks.keys().first_where(id => @paddocks.get(id)?.is_closed == false)
}

pub fn Yard.owner_of(self, horse: HorseId) -> Text? { @horses.get(horse)?.owner_id }
