// The paddocks and the horses, as the manager has listed them. Neither is ever deleted, so that
// past days can still be drawn. Everyone at the stable sees every field, and a manager sets them
// all.
import json { Json }

pub type PaddockId = distinct Int

// A form shows the message that follows each `where`.
pub type Name = Text
  where not it.is_blank() and it.char_count() <= 40, "Enter a name of up to 40 characters."

pub type Note = Text where it.char_count() <= 300, "Keep the note to 300 characters."
pub type Capacity = Int where 1 <= it <= 99, "Choose a number from 1 to 99."

pub data Paddock { name: Name, capacity: Capacity = 4, note: Note = "", is_closed: Bool = false }

pub Paddock is Json
