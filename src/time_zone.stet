// The stable's time zone, which decides what has already happened.
import calls
import text_search
import tzdata
import server/backend { Now, Staff, Tx, User }
import ../share/clock { StableTime }
import ./recalls
import ./state { State }

pub data Setting { name: Text?, now: StableTime }

export query current(_user: User, db: State, now: Now) -> Setting {
  Setting { name: db.zone, now: db.clock(now) }
}

export query matching(_manager: Staff, _db: State, typed: Text) -> List<Text> {
  var names = tzdata.names().filter(name => text_search.contains(name, typed.replace(" ", "_")))
  names.truncate(8)
  names
}

// Bookings keep their times on the clock.
export mutation choose(_manager: Staff, edit db: State, edit tx: Tx, name: Text) {
  if tzdata.load(name) is none {
    fail calls.invalid("Pick a zone from the list, such as America/Chicago.")
  }

  db.zone = name

  // A clock that's put back brings round minutes that had passed, and have to be safe again.
  recalls.follow_up(edit db, edit tx, "a change to the stable's clock")
}
