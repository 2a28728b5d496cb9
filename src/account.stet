// Signing in, and a user's own account.
import calls { Edit }
import unicode
import server/backend { Password, Session, User }
import ./access
import ./state { database, State }

pub type UserName = state.UserName

pub fn name_of(db: State, user_id: Str) -> Text { db.names.get(user_id) else "" }

// Others see only a name, so it has to tell people apart. Those who already share one keep it.
pub fn set_name(edit db: State, user_id: Str, name: UserName) {
  key = unicode.name_key(name)
  holders = db.names.all()
    .keys()
    .filter(id => db.names.get(id) is some(held) and unicode.name_key(held) == key)
  if not holders.is_empty() and not holders.has(user_id) {
    fail calls.invalid("Someone else has that name. Add something to tell them apart.")
  }

  db.names.put(user_id, name)
}

pub data Me { name: UserName, is_manager: Bool }

export query me(user: User, db: State) -> Me {
  name = db.names.get(user.id) else panic("every account is given a name")
  Me { name, is_manager: access.is_manager(user) }
}

export mutation rename(user: User, edit db: State, change: Edit<UserName>) -> UserName {
  name = change.over(db.names.get(user.id) else panic("every account is given a name"))
  set_name(edit db, user.id, name)
  name
}

export mutation sign_in(edit session: Session, email: Text, password: Password) by anyone {
  safe to repeat

  backend.sign_in(edit session, email, password, database)
}

export mutation change_password(
  edit session: Session,
  user: User,
  old_password: Password,
  new_password: Password,
) {
  backend.change_password(edit session, user, old_password, new_password, database, (_, _) => {})
}
