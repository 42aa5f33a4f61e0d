// Signing in, and a user's own account. Nobody joins by themselves: see people.stet.
import calls { Edit }
import server/backend { Password, Session, User }
import ./names
import ./roles
import ./state { database, State }

pub type UserName = state.UserName

pub fn name_of(db: State, user_id: Str) -> UserName { db.names.get(user_id) else "Someone" }

pub fn set_name(edit db: State, user_id: Str, name: UserName) {
  if db.names.get(user_id) != name and names.objection(db, user_id, name) is some(reason) {
    fail calls.invalid("{reason}")
  }

  db.names.put(user_id, name)
}

pub data Me { name: UserName, is_coordinator: Bool }

export query me(user: User, db: State) -> Me {
  Me { name: name_of(db, user.id), is_coordinator: roles.is_coordinator(user.role) }
}

export mutation sign_in(edit session: Session, email: Text, password: Password) by anyone {
  safe to repeat

  backend.sign_in(edit session, email, password, database)
}

export mutation change_password(
  edit session: Session,
  user: User,
  old_password: Password,
  new_password: Password,
) {
  backend.change_password(edit session, user, old_password, new_password, database, (_, _) => {})
}

export mutation rename(user: User, edit db: State, name: Edit<UserName>) -> UserName {
  new_name = name.over(name_of(db, user.id))
  set_name(edit db, user.id, new_name)
  new_name
}
