// Signing in, and a user's own account. Nobody joins by themselves: see people.stet.
import calls { Edit }
import server/backend { Password, Session, User }
import ./names
import ./roles
import ./roles { Role }
import ./state { database, State }

pub type Name = state.Name

pub fn name_of(db: State, user_id: Str) -> Name { db.names.get(user_id) else "Someone" }

pub data Me { name: Name, role: Role, is_owner: Bool }

export query me(user: User, db: State) -> Me {
  Me {
    name: name_of(db, user.id),
    role: roles.with_rank(user.role),
    is_owner: roles.is_owner(user.role),
  }
}

// A server that was started with no settings has nobody who could sign in.
export query has_owner(db: State) -> Bool by anyone { db.names.size() > 0 }

export mutation rename(user: User, edit db: State, change: Edit<Name>) -> Name {
  name = change.over(name_of(db, user.id))
  set_name(edit db, user.id, name)
  name
}

// The journal shows only a name, so taking someone else's would put work under theirs.
pub fn set_name(edit db: State, user_id: Str, name: Name) {
  if db.names.get(user_id) == name { return }
  if names.refusal(name) is some(reason) { fail calls.invalid(reason) }
  if is_taken(db, user_id, name) {
    fail calls.invalid("Someone in this garden already has that name.")
  }

  db.names.put(user_id, name)
}

// Whether anyone but this user has the name.
pub fn is_taken(db: State, user_id: Str, name: Str) -> Bool {
  for row in db.names.all() {
    if row.key() != user_id and names.are_same(row.value(), name) { return true }
  }

  false
}

export mutation sign_in(edit session: Session, email: Text, password: Password) by anyone {
  safe to repeat

  backend.sign_in(edit session, email, password, database)
}

export mutation change_password(
  edit session: Session,
  user: User,
  old_password: Password,
  new_password: Password,
) {
  backend.change_password(edit session, user, old_password, new_password, database, (_, _) => {})
}
