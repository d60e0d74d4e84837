// Signing in, and a user's own account. Nobody joins by themselves: see people.stet.
import calls { Edit }
import server/backend { Password, Session, User }
import ./names
import ./roles
import ./roles { Role }
import ./state { database, State }

pub type Name = state.Name

pub fn name_of(db: State, user_id: Str) -> Name { db.names.get(user_id) else "Someone" }

pub data Me { name: Name, role: Role, is_owner: Bool }

export query me(user: User, db: State) -> Me {
  Me {
    name: name_of(db, user.id),
    role: roles.with_rank(user.role),
    is_owner: roles.is_owner(user.role),
  }
}

// A server that was started with no settings has nobody who could sign in.
export query has_owner(db: State) -> Bool by anyone { db.names.size() > 0 }

export mutation rename(user: User, edit db: State, change: Edit<Name>) -> Name {
  name = change.over(name_of(db, user.id))
  set_name(edit db, user.id, name)
  name
}

pub fn set_name(edit db: State, user_id: Str, name: Name) {
  names.check(db, :person, user_id, name)
  db.names.put(user_id, name)
}

export mutation sign_in(edit session: Session, email: Text, password: Password) by anyone {
  safe to repeat

  backend.sign_in(edit session, email, password, database)
}

export mutation change_password(
  edit session: Session,
  user: User,
  old_password: Password,
  new_password: Password,
) {
  backend.change_password(edit session, user, old_password, new_password, database, (_, _) => {})
}
