// Signing in, and a user's own account.
import calls
import error
import unicode
import server/backend { Password, Session, User }
import ./roles { Role }
import ./state { database, State }

pub type UserName = state.UserName

// Only someone whose invitation was deleted has no name, and they may have been sent to a field.
pub fn name_of(db: State, user_id: Str) -> Text { db.names.get(user_id) else "a deleted account" }

// This counts those who are disabled, or only invited.
pub fn is_name_taken(db: State, name: Str) -> Bool {
  key = unicode.name_key(name)
  db.names.all().to_list().any(((_, other)) => unicode.name_key(other) == key)
}

// Someone may keep the name that they have, even if an earlier release gave it to another too.
pub fn give_name(edit db: State, user_id: Str, name: UserName) {
  is_own = db.names.get(user_id) is some(own) and unicode.name_key(own) == unicode.name_key(name)
  if not is_own and is_name_taken(db, name) {
    refusal = error.bad_request("Someone else has that name. Add an initial or a surname.")
    fail error.with_field(refusal, "name")
  }

  db.names.put(user_id, name)
}

export query my_name(user: User, db: State) -> Text { name_of(db, user.id) }

export query is_supervisor(user: User) -> Bool { roles.is_supervisor(user.role) }
export query is_admin(user: User) -> Bool { user.role >= Role.admin.rank() }

// Nobody joins by themselves. With a second account, an adjuster could finish a storm and read the
// neighboring estimates. So this only tells a caller to get an invitation.
export mutation join(
  edit _session: Session,
  name: UserName,
  email: Text,
  password: Password,
  code: Text?,
) by anyone {
  safe to repeat

  // A call that sends these has to get this refusal, and not one about its arguments.
  _ = (name, email, password, code)
  fail calls.forbidden("You need an invitation to join.")
}

export mutation sign_in(edit session: Session, email: Text, password: Password) by anyone {
  safe to repeat

  backend.sign_in(edit session, email, password, database)
}

export mutation change_password(
  edit session: Session,
  user: User,
  old_password: Password,
  new_password: Password,
) {
  backend.change_password(edit session, user, old_password, new_password, database, (_, _) => {})
}
