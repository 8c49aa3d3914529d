// Signing in, and a user's own account. Accounts are made by invitation, in people.stet.
import calls
import unicode
import server/backend { Password, Session, User }
import ./roles { Role }
import ./state { database, State }

pub type UserName = state.Name

pub fn name_of(db: State, user_id: Str) -> Text { db.names.get(user_id) else "" }

pub fn is_in_use(db: State, name: Str) -> Bool {
  db.names.all().values().any(other => is_same_name(other, name))
}

fn is_same_name(one: Str, other: Str) -> Bool { unicode.name_key(one) == unicode.name_key(other) }

// The history shows only names, so nobody may take another's. They can always keep their own, even
// if it's already shared.
pub fn give_name(edit db: State, user_id: Str, name: UserName) {
  is_own = db.names.get(user_id) is some(own) and is_same_name(own, name)
  if not is_own and is_in_use(db, name) {
    fail calls.invalid(
      "Someone else is called “{name}”. Add a surname or an initial.",
      field: "name",
    )
  }

  db.names.put(user_id, name)
}

export query my_name(user: User, db: State) -> Text { name_of(db, user.id) }

export query is_supervisor(user: User) -> Bool { roles.supervises(user.role) }
export query is_admin(user: User) -> Bool { user.role >= Role.admin.rank() }

// A shop's stock is nobody else's business, so this refuses whoever asks to join, and tells them
// why. The page never calls it.
export mutation join(
  edit _session: Session,
  name: UserName,
  email: Text,
  password: Password,
  code: Text?,
) by anyone {
  safe to repeat

  // A request has these names too, so with an underscore it would be refused for its names instead.
  _ = (name, email, password, code)
  fail calls.forbidden("You need an invitation to join.")
}

export mutation sign_in(edit session: Session, email: Text, password: Password) by anyone {
  safe to repeat

  backend.sign_in(edit session, email, password, database)
}

export mutation change_password(
  edit session: Session,
  user: User,
  old_password: Password,
  new_password: Password,
) {
  backend.change_password(edit session, user, old_password, new_password, database, (_, _) => {})
}
