// Signing in, and a user's own account. People only join by invitation, which is in people.stet.
import calls
import server/backend { Password, Session, User }
import ./access
import ./records
import ./state { database, State }

pub type UserName = records.UserName

pub fn name_of(db: State, user_id: Str) -> UserName { db.names.get(user_id) else "Someone" }

pub data Profile { name: UserName, is_scientist: Bool }

export query me(user: User, db: State) -> Profile {
  Profile { name: name_of(db, user.id), is_scientist: access.is_scientist(user) }
}

// Nobody signs themselves up. No screen asks to, and this tells any other caller why.
export mutation join(
  edit _session: Session,
  name: UserName,
  email: Text,
  password: Password,
  code: Text?,
) by anyone {
  safe to repeat

  _ = (name, email, password, code)  // These only say what such a request looks like.
  fail calls.forbidden("You need an invitation to join.")
}

export mutation sign_in(edit session: Session, email: Text, password: Password) by anyone {
  safe to repeat

  backend.sign_in(edit session, email, password, database)
}

export mutation change_password(
  edit session: Session,
  user: User,
  old_password: Password,
  new_password: Password,
) {
  backend.change_password(edit session, user, old_password, new_password, database, (_, _) => {})
}
