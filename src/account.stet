// Signing in, and a user's own account.
import server/backend { Password, Session, User }
import ./access { Action }
import ./state { database, State }

pub data Me { id: Text, name: Text, allowed: List<Action> }

export query me(user: User, db: State) -> Me {
  Me { id: user.id, name: db.name_of(user.id), allowed: access.allowed(db, user) }
}

export mutation sign_in(edit session: Session, email: Text, password: Password) by anyone {
  safe to repeat

  backend.sign_in(edit session, email, password, database)
}

export mutation change_password(
  edit session: Session,
  user: User,
  old_password: Password,
  new_password: Password,
) {
  backend.change_password(edit session, user, old_password, new_password, database, (_, _) => {})
}
