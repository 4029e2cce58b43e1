// Signing in, and a user's own account. Nobody joins by themselves: an officer invites them.
import calls { Edit }
import time { Date }
import server/backend { Now, Password, Session, User }
import ../share/roles { Role }
import ./access { Action }
import ./calendar
import ./records { Name }
import ./state { database, State }

// The page offers only the actions in `may`.
pub data Me { name: Name, role: Role, may: List<Action>, today: Date }

pub fn name_of(db: State, user_id: Str) -> Name {
  db.names.get(user_id) else "Someone who has left"
}

export query me(user: User, now: Now, db: State) -> Me {
  Me {
    name: name_of(db, user.id),
    role: roles.with_rank(user.role),
    may: access.allowed(user),
    today: calendar.day_of(now),
  }
}

// The first officer's account comes from settings that have no name in them. Others keep the name
// that they were invited under, so that they can't pass for someone else in the records.
export mutation rename(user: User, edit db: State, change: Edit<Name>) -> Name {
  access.permit(user, :manage)
  name = change.over(name_of(db, user.id))
  db.names.put(user.id, name)
  name
}

export mutation sign_in(edit session: Session, email: Text, password: Password) by anyone {
  safe to repeat

  backend.sign_in(edit session, email, password, database)
}

export mutation change_password(
  edit session: Session,
  user: User,
  old_password: Password,
  new_password: Password,
) {
  backend.change_password(edit session, user, old_password, new_password, database, (_, _) => {})
}
