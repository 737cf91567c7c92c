// Signing in, and a user's own account.
import calls
import server/backend { Password, Session, User }
import ./access
import ./roles { Role }
import ./state { database, State }

pub type UserName = state.UserName

pub fn name_of(db: State, user_id: Str) -> Text { db.names.get(user_id) else "" }

export query my_name(user: User, db: State) -> Text { name_of(db, user.id) }

pub type Duty = access.Duty

// The page offers only what's listed here.
export query my_duties(user: User) -> List<Duty> {
  Duty.all.filter(duty => access.may(user.role, duty))
}

export query is_staff(user: User) -> Bool { user.role >= Role.biologist.rank() }
export query is_admin(user: User) -> Bool { user.role >= Role.admin.rank() }

// People join by invitation only, since the reports say where animals roost, and a stranger's false
// "empty" could open a window. The page never calls this, and anyone who does is told so.
export mutation join(name: UserName, email: Text, password: Password, code: Text?) by anyone {
  safe to repeat

  _ = (name, email, password, code)  // Without these, a request would be refused for having them.
  fail calls.forbidden("You need an invitation to join.")
}

export mutation sign_in(edit session: Session, email: Text, password: Password) by anyone {
  safe to repeat

  backend.sign_in(edit session, email, password, database)
}

export mutation change_password(
  edit session: Session,
  user: User,
  old_password: Password,
  new_password: Password,
) {
  backend.change_password(edit session, user, old_password, new_password, database, (_, _) => {})
}
