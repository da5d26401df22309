// Signing in, and a user's own account.
import calls
import time { Date }
import server/backend { Now, Password, Session, User }
import ../share/ordering { tokyo_date }
import ./access
import ./papers
import ./state { database, State }

pub type UserName = state.UserName

pub fn name_of(db: State, user_id: Str) -> Text { db.names.get(user_id) else "" }

pub data Employer { id: Text, name: Text }
pub data Profile { name: Text, is_editor: Bool, is_admin: Bool, paper: Employer?, today: Date }

export query profile(user: User, db: State, now: Now) -> Profile {
  Profile {
    name: name_of(db, user.id),
    is_editor: access.is_editor(user),
    is_admin: access.is_admin(user),
    paper: db.employers.get(user.id).map(id => Employer { id, name: papers.name_of(db, id) }),
    today: tokyo_date(now),
  }
}

// Accounts come by invitation, so this refuses every caller. The page has no form for it.
export mutation join(
  edit _session: Session,
  name: UserName,
  email: Text,
  password: Password,
  code: Text?,
) by anyone {
  safe to repeat

  _ = (name, email, password, code)  // A call has to fit these, under these names.
  fail calls.forbidden("You need an invitation to join.")
}

export mutation sign_in(edit session: Session, email: Text, password: Password) by anyone {
  safe to repeat

  backend.sign_in(edit session, email, password, database)
}

export mutation change_password(
  edit session: Session,
  user: User,
  old_password: Password,
  new_password: Password,
) {
  backend.change_password(edit session, user, old_password, new_password, database, (_, _) => {})
}
