// Joining, signing in, and a user's own account.
import calls { Edit }
import error
import server/backend { Password, Session, User }
import ../share/joining { anyone_may_join }
import ../share/naming
import ./account_mail
import ./roles { Role }
import ./state { database, State }

pub type UserName = state.UserName

pub fn name_of(db: State, user_id: Str) -> Text { db.names.get(user_id) else "" }

export query my_name(user: User, db: State) -> UserName {
  db.names.get(user.id) else panic("every account has a name")
}

// Members pick their opponents by name, so no two may look the same.
pub fn is_taken(db: State, user_id: Str, name: Str) -> Bool {
  db.names.all_with_key(it => it.look, naming.key(name)).keys().any(id => id != user_id)
}

pub fn give_name(edit db: State, user_id: Str, name: UserName) {
  if db.names.get(user_id) == name { return }  // One that an earlier release let through stays.
  if not naming.is_readable(name) {
    fail error.bad_request("That name has characters that don't show. Try typing it afresh.")
  }

  if is_taken(db, user_id, name) {
    fail error.bad_request("Another member has that name. Try adding an initial.")
  }

  db.names.put(user_id, name)
}

export mutation rename(user: User, edit db: State, change: Edit<UserName>) -> UserName {
  name = change.over(my_name(user, db))
  give_name(edit db, user.id, name)
  name
}

export query is_organizer(user: User) -> Bool { user.role >= Role.organizer.rank() }
export query is_admin(user: User) -> Bool { user.role >= Role.admin.rank() }

// The page calls this twice: the first call mails a code, and the second brings it. Without that, a
// stranger could take someone's address, and be given their records by staff who go by it. The
// function that's passed last runs in the transaction that adds the user. It can refuse them or
// save rows.
export mutation join(
  edit session: Session,
  name: UserName,
  email: Text,
  password: Password,
  code: Text?,
) by anyone {
  safe to repeat

  if not anyone_may_join { fail calls.forbidden("You need an invitation to join.") }
  account_mail.check_can_send()
  backend.sign_up_with_code(edit session, email, password, code, database, (draft, user) => {
    give_name(edit draft.state, user.id, name)
  })
}

export mutation sign_in(edit session: Session, email: Text, password: Password) by anyone {
  safe to repeat

  backend.sign_in(edit session, email, password, database)
}

export mutation change_password(
  edit session: Session,
  user: User,
  old_password: Password,
  new_password: Password,
) {
  backend.change_password(edit session, user, old_password, new_password, database, (_, _) => {})
}
