// Joining, signing in, and a user's own account.
import calls { Edit }
import server/backend { Password, Session, User }
import ../share/joining { anyone_may_join }
import ../share/poem { name_as_read }
import ../share/visible { check_visible }
import ./access
import ./account_mail
import ./roles { Role }
import ./state { database, State }

pub type UserName = state.UserName

pub fn name_of(db: State, user_id: Str) -> Text { db.names.get(user_id) else "" }

pub data Me { name: Text, is_secretary: Bool }

// Returns none to a visitor.
export query me(user: User?, db: State) -> Me? by anyone {
  user.map(it => Me { name: name_of(db, it.id), is_secretary: it.role >= Role.secretary.rank() })
}

export query my_name(user: User, db: State) -> UserName {
  db.names.get(user.id) else panic("every account has a name")
}

// A name that has been announced is a copy, and stays as it was.
export mutation set_name(user: User, edit db: State, change: Edit<UserName>) -> UserName {
  name = change.over(my_name(user, db))
  check_visible(name, "Enter a name.")
  if is_competing_as(user, db, name) {
    fail calls.invalid("That's your pen name, which can't be your own name too.")
  }

  db.names.put(user.id, name)
  name
}

fn is_competing_as(user: User, db: State, name: Str) -> Bool {
  access.competitions(db).any(((id, _)) => {
    poem = access.own_poem(db, user, id) else return false
    not db.is_announced(id) and name_as_read(poem.pen_name) == name_as_read(name)
  })
}

export query is_admin(user: User) -> Bool { user.role >= Role.admin.rank() }

// The page calls this twice: the first call mails a code, and the second brings it. Without that, a
// stranger could take someone's address, and be given their records by staff who go by it. The
// function that's passed last runs in the transaction that adds the user. It can refuse them or
// save rows.
export mutation join(
  edit session: Session,
  name: UserName,
  email: Text,
  password: Password,
  code: Text?,
) by anyone {
  safe to repeat

  if not anyone_may_join { fail calls.forbidden("You need an invitation to join.") }
  check_visible(name, "Enter a name.", field: "name")
  account_mail.check_can_send()
  backend.sign_up_with_code(edit session, email, password, code, database, (draft, user) => {
    draft.state.names.insert(user.id, name)
  })
}

export mutation sign_in(edit session: Session, email: Text, password: Password) by anyone {
  safe to repeat

  backend.sign_in(edit session, email, password, database)
}

export mutation change_password(
  edit session: Session,
  user: User,
  old_password: Password,
  new_password: Password,
) {
  backend.change_password(edit session, user, old_password, new_password, database, (_, _) => {})
}
