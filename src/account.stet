// Joining, signing in, and a user's own account.
import calls
import time { Date }
import server/backend { Now, Password, Session, User }
import ../share/joining { anyone_may_join }
import ./access
import ./account_mail
import ./roles
import ./state { database, State }

pub type UserName = state.UserName

pub fn name_of(db: State, user_id: Str) -> Text { db.names.get(user_id) else "" }

pub data Me { name: Text, household: Text?, first_night_to_come: Date?, is_coordinator: Bool }

export query me(user: User, now: Now, db: State) -> Me {
  (household, first_night_to_come) = if db.homes.get(user.id) is some(home) {
    (db.households.get(home.household_id), access.first_night_to_come(db, home, now))
  } else {
    (none, none)
  }

  Me {
    name: name_of(db, user.id),
    household: household?.name,
    first_night_to_come,
    is_coordinator: roles.is_coordinator(user.role),
  }
}

export mutation rename(user: User, edit db: State, name: calls.Edit<UserName>) -> UserName {
  new_name = name.over(db.names.get(user.id) else fail calls.not_found())
  db.names.put(user.id, new_name)
  new_name
}

// The page calls this twice: the first call mails a code, and the second brings it. Without that, a
// stranger could take someone's address, and be put in their household by a coordinator. The
// function that's passed last runs in the transaction that adds the user. It can refuse them or
// save rows.
export mutation join(
  edit session: Session,
  name: UserName,
  email: Text,
  password: Password,
  code: Text?,
) by anyone {
  safe to repeat

  if not anyone_may_join { fail calls.forbidden("You need an invitation to join.") }
  account_mail.check_can_send()
  backend.sign_up_with_code(edit session, email, password, code, database, (draft, user) => {
    draft.state.names.insert(user.id, name)
  })
}

export mutation sign_in(edit session: Session, email: Text, password: Password) by anyone {
  safe to repeat

  backend.sign_in(edit session, email, password, database)
}

export mutation change_password(
  edit session: Session,
  user: User,
  old_password: Password,
  new_password: Password,
) {
  backend.change_password(edit session, user, old_password, new_password, database, (_, _) => {})
}
