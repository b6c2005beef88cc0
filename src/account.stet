// Joining, signing in, and a user's own account.
import calls { Edit }
import server/backend { Password, Session, Tx, User }
import ./account_mail
import ./names
import ./roles { Role }
import ./rows
import ./state { database, State }

pub type UserName = rows.UserName

export query my_name(user: User, db: State) -> UserName {
  db.names.get(user.id) else panic("every account is saved with a name")
}

export mutation rename(user: User, edit db: State, edit tx: Tx, name: Edit<UserName>) -> UserName {
  new_name = name.over(my_name(user, db))
  names.check_is_legible(new_name)

  // A newcomer mustn't learn which names are taken. `user.role` is from when the call arrived, and
  // they may have been let in since.
  is_newcomer = tx.members.get(user.id)?.role == Role.newcomer.rank()
  if not is_newcomer { names.check_is_free(db, tx.members, user.id, new_name) }
  db.names.put(user.id, new_name)
  new_name
}

export query is_chair(user: User) -> Bool { user.role >= Role.chair.rank() }
export query is_admin(user: User) -> Bool { user.role >= Role.admin.rank() }

// The page calls this twice: the first call mails a code, and the second brings it. Without that, a
// stranger could take someone's address, and be given their records by staff who go by it. The
// function that's passed last runs in the transaction that adds the user. It can refuse them or
// save rows.
export mutation join(
  edit session: Session,
  name: UserName,
  email: Text,
  password: Password,
  code: Text?,
) by anyone {
  safe to repeat

  names.check_is_legible(name)
  account_mail.check_can_send()
  backend.sign_up_with_code(edit session, email, password, code, database, (draft, user) => {
    draft.state.names.insert(user.id, name)
  })
}

export mutation sign_in(edit session: Session, email: Text, password: Password) by anyone {
  safe to repeat

  backend.sign_in(edit session, email, password, database)
}

export mutation change_password(
  edit session: Session,
  user: User,
  old_password: Password,
  new_password: Password,
) {
  backend.change_password(edit session, user, old_password, new_password, database, (_, _) => {})
}
