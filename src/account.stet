// Joining, signing in, and a user's own account.
import calls { Edit }
import server/backend { Password, Session, Tx, User }
import server/members { Members }
import ../share/direction
import ../share/joining { anyone_may_join }
import ./account_mail
import ./roles { Role }
import ./rows
import ./state { database, holder_ids, holds, State }

pub type UserName = rows.UserName

pub fn name_of(db: State, user_id: Str) -> Text { db.names.get(user_id) else "" }

// The name on someone's talks, tips and advice. A newcomer may have taken a member's name.
pub fn signature_of(db: State, user_id: Str) -> Text {
  if db.former_members.has(user_id) { "A former member" } else { name_of(db, user_id) }
}

export query my_name(user: User, db: State) -> UserName {
  db.names.get(user.id) else panic("every account is saved with a name")
}

pub fn check_name_is_legible(name: Str) {
  claim succeeds == (rows.shows_something(name) and not direction.has_controls(name))

  if not rows.shows_something(name) {
    fail calls.invalid("A name needs at least one character that can be seen.", field: "name")
  }

  if direction.has_controls(name) {
    fail calls.invalid(
      "A name can't have hidden characters that change the direction of text. Try typing it afresh.",
      field: "name",
    )
  }
}

// Nobody's own name is taken, even if they've shared it since before names were kept apart.
pub fn is_name_taken(db: State, accounts: Members, id: Str, name: Str) -> Bool {
  claim result
    == (not holds(db.names, accounts, id, name)
      and any other: Text { holds(db.names, accounts, other, name) })

  holders = holder_ids(db.names, accounts, name)
  not holders.is_empty() and not holders.has(id)
}

pub fn check_name_is_free(db: State, accounts: Members, id: Str, name: Str) {
  if is_name_taken(db, accounts, id, name) {
    fail calls.invalid("That name is in use. Try adding an initial.", field: "name")
  }
}

export mutation rename(user: User, edit db: State, edit tx: Tx, name: Edit<UserName>) -> UserName {
  new_name = name.over(my_name(user, db))
  check_name_is_legible(new_name)

  // A newcomer mustn't learn which names are taken. `user.role` is from when the call arrived, and
  // they may have been let in since.
  is_newcomer = tx.members.get(user.id)?.role == Role.newcomer.rank()
  if not is_newcomer { check_name_is_free(db, tx.members, user.id, new_name) }
  db.names.put(user.id, new_name)
  new_name
}

export query is_chair(user: User) -> Bool { user.role >= Role.chair.rank() }
export query is_admin(user: User) -> Bool { user.role >= Role.admin.rank() }

// The page calls this twice: the first call mails a code, and the second brings it. Without that, a
// stranger could take someone's address, and be given their records by staff who go by it. The
// function that's passed last runs in the transaction that adds the user. It can refuse them or
// save rows.
export mutation join(
  edit session: Session,
  name: UserName,
  email: Text,
  password: Password,
  code: Text?,
) by anyone {
  safe to repeat

  if not anyone_may_join { fail calls.forbidden("You need an invitation to join.") }
  check_name_is_legible(name)
  account_mail.check_can_send()
  backend.sign_up_with_code(edit session, email, password, code, database, (draft, user) => {
    draft.state.names.insert(user.id, name)
  })
}

export mutation sign_in(edit session: Session, email: Text, password: Password) by anyone {
  safe to repeat

  backend.sign_in(edit session, email, password, database)
}

export mutation change_password(
  edit session: Session,
  user: User,
  old_password: Password,
  new_password: Password,
) {
  backend.change_password(edit session, user, old_password, new_password, database, (_, _) => {})
}
