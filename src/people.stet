// What chairs and admins do to other people's accounts. Each can change those of a lower rank, and
// admins can also demote or disable each other. Nobody can change their own, so an admin is always
// left. These are the calls, and what follows from them is in invitations.stet and standing.stet.
//
// Nothing here sets a password or an address, since whoever can do that can sign in as anyone, and
// read what's private to them. People choose their own passwords, by a link that's mailed to them.
import calls
import fields
import server/backend { After, Staff, Tx }
import server/members
import ./account { UserName }
import ./account_mail
import ./invitations { Invitation }
import ./names
import ./roles
import ./roles { Role }
import ./standing
import ./state { database, State }

pub data Person {
  key id: Text,
  name: Text,
  email: Text,
  role: Role,
  is_invited: Bool,
  is_disabled: Bool,
  may_change: Bool,
}

pub Person is fields.Fields

export query list(staff: Staff) -> List<Person> {
  database.members().list().items.map(member => Person {
    id: member.id,
    name: names.name_of(database.state(), member.id),
    email: member.name,
    role: roles.with_rank(member.role),
    is_invited: member.invited,
    is_disabled: member.disabled,
    may_change: member.role < staff.role
      or (member.role == staff.role and staff.role >= Role.admin.rank() and member.id != staff.id),
  })
}

// Adds a member, and mails them a link. Until they've used it, inviting them again sends a new one.
// Checking the mail settings needs a port, which a transaction can't use. So this returns `After`,
// and Invitation's `save` is the transaction.
export mutation invite(_: Staff, name: UserName, email: Text, role: Role) -> After<Invitation, ()> {
  account_mail.check_can_send()
  After(Invitation { name, email, role })
}

export mutation withdraw(staff: Staff, edit db: State, edit tx: Tx, id: Text) {
  invitations.withdraw(staff, edit db, edit tx, id)
}

// This leaves any other role alone, so a press on an old screen can't demote anyone.
export mutation let_in(staff: Staff, edit db: State, edit tx: Tx, id: Text) {
  person = tx.members.get(id) else fail calls.not_found()
  if roles.with_rank(person.role) is not :newcomer { return }
  if person.disabled {
    fail calls.invalid("They've been turned away. To undo that, enable them in People.")
  }

  standing.give_role(staff, edit db, edit tx, id, :member)
}

export mutation turn_away(staff: Staff, edit db: State, edit tx: Tx, id: Text) {
  person = tx.members.get(id) else fail calls.not_found()
  if roles.with_rank(person.role) is not :newcomer {
    fail calls.invalid("They've already been let in.")
  }

  // Only old data leaves a newcomer a place in the line-up, and that's for a chair to remove.
  standing.disable(staff, edit db, edit tx, id, keeps_place: true)
}

export mutation set_role(staff: Staff, edit db: State, edit tx: Tx, id: Text, role: Role) {
  claim if succeeds { staff.role >= Role.admin.rank() }

  roles.check_at_least(staff.role, :admin)
  standing.give_role(staff, edit db, edit tx, id, role)
}

// For someone who has left. They're signed out and can't sign in, and their talks and cards stay.
export mutation set_disabled(
  staff: Staff,
  edit db: State,
  edit tx: Tx,
  id: Text,
  is_disabled: Bool,
) {
  if is_disabled {
    standing.disable(staff, edit db, edit tx, id)
  } else {
    members.enable(edit tx, id, members.as_staff(staff), database)
  }
}
