// What chairs and admins do to other people's accounts. Each can change those of a lower rank, and
// admins can also demote or disable each other. Nobody can change their own, so an admin is always
// left.
//
// Nothing here sets a password or an address, since whoever can do that can sign in as anyone, and
// read what's private to them. People choose their own passwords, by a link that's mailed to them.
import calls
import fields
import server/backend { After, Staff, Tx }
import server/members
import ./account { UserName }
import ./account_mail
import ./invitations { Invitation }
import ./names
import ./roles
import ./roles { Role }
import ./rows { FormerMember }
import ./state { database, State }

pub data Person {
  key id: Text,
  name: Text,
  email: Text,
  role: Role,
  is_invited: Bool,
  is_disabled: Bool,
  may_change: Bool,
}

pub Person is fields.Fields

export query list(staff: Staff) -> List<Person> {
  database.members().list().items.map(member => Person {
    id: member.id,
    name: names.name_of(database.state(), member.id),
    email: member.name,
    role: roles.with_rank(member.role),
    is_invited: member.invited,
    is_disabled: member.disabled,
    may_change: member.role < staff.role
      or (member.role == staff.role and staff.role >= Role.admin.rank() and member.id != staff.id),
  })
}

// Adds a member, and mails them a link. Until they've used it, inviting them again sends a new one.
// Checking the mail settings needs a port, which a transaction can't use. So this returns `After`,
// and Invitation's `save` is the transaction.
export mutation invite(_: Staff, name: UserName, email: Text, role: Role) -> After<Invitation, ()> {
  account_mail.check_can_send()
  After(Invitation { name, email, role })
}

export mutation withdraw(staff: Staff, edit db: State, edit tx: Tx, id: Text) {
  invitations.withdraw(staff, edit db, edit tx, id)
}

// This leaves any other role alone, so a press on an old screen can't demote anyone.
export mutation let_in(staff: Staff, edit db: State, edit tx: Tx, id: Text) {
  person = tx.members.get(id) else fail calls.not_found()
  if roles.with_rank(person.role) is not :newcomer { return }
  if person.disabled {
    fail calls.invalid("They've been turned away. To undo that, enable them in People.")
  }

  give_role(staff, edit db, edit tx, id, :member)
}

export mutation turn_away(staff: Staff, edit db: State, edit tx: Tx, id: Text) {
  person = tx.members.get(id) else fail calls.not_found()
  if roles.with_rank(person.role) is not :newcomer {
    fail calls.invalid("They've already been let in.")
  }

  disable(staff, edit db, edit tx, id)
}

export mutation set_role(staff: Staff, edit db: State, edit tx: Tx, id: Text, role: Role) {
  claim if succeeds { staff.role >= Role.admin.rank() }

  roles.check_at_least(staff.role, :admin)
  give_role(staff, edit db, edit tx, id, role)
  if role is :newcomer { db.lineup.remove(id) }
}

// For someone who has left. They're signed out and can't sign in, and their talks and cards stay.
export mutation set_disabled(
  staff: Staff,
  edit db: State,
  edit tx: Tx,
  id: Text,
  is_disabled: Bool,
) {
  if is_disabled {
    disable(staff, edit db, edit tx, id)
    db.lineup.remove(id)
  } else {
    members.enable(edit tx, id, members.as_staff(staff), database)
  }
}

// A rule can't tell what role an account had before, or who has just been disabled. So main.stet
// has all such changes go through the next two functions.
pub fn give_role(staff: Staff, edit db: State, edit tx: Tx, id: Str, role: Role) {
  spec is_lower = (old tx).members.get(id) is some(person) and role.rank() < person.role
  claim if succeeds and is_lower { invitations.lost_just_their_invitations(old db, db, id) }
  claim if not is_lower {
    identical(db, State { ..old db, former_members: db.former_members })
  }

  claim if succeeds and role is not :newcomer { db.former_members.row(id) is none }
  claim if succeeds and role is :newcomer and is_lower {
    db.former_members.row(id) is not none and db.room.row(id) is none
  }

  // Anyone else holds their name already, so this only refuses a newcomer.
  is_taken = db.names.get(id) is some(name) and names.is_taken(db, tx.members, id, name)
  if is_taken and role is not :newcomer {
    fail calls.invalid("That name is in use, so this newcomer has to change their name first.")
  }

  is_demotion = tx.members.get(id) is some(known) and role.rank() < known.role
  members.set_role(edit tx, id, role.rank(), members.as_staff(staff), database)
  if is_demotion { invitations.withdraw_all_from(staff, edit db, edit tx, id) }
  if role is not :newcomer {
    db.former_members.remove(id)
  } else if is_demotion {
    db.former_members.put(id, FormerMember {})
    db.room.remove(id)
  }
}

fn disable(staff: Staff, edit db: State, edit tx: Tx, id: Str) {
  claim if succeeds { invitations.lost_just_their_invitations(old db, db, id) }
  claim if succeeds { db.room.row(id) is none }

  members.disable(edit tx, id, members.as_staff(staff), database)
  invitations.withdraw_all_from(staff, edit db, edit tx, id)
  db.room.remove(id)
}
