// Sending and withdrawing invitations. Each belongs to whoever sent it last, and lasts only as long
// as their standing. Accepting one is in reset.stet.
import calls
import server/backend { Staff, Tx }
import server/members
import server/password_reset
import ./names
import ./roles { Role }
import ./rows { Sent, UserName }
import ./standing
import ./state { database, State }

// All of a sender's invitations have to be withdrawn in the change that removes them.
const max_waiting = 200

pub data Invitation { name: UserName, email: Text, role: Role }

pub Invitation is backend.Change {
  fn save(self, staff: Staff, edit db: State, edit tx: Tx) {
    claim if succeeds { @role is :member or staff.role >= Role.admin.rank() }

    if @role is not :member { roles.check_at_least(staff.role, :admin) }
    names.check_is_legible(@name)
    member = password_reset.invite(edit tx, @email, members.as_staff(staff), database)
    names.check_is_free(db, tx.members, member.id, @name)
    db.names.put(member.id, @name)
    standing.give_role(staff, edit db, edit tx, member.id, @role)
    check_may_send(db, tx.user_id, member.id)
    db.invitations.put(member.id, Sent { sender_id: tx.user_id })
  }
}

fn check_may_send(db: State, sender_id: Str, invited_id: Str) {
  if db.invitations.get(invited_id)?.sender_id == sender_id { return }
  if db.invitations.count_by(it => it.sender, sender_id) >= max_waiting {
    fail calls.invalid("You already have {max_waiting} invitations waiting. Withdraw one first.")
  }
}

// Removes someone who hasn't accepted, which ends their link and frees their address.
pub fn withdraw(staff: Staff, edit db: State, edit tx: Tx, id: Str) {
  members.withdraw_invitation(edit tx, id, members.as_staff(staff), database)
  db.names.remove(id)
  db.invitations.remove(id)
  db.former_members.remove(id)
}

pub fn withdraw_all_from(staff: Staff, edit db: State, edit tx: Tx, sender_id: Str) {
  claim if succeeds { lost_just_their_invitations(old db, db, sender_id) }

  ids = db.invitations.all_with_key(it => it.sender, sender_id).keys()
  for done, id in ids {
    invariant every other: Text {
      db.invitations.row(other)
        == if ids[..done].has(other) { none } else { (old db).invitations.row(other) }
    }

    withdraw(staff, edit db, edit tx, id)
  }
}

pub spec fn lost_just_their_invitations(before: State, after: State, sender_id: Str) -> Bool {
  every id: Text {
    was = before.invitations.row(id)
    after.invitations.row(id) == if was?.sender_id == sender_id { none } else { was }
  }
}
