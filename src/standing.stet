// Changing someone's role or disabling them, and all that they lose by it. A rule can't tell what
// role an account had before, or who has just been disabled, so main.stet has every such change go
// through `give_role` or `disable`.
import server/backend { Staff, Tx }
import server/members { Members }
import ./invitations { lost_just_their_invitations }
import ./names
import ./roles { Role }
import ./rows { FormerMember }
import ./state { database, State }

pub fn give_role(staff: Staff, edit db: State, edit tx: Tx, id: Str, role: Role) {
  spec is_lower = (old tx).members.get(id) is some(person) and role.rank() < person.role
  claim if succeeds and is_lower { lost_just_their_invitations(old db, db, id) }
  claim if not is_lower and role is not :newcomer {
    identical(db, State { ..old db, former_members: db.former_members })
  }

  claim if not is_lower and role is :newcomer { lost_just_their_places(old db, db, id) }
  claim if succeeds and role is not :newcomer { db.former_members.row(id) is none }
  claim if succeeds and role is :newcomer and is_lower { db.former_members.row(id) is not none }
  claim if succeeds and role is :newcomer { db.room.row(id) is none and db.lineup.row(id) is none }

  if role is :newcomer {
    make_newcomer(staff, edit db, edit tx, id)
  } else {
    admit(staff, edit db, edit tx, id, role)
  }
}

pub fn disable(staff: Staff, edit db: State, edit tx: Tx, id: Str, keeps_place: Bool = false) {
  claim if succeeds { lost_just_their_invitations(old db, db, id) }
  claim if succeeds { db.room.row(id) is none }
  claim if succeeds and not keeps_place { db.lineup.row(id) is none }

  members.disable(edit tx, id, members.as_staff(staff), database)
  invitations.withdraw_all_from(staff, edit db, edit tx, id)
  leave_club(edit db, id, keeps_place: keeps_place)
}

fn admit(staff: Staff, edit db: State, edit tx: Tx, id: Str, role: Role) {
  names.check_may_hold(db, tx.members, id)
  set_rank(staff, edit db, edit tx, id, role)
  db.former_members.remove(id)
}

fn make_newcomer(staff: Staff, edit db: State, edit tx: Tx, id: Str) {
  was_member = is_demotion(tx.members, id, :newcomer)
  set_rank(staff, edit db, edit tx, id, :newcomer)
  if was_member { db.former_members.put(id, FormerMember {}) }
  leave_club(edit db, id)
}

fn set_rank(staff: Staff, edit db: State, edit tx: Tx, id: Str, role: Role) {
  loses_invitations = is_demotion(tx.members, id, role)
  members.set_role(edit tx, id, role.rank(), members.as_staff(staff), database)
  if loses_invitations { invitations.withdraw_all_from(staff, edit db, edit tx, id) }
}

fn is_demotion(accounts: Members, id: Str, role: Role) -> Bool {
  accounts.get(id) is some(person) and role.rank() < person.role
}

// Their talks and cards stay. `keeps_place` is about the line-up.
fn leave_club(edit db: State, id: Str, keeps_place: Bool = false) {
  db.room.remove(id)
  if not keeps_place { db.lineup.remove(id) }
}

spec fn lost_just_their_places(before: State, after: State, id: Str) -> Bool {
  identical(after, State { ..before, room: after.room, lineup: after.lineup })
    and after.room.differs_only_at(before.room, id)
    and after.lineup.differs_only_at(before.lineup, id)
}
