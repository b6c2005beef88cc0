// The meeting that's on, and who is in the room. What only chairs do is in chairing.stet.
import calls
import fields
import server/backend { Tx, User }
import server/members { Members }
import ./access
import ./names
import ./rows { CheckIn }
import ./state { State }

pub data Attendee { key id: Text, name: Text }
pub data CurrentMeeting { began_at: Moment, room: List<Attendee>, am_here: Bool }

pub Attendee is fields.Fields

export query current(user: User, db: State) -> CurrentMeeting? {
  me = access.member(user)
  meeting = try db.meeting
  CurrentMeeting {
    began_at: meeting.began_at,
    room: attendees(db, db.room.all().keys()),
    am_here: db.room.has(me.id),
  }
}

export mutation check_in(user: User, edit db: State, edit tx: Tx) {
  enter(edit db, tx.members, access.member(user).id)
}

export mutation check_out(user: User, edit db: State) { db.room.remove(access.member(user).id) }

// The only way into the room.
pub fn enter(edit db: State, accounts: Members, id: Str) {
  if db.meeting is none { fail calls.invalid("No meeting is on.") }
  if not (accounts.get(id) is some(person) and access.is_in_club(person)) {
    fail calls.invalid("Only a member of the club can be checked in.")
  }

  db.room.put(id, CheckIn {})
}

pub fn attendees(db: State, ids: [Text]) -> List<Attendee> {
  claim every id: Text { result.any(attendee => attendee.id == id) == ids.has(id) }

  var found = ids.map(id => Attendee { id, name: names.name_of(db, id) })
  names.sort_alphabetically(edit found, attendee => attendee.name)
  found
}
