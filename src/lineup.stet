// Who would like to speak next. It saves the chair from typing titles during a meeting.
import calls { Seen }
import server/backend { Tx, User }
import ./access
import ./names
import ./roles { Role }
import ./rows { Slot, Title }
import ./state { State }

// A place in the line-up, as someone saw it when they chose to call or remove it.
pub data Place { speaker_id: Text, title: Title, joined_at: Moment }

pub data ListedPlace { place: Place, speaker: Text, is_mine: Bool, may_remove: Bool }

// First come, first served.
export query list(user: User, db: State) -> List<ListedPlace> {
  me = access.member(user)
  places = db.lineup.all().map(row => ListedPlace {
    place: shown(row.key(), row.value()),
    speaker: names.name_of(db, row.key()),
    is_mine: row.key() == me.id,
    may_remove: access.may_remove_place(me, row.key()),
  })

  places.sorted_by(listed => listed.place.joined_at)
}

export mutation join(user: User, edit db: State, edit tx: Tx, title: Title) {
  me = access.member(user)
  if db.lineup.has(me.id) { fail calls.invalid("You're already in the line-up.") }
  db.lineup.insert(me.id, Slot { title, joined_at: tx.now })
}

export mutation remove(user: User, edit db: State, seen: Seen<Place>) {
  claim if succeeds {
    user.id == seen.value.speaker_id or user.role >= Role.chair.rank()
  }

  claim if succeeds {
    db.lineup.row(seen.value.speaker_id) is none
      and db.lineup.differs_only_at((old db).lineup, seen.value.speaker_id)
  }

  if not access.may_remove_place(access.member(user), seen.value.speaker_id) {
    fail calls.forbidden("Only a chair can take someone else off the line-up.")
  }

  remove_unchanged(edit db, seen)
}

// `seen` comes from the browser, and can be trusted once this has returned.
pub fn remove_unchanged(edit db: State, seen: Seen<Place>) {
  speaker_id = seen.value.speaker_id
  slot = db.lineup.get(speaker_id) else fail calls.invalid("That talk is no longer in the line-up.")
  seen.check_unchanged(shown(speaker_id, slot))
  db.lineup.remove(speaker_id)
}

fn shown(speaker_id: Str, slot: Slot) -> Place {
  Place { speaker_id, title: slot.title, joined_at: slot.joined_at }
}
