// What a chair does in a meeting.
import calls { Seen }
import server/backend { Staff, Tx }
import ../share/direction
import ./access
import ./brief
import ./lineup { Place }
import ./meetings
import ./names
import ./results { is_cure_due }
import ./rows { Habit, Meeting, Talk, Title }
import ./soundness
import ./state { Cards, database, Habits, practiced_ids, State, Talks }

pub data Speaker { key id: Text, label: Text }

// Everyone who can be given a talk. Members who share a name are told apart by their addresses.
export query speakers(_: Staff) -> List<Speaker> {
  club = database.members().list().items.filter(person => access.is_in_club(person))
  saved_names = club.map(person => names.name_of(database.state(), person.id))
  keys = saved_names.map(name => names.name_key(name))
  var found = List<Speaker>()
  for i, person in club {
    is_shared = keys.count(key => key == keys[i]) > 1
    label = if is_shared {
      "{direction.without_turns(saved_names[i])} ({person.name})"
    } else {
      saved_names[i]
    }

    found.push(Speaker { id: person.id, label })
  }

  names.sorted_by_key(found, speaker => speaker.label)
}

// ## The meeting

export mutation start_meeting(_: Staff, edit db: State, edit tx: Tx) {
  if db.meeting is not none { fail calls.invalid("A meeting is already on.") }
  db.meeting = Meeting { began_at: tx.now }
  meetings.enter(edit db, tx.members, tx.user_id)
}

// It's told when the meeting began, so that a press on an old screen can't end a later one.
export mutation end_meeting(_: Staff, edit db: State, began_at: Seen<Moment>) {
  meeting = db.meeting else fail calls.invalid("That meeting has already ended.")
  began_at.check_unchanged(meeting.began_at, message: "That meeting has ended, and another is on.")
  if db.talks.all_by(it => it.open_for).values().any(talk => talk.belongs_to_meeting()) {
    fail calls.invalid("One of this meeting's talks is still open. Close or cancel it first.")
  }

  db.meeting = none
  db.room.clear()
}

export mutation check_in(_: Staff, edit db: State, edit tx: Tx, member_id: Text) {
  meetings.enter(edit db, tx.members, member_id)
}

export mutation check_out(_: Staff, edit db: State, member_id: Text) { db.room.remove(member_id) }

// ## Talks

// Returns the talk's id.
export mutation open(
  _: Staff,
  edit db: State,
  edit tx: Tx,
  speaker_id: Text,
  title: Title,
) -> Text {
  claim if succeeds {
    db.talks.row(result) is some(talk) and talk.is_open and talk.speaker_id == speaker_id
  }

  if not (tx.members.get(speaker_id) is some(person) and access.is_in_club(person)) {
    fail calls.invalid("That speaker isn't a member of the club.")
  }

  if db.talks.find(it => it.open_for, speaker_id) is not none {
    fail calls.invalid("They already have an open talk. Close that one first.")
  }

  var listener_ids: List<Text>? = none
  if db.meeting is not none {
    meetings.enter(edit db, tx.members, speaker_id)
    listener_ids = db.room.all().keys().filter(id => id != speaker_id)
  }

  id = tx.new_id()
  habit_ids = practiced_ids(db.habits, speaker_id)
  db.talks.insert(id, Talk { speaker_id, title, habit_ids, opened_at: tx.now, listener_ids })
  id
}

// Opens a talk from the line-up, and returns its id.
export mutation call_up(chair: Staff, edit db: State, edit tx: Tx, seen: Seen<Place>) -> Text {
  lineup.remove_unchanged(edit db, seen)
  open(chair, edit db, edit tx, seen.value.speaker_id, seen.value.title)
}

// For someone who checked in after the talk was opened.
export mutation add_listener(_: Staff, edit db: State, talk_id: Text, member_id: Text) {
  claim succeeds
    == ((old db).talks.row(talk_id) is some(saved)
      and saved.is_open
      and saved.speaker_id != member_id
      and saved.listener_ids is some(earlier)
      and (earlier.has(member_id) or (old db).room.row(member_id) is not none))
  claim if succeeds { brief.is_listener(db.talks, talk_id, member_id) }

  talk = open_talk(db, talk_id)
  ids = talk.listener_ids
    else fail calls.invalid("That talk belongs to no meeting, so any member can mark it.")
  if member_id == talk.speaker_id { fail calls.invalid("A speaker can't be their own listener.") }
  if ids.has(member_id) { return }
  if not db.room.has(member_id) {
    fail calls.invalid("They aren't in the room. Check them in first.")
  }

  db.talks.put(talk_id, Talk { ..talk, listener_ids: ids + [member_id] })
}

export mutation close(_: Staff, edit db: State, id: Text) {
  claim succeeds == ((old db).talks.row(id)?.is_open == true)
  claim if succeeds { db.talks.row(id)?.is_open == false }
  claim if succeeds {
    every other: Text { soundness.is_fair_to_talk(old db, db, other) }
  }

  claim if succeeds and soundness.is_sound(old db) { soundness.talks_list_own_habits(db) }

  talk = open_talk(db, id)
  db.talks.put(id, Talk { ..talk, is_open: false })
  _ = db.passes.remove_range(:under(id))
  declare_cures(edit db.habits, db.talks, db.cards, talk)
  prove every habit_id in talk.habit_ids {
    not is_cure_due(db.habits, db.talks, db.cards, habit_id)
  }

  prove soundness.is_fair_to_talk(old db, db, id)
}

// A cure is dated by its talk, however long the chair took to close that.
fn declare_cures(edit habits: Habits, talks: Talks, cards: Cards, closed: Talk) {
  for done, id in closed.habit_ids {
    // No cure has been missed so far, and nothing has changed but the cures that were due.
    invariant every i in 0..done { not is_cure_due(habits, talks, cards, closed.habit_ids[i]) }
    invariant every other: Text {
      habits.row(other) == (old habits).row(other)
        or ((old habits).row(other) is some(was)
          and closed.habit_ids.has(other)
          and is_cure_due(old habits, talks, cards, other)
          and habits.row(other) == Habit { ..was, status: :cured(closed.opened_at) })
    }

    if is_cure_due(habits, talks, cards, id) {
      _ = habits.update(id, habit => { habit.status = :cured(closed.opened_at) })
    }
  }
}

// For a talk that was opened by mistake.
export mutation cancel(_: Staff, edit db: State, id: Text) {
  claim succeeds
    == ((old db).talks.row(id)?.is_open == true and (old db).cards.count_in(:under(id)) == 0)
  claim if succeeds { db.talks.row(id) is none }

  _ = open_talk(db, id)
  if db.cards.count_under(id) > 0 {
    fail calls.invalid("That talk already has cards, so close it instead.")
  }

  db.talks.remove(id)
  _ = db.passes.remove_range(:under(id))
}

fn open_talk(db: State, id: Str) -> Talk {
  talk = db.talks.get(id) else fail calls.not_found(access.no_such_talk)
  if not talk.is_open { fail calls.invalid("That talk has already been closed.") }
  talk
}
