// Who may see and do what. Queries and mutations get their rows from these functions, and don't
// test the user themselves.
import calls
import server/backend { User }
import server/members
import server/private_rows
import ./brief
import ./lemmas
import ./results
import ./roles { Role }
import ./rows { Card, Habit, Talk }
import ./soundness
import ./state { ever_chosen, State }

// Someone who belongs to the club. Only this module can make one, so nothing that takes one can be
// reached without the check. An export can still read the tables itself, which access.tests
// catches.
pub check Member { pub readonly id: Text, is_chair: Bool }

pub fn member(user: User) -> Member {
  claim succeeds == (user.role >= Role.member.rank())
  claim if succeeds {
    result.id == user.id and result.is_chair == (user.role >= Role.chair.rank())
  }

  // Anyone can make a second account, and it starts with a rank of 0.
  claim if user.role == 0 { fails }

  if user.role < Role.member.rank() {
    fail calls.forbidden("A chair has to let you in first.").with_code("newcomer")
  }

  Member { id: user.id, is_chair: user.role >= Role.chair.rank() }
}

// Whether an account is one that `member` would accept today.
pub fn is_in_club(person: members.Member) -> Bool {
  person.role >= Role.member.rank() and not person.disabled and not person.invited
}

// ## Habits

pub fn own_habits(db: State, me: Member) -> List<(Text, Habit)> { ever_chosen(db.habits, me.id) }

// Members aren't shown what others have set aside.
pub fn habits_of(db: State, _me: Member, owner_id: Str) -> List<Habit> {
  db.habits.all_with_key(it => it.practiced_or_cured_by, owner_id).values()
}

pub fn own_habit(db: State, me: Member, id: Str) -> Habit {
  claim succeeds == (db.habits.row(id)?.owner_id == me.id)
  claim if succeeds { db.habits.row(id) == result }

  if db.habits.get(id) is some(habit) and habit.owner_id == me.id { return habit }
  fail calls.not_found("You have no such habit. It may have been removed.")
}

// ## Talks
// Every member may see every talk. What chairs do with them is in chairing.stet.

pub const no_such_talk = "There's no such talk. It may have been canceled."

pub fn talk(db: State, _me: Member, id: Str) -> Talk {
  db.talks.get(id) else fail calls.not_found(no_such_talk)
}

pub fn is_speaker(me: Member, given: Talk) -> Bool { given.speaker_id == me.id }

// Anyone but its speaker may mark a talk that belongs to no meeting.
pub fn is_listener(me: Member, given: Talk) -> Bool {
  not is_speaker(me, given) and given.listener_ids?.has(me.id) != false
}

// A hint can be reworded later, so a closed talk would give away words that were never on a card.
pub fn may_see_hints(me: Member, given: Talk) -> Bool { given.is_open or is_speaker(me, given) }

pub fn may_add_listeners(me: Member, given: Talk) -> Bool { me.is_chair and given.is_open }

pub fn may_remove_place(me: Member, speaker_id: Str) -> Bool { me.is_chair or speaker_id == me.id }

// ## Cards

// The rules would all hold if every card were refused, so this claims exactly when one is allowed.
pub fn talk_to_mark(db: State, me: Member, id: Str) -> Talk {
  claim succeeds
    == (db.talks.get(id) is some(saved)
      and saved.is_open
      and saved.speaker_id != me.id
      and if saved.listener_ids is some(ids) { ids.has(me.id) })

  found = talk(db, me, id)
  if is_speaker(me, found) { fail calls.forbidden("You can't mark your own talk.") }
  if not found.is_open {
    fail calls.forbidden(
      "The chair has closed this talk, so it's too late to hand in or change a card."
    )
  }

  if not is_listener(me, found) {
    fail calls.forbidden("You aren't one of this talk's listeners. Ask a chair to add you.")
  }

  found
}

pub fn own_card(db: State, me: Member, talk_id: Str) -> Card? {
  claim if result is not none { db.cards.get((talk_id, me.id))?.owner == me.id }

  stored = try db.cards.get((talk_id, me.id))
  stored.read(private_rows.read_as(me.id))
}

pub fn has_passed(db: State, me: Member, talk_id: Str) -> Bool { db.passes.has((talk_id, me.id)) }

// The listeners whom an open talk of a meeting waits for. A speaker who knew those could tell whose
// cards are in, so this is none for them, as it is for anyone but a chair.
pub fn awaited_ids(db: State, me: Member, talk_id: Str) -> List<Text>? {
  claim if succeeds {
    (result is not none) == brief.may_know_who_is_done(db, me.id, me.is_chair, talk_id)
  }

  claim if succeeds and result is some(awaited) {
    every id: Text { awaited.has(id) == brief.waits_for(db, talk_id, id) }
  }

  found = talk(db, me, talk_id)
  if not me.is_chair or is_speaker(me, found) or not found.is_open { return none }
  ids = try found.listener_ids
  ids.filter(id => {
    db.room.has(id) and not db.cards.has((talk_id, id)) and not db.passes.has((talk_id, id))
  })
}

// A card counts once its talk is closed. Any sooner, and the number would tell everyone whose cards
// are in. Taking away the few open talks' cards saves going through years of closed ones.
pub fn cards_given(db: State, _me: Member, listener_id: Text) -> Int {
  claim if soundness.has_countable_cards(db) { result == brief.cards_given(db, listener_id) }

  // Nobody gets credit for their own talk, for an open one, or twice for one.
  claim if soundness.has_countable_cards(db) {
    0 <= result <= brief.talks_closed_for_others(db.talks, listener_id)
  }

  open_ids = Set.of(db.talks.all_by(it => it.open_for).keys())
  on_any_talk = db.cards.count_by(it => it.listener, listener_id)
  on_open_talks = open_ids.count(talk_id => db.cards.has((talk_id, listener_id)))

  spec keys = db.cards.rows_with(it => it.listener, listener_id).keys()
  prove every key: (Text, Text) {
    keys.has(key) == (db.cards.row(key) is not none and key.1 == listener_id)
  }

  proof if soundness.has_countable_cards(db) {
    lemmas.each_card_is_another_talk(keys, db, listener_id)
    lemmas.open_and_closed_add_up(open_ids.keys(), db, listener_id)
    lemmas.own_talks_add_nothing(db, listener_id)
    prove on_any_talk == keys.size
    prove on_open_talks == open_ids.keys().count(id => db.cards.row((id, listener_id)) is not none)
  }

  on_any_talk - on_open_talks
}

// Everyone's cards for a talk, each with its listener's id.
pub fn cards_received(db: State, me: Member, talk_id: Str) -> List<(Text, Card)> {
  claim succeeds
    == (db.talks.get(talk_id) is some(saved) and saved.speaker_id == me.id and not saved.is_open)
  claim if succeeds { brief.are_cards_of(result, db.cards, talk_id) }

  found = talk(db, me, talk_id)
  if not is_speaker(me, found) {
    fail calls.forbidden("Only its speaker can read a talk's cards.")
  }

  if found.is_open {
    fail calls.forbidden("You can read your cards once the chair closes the talk.")
  }

  results.cards_for(db.cards, talk_id)
}
