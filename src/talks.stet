// What every member may know about the club's talks.
import fields
import server/backend { User }
import ./access { Member }
import ./brief
import ./meetings { Attendee }
import ./names
import ./roles { Role }
import ./rows { Talk }
import ./state { State }

pub data TalkSummary {
  key id: Text,
  title: Text,
  speaker: Text,
  habits: List<Text>,
  opened_at: Moment,
  is_open: Bool,
  is_mine: Bool,
  card_count: Int,
  listener_count: Int?,  // none unless it's a meeting's talk
  am_listener: Bool,
  has_my_card: Bool,
  has_my_pass: Bool,
  waiting_for: List<Attendee>?,  // none unless the user may know
  latecomers: List<Attendee>,    // those whom the user could add as listeners
}

pub TalkSummary is fields.Fields

export query all(user: User, db: State) -> List<TalkSummary> {
  me = access.member(user)
  db.talks.all().keys().map(id => summary(db, me, id))
}

// The talks that are taking cards, newest first.
export query open_now(user: User, db: State) -> List<TalkSummary> {
  claim if succeeds {
    every shown in result { is_true_to_the_rows(shown, db, user) }
  }

  me = access.member(user)
  ids = db.talks.all_by(it => it.open_for).keys()
  ids.sorted().reversed().map(id => summary(db, me, id))
}

export query one(user: User, db: State, id: Text) -> TalkSummary {
  claim if succeeds { result.id == id and is_true_to_the_rows(result, db, user) }

  summary(db, access.member(user), id)
}

// Whether a talk has the right numbers, and says whom it waits for just if this user may know.
spec fn is_true_to_the_rows(shown: TalkSummary, db: State, user: User) -> Bool {
  is_chair = user.role >= Role.chair.rank()
  shown.card_count == db.cards.count_in(:under(shown.id))
    and shown.listener_count == db.talks.row(shown.id)?.listener_ids?.size
    and (shown.waiting_for is not none)
      == brief.may_know_who_is_done(db, user.id, is_chair, shown.id)
    and if shown.waiting_for is some(people) {
      every id: Text {
        people.any(person => person.id == id) == brief.waits_for(db, shown.id, id)
      }
    }
}

// The last of the user's own talks to be closed.
export query my_latest(user: User, db: State) -> TalkSummary? {
  me = access.member(user)
  for row in db.talks.all_with_key(it => it.speaker, me.id).reversed() {
    if not row.value().is_open { return summary(db, me, row.key()) }
  }

  none
}

pub fn summary(db: State, me: Member, id: Str) -> TalkSummary {
  talk = access.talk(db, me, id)
  TalkSummary {
    id,
    title: talk.title,
    speaker: names.signature_of(db, talk.speaker_id),
    habits: talk.habit_ids.map(habit_id => db.carded_habit(habit_id).name),
    opened_at: talk.opened_at,
    is_open: talk.is_open,
    is_mine: access.is_speaker(me, talk),
    card_count: db.cards.count_under(id),
    listener_count: talk.listener_ids?.size,
    am_listener: access.is_listener(me, talk),
    has_my_card: access.own_card(db, me, id) is not none,
    has_my_pass: access.has_passed(db, me, id),
    waiting_for: access.awaited_ids(db, me, id).map(ids => meetings.attendees(db, ids)),
    latecomers: if access.may_add_listeners(me, talk) { latecomers(db, talk) } else { [] },
  }
}

fn latecomers(db: State, talk: Talk) -> List<Attendee> {
  listener_ids = Set.of(talk.listener_ids else return [])
  ids = db.room.all().keys().filter(id => id != talk.speaker_id and not listener_ids.has(id))
  meetings.attendees(db, ids)
}
