// What the saved rows add up to, by the brief. Only claims use this. It goes through whole tables,
// with no index and none of results.stet, so that a slip there can't change it too.
import server/private_rows { Private }
import ../share/streaks { Mark, streak_by_the_brief, Tally }
import ./rows { Card, Talk }
import ./state { Cards, State, Talks }

// ## One talk

pub spec fn opened(stored: Private<Card>) -> Card? {
  stored.read(private_rows.read_as(stored.owner))
}

// Each card that's saved under the talk, once.
pub spec fn cards_of(cards: Cards, talk_id: Str) -> [Private<Card>] {
  cards.entries().filter(((key, _)) => key.0 == talk_id).map(((_, stored)) => stored)
}

// Whether these are just those cards, each with its own listener's id.
pub spec fn are_cards_of(handed_in: [(Text, Card)], cards: Cards, talk_id: Str) -> Bool {
  saved = cards_of(cards, talk_id)
  handed_in.size == saved.size and every i, (listener_id, card) in handed_in {
    saved[i].owner == listener_id and opened(saved[i]) == card
  }
}

pub spec fn gives(card: Card, habit_id: Str, mark: Mark) -> Bool {
  card.lines.first_where(line => line.habit_id == habit_id)?.mark == mark
}

pub spec fn marks_among(handed_in: [(Text, Card)], habit_id: Str, mark: Mark) -> Int {
  handed_in.count(((_, card)) => gives(card, habit_id, mark))
}

// How many of a talk's cards give the habit this mark.
pub spec fn marks(cards: Cards, talk_id: Str, habit_id: Str, mark: Mark) -> Int {
  claim 0 <= result <= cards.size()

  cards_of(cards, talk_id)
    .count(stored => opened(stored) is some(card) and gives(card, habit_id, mark))
}

pub spec fn tally(cards: Cards, talk_id: Str, habit_id: Str) -> Tally {
  Tally {
    present: marks(cards, talk_id, habit_id, :present),
    absent: marks(cards, talk_id, habit_id, :absent),
    not_noticed: marks(cards, talk_id, habit_id, :not_noticed),
  }
}

// What each of a talk's cards says about the talk as a whole, unless that's blank.
pub spec fn advice(cards: Cards, talk_id: Str) -> [Text] {
  cards_of(cards, talk_id)
    .map(stored => opened(stored)?.advice else "")
    .filter(text => not text.is_blank())
}

// ## A meeting's talk

pub spec fn is_listener(talks: Talks, talk_id: Str, id: Str) -> Bool {
  talks.row(talk_id)?.listener_ids is some(ids) and ids.has(id)
}

pub spec fn waits_for(db: State, talk_id: Str, id: Str) -> Bool {
  is_listener(db.talks, talk_id, id)
    and db.room.row(id) is not none
    and db.cards.row((talk_id, id)) is none
    and db.passes.row((talk_id, id)) is none
}

pub spec fn may_know_who_is_done(db: State, user_id: Str, is_chair: Bool, talk_id: Str) -> Bool {
  is_chair
    and db.talks.row(talk_id) is some(talk)
    and talk.is_open
    and talk.listener_ids is not none
    and talk.speaker_id != user_id
}

// ## A member's cards

// It counts talks, so none can add more than one.
pub spec fn cards_given(db: State, listener_id: Str) -> Int {
  db.talks.entries()
    .count(((id, talk)) => not talk.is_open and db.cards.row((id, listener_id)) is not none)
}

pub spec fn talks_closed_for_others(talks: Talks, member_id: Str) -> Int {
  talks.entries().count(((_, talk)) => not talk.is_open and talk.speaker_id != member_id)
}

// ## A habit's history

pub spec fn counts_toward(talk: Talk, speaker_id: Str, habit_id: Str) -> Bool {
  talk.speaker_id == speaker_id and not talk.is_open and talk.habit_ids.has(habit_id)
}

// Each talk that counts, once, in the order of their ids.
pub spec fn talk_ids(talks: Talks, speaker_id: Str, habit_id: Str) -> [Text] {
  claim every id in result {
    talks.row(id) is some(talk) and counts_toward(talk, speaker_id, habit_id)
  }

  talks.entries()
    .filter(((_, talk)) => counts_toward(talk, speaker_id, habit_id))
    .map(((id, _)) => id)
}

pub spec fn history(talks: Talks, cards: Cards, speaker_id: Str, habit_id: Str) -> [Tally] {
  claim result.size == talk_ids(talks, speaker_id, habit_id).size

  talk_ids(talks, speaker_id, habit_id).map(id => tally(cards, id, habit_id))
}

pub spec fn streak(talks: Talks, cards: Cards, speaker_id: Str, habit_id: Str) -> Int {
  streak_by_the_brief(history(talks, cards, speaker_id, habit_id))
}

// How many of the speaker's closed talks have a card that says that the habit was absent.
pub spec fn talks_marked_absent(talks: Talks, cards: Cards, speaker_id: Str, habit_id: Str) -> Int {
  talks.entries().count(((id, talk)) => {
    talk.speaker_id == speaker_id and not talk.is_open and marks(cards, id, habit_id, :absent) > 0
  })
}
