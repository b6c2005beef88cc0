// Follows one of a speaker's own habits from talk to talk.
import fields
import ../share/streaks
import ../share/streaks { Tally }
import ./access { Member }
import ./brief
import ./lemmas
import ./names
import ./results
import ./rows { Card }
import ./state { State }

// Something that a listener wrote.
pub data Remark { author: Text, text: Text }

// How a habit fared in one talk. `streak` is what it stood at afterward.
pub data Round {
  key talk_id: Text,
  title: Text,
  at: Moment,
  tally: Tally,
  streak: Int,
  tips: List<Remark>,
}

pub Round is fields.Fields
pub Remark is fields.Fields

// Whether there's a round for each talk in the habit's history, with that talk's marks and the
// streak that it left.
pub spec fn are_rounds_of(found: [Round], db: State, speaker_id: Str, habit_id: Str) -> Bool {
  talk_ids = brief.talk_ids(db.talks, speaker_id, habit_id)
  history = brief.history(db.talks, db.cards, speaker_id, habit_id)
  found.size == history.size and begin_history(found, talk_ids, history)
}

// The same for a round by itself.
pub spec fn is_round_of(round: Round, db: State, speaker_id: Str, habit_id: Str) -> Bool {
  history = brief.history(db.talks, db.cards, speaker_id, habit_id)
  any i, talk_id in brief.talk_ids(db.talks, speaker_id, habit_id) {
    round.talk_id == talk_id
      and round.tally == history[i]
      and round.streak == streaks.streak_by_the_brief(history[..i + 1])
  }
}

spec fn begin_history(found: [Round], talk_ids: [Text], history: [Tally]) -> Bool {
  found.size <= history.size and found.size <= talk_ids.size and every i, round in found {
    round.talk_id == talk_ids[i]
      and round.tally == history[i]
      and round.streak == streaks.streak_by_the_brief(history[..i + 1])
  }
}

// Oldest first.
pub fn rounds(db: State, me: Member, habit_id: Str) -> List<Round> {
  claim succeeds and are_rounds_of(result, db, me.id, habit_id)

  // The streak that a speaker is shown reaches three just when a close would find a cure.
  claim if results.has_earned_cure(db.talks, db.cards, me.id, habit_id) returns is_earned {
    succeeds and is_earned == ((result.last()?.streak else 0) >= 3)
  }

  spec whole = brief.history(db.talks, db.cards, me.id, habit_id)
  var found = List<Round>(), history = List<Tally>()
  talk_ids = results.talks_with(db.talks, me.id, habit_id)
  for done, talk_id in talk_ids {
    invariant history == whole[..done]
    invariant found.size == done and begin_history(found, talk_ids, whole)

    (talk, cards) = (access.talk(db, me, talk_id), access.cards_received(db, me, talk_id))
    tally = results.tally(cards, habit_id)
    proof lemmas.marks_are_the_saved_ones(cards, db.cards, talk_id, habit_id)
    prove tally == whole[done]
    history.push(tally)
    prove history == whole[..done + 1]
    found.push(Round {
      talk_id,
      title: talk.title,
      at: talk.opened_at,
      tally,
      streak: streaks.streak(history),
      tips: remarks(db, cards, card => card.line_for(habit_id)?.tip else ""),
    })
  }

  found
}

// For one of the member's closed talks, and a habit that was on its card.
pub fn round_in(db: State, me: Member, habit_id: Str, talk_id: Str) -> Round {
  claim succeeds and result.talk_id == talk_id and is_round_of(result, db, me.id, habit_id)

  rounds(db, me, habit_id).first_where(it => it.talk_id == talk_id)
    else panic("a closed talk is a round for each of its habits")
}

// Collects one field from each card, and leaves out the blank ones.
pub fn remarks(db: State, cards: [(Text, Card)], field: fn(Card) -> Text) -> List<Remark> {
  claim result.map(remark => remark.text)
    == cards.map(((_, card)) => field(card)).filter(text => not text.is_blank())

  cards
    .map(((listener_id, card)) => Remark {
      author: names.signature_of(db, listener_id),
      text: field(card),
    })
    .filter(remark => not remark.text.is_blank())
}
