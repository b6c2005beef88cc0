// Follows one of a speaker's own habits from talk to talk.
import fields
import ../share/streaks
import ../share/streaks { Tally }
import ./access { Member }
import ./account
import ./results
import ./rows { Card }
import ./state { State }

// Something that a listener wrote.
pub data Remark { author: Text, text: Text }

// How a habit fared in one talk. `streak` is what it stood at afterward.
pub data Round {
  key talk_id: Text,
  title: Text,
  at: Moment,
  tally: Tally,
  streak: Int,
  tips: List<Remark>,
}

pub Round is fields.Fields
pub Remark is fields.Fields

// Oldest first.
pub fn rounds(db: State, me: Member, habit_id: Str) -> List<Round> {
  var found = List<Round>(), history = List<Tally>()
  for talk_id in results.talks_with(db.talks, me.id, habit_id) {
    (talk, cards) = (access.talk(db, me, talk_id), access.cards_received(db, me, talk_id))
    tally = results.tally(cards, habit_id)
    history.push(tally)
    found.push(Round {
      talk_id,
      title: talk.title,
      at: talk.opened_at,
      tally,
      streak: streaks.streak(history),
      tips: remarks(db, cards, card => card.line_for(habit_id)?.tip else ""),
    })
  }

  found
}

// Collects one field from each card, and leaves out the blank ones.
pub fn remarks(db: State, cards: [(Text, Card)], field: fn(Card) -> Text) -> List<Remark> {
  cards
    .map(((listener_id, card)) => Remark {
      author: account.name_of(db, listener_id),
      text: field(card),
    })
    .filter(remark => not remark.text.is_blank())
}
