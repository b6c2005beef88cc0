// Proves that three secrets make no difference to what's sent to those who mayn't know them:
// - What's on a card, for anyone but its listener, and its speaker once the talk is closed.
// - Who else has handed in or passed, in a talk's summary, for anyone but a chair who isn't its
//   speaker.
// - The cards of open talks, in the numbers of cards given, for everyone.
//
// Each proof asks the same thing of two States that differ only in that. Nothing calls this code.
import server/backend { User }
import server/private_rows { Private }
import ./access
import ./lemmas
import ./roles { Role }
import ./rows { Card, Pass }
import ./soundness
import ./state { State }
import ./talks

// ## What's on a card
// The claims in main.stet leave a query two ways to look inside one, and each has a proof here.

// Other marks, tips and advice to put on a card that has been handed in.
pub data Rewrite { talk_id: Text, listener_id: Text, card: Card }

pub fn own_card_tells_nothing(
  db: State,
  user: User,
  rewrite: Rewrite,
  talk_id: Text,
) -> ProofOnly<Bool> fails nothing {
  claim result

  other = rewritten_if_hidden(db, user.id, rewrite)
  first = outcome(() => access.own_card(db, access.member(user), talk_id))
  second = outcome(() => access.own_card(other, access.member(user), talk_id))
  proof_only(identical(first, second))
}

pub fn cards_received_tell_nothing(
  db: State,
  user: User,
  rewrite: Rewrite,
  talk_id: Text,
) -> ProofOnly<Bool> fails nothing {
  claim result

  other = rewritten_if_hidden(db, user.id, rewrite)
  first = outcome(() => access.cards_received(db, access.member(user), talk_id))
  second = outcome(() => access.cards_received(other, access.member(user), talk_id))
  if first is :replied(_) {
    proof lemmas.same_rows_same_filter(
      db.cards.entries(),
      other.cards.entries(),
      ((key, _)) => key.0 == talk_id,
    )
  }

  proof_only(identical(first, second))
}

// This doesn't ask access.stet who may see the card, or a slip there would change the rule too.
fn rewritten_if_hidden(db: State, user_id: Str, rewrite: Rewrite) -> State {
  var other = copy db
  key = (rewrite.talk_id, rewrite.listener_id)
  may_see = rewrite.listener_id == user_id
    or (db.talks.get(rewrite.talk_id) is some(talk)
      and talk.speaker_id == user_id
      and not talk.is_open)
  if db.cards.get(key) is some(stored) and not may_see {
    other.cards.put(key, Private(stored.owner, rewrite.card))
  }

  other
}

// ## Who has handed in or passed
// Any two ways for the other listeners to have done so, with as many cards, are a series of these.
pub type Swap = hands_over(card_of: Text, to: Text) | passes(Text) | has_not_passed(Text)

// All that a member is sent about a talk's listeners is in its summary.
pub fn summary_tells_nobody_who_is_done(
  db: State,
  user: User,
  swap: Swap,
  talk_id: Text,
) -> ProofOnly<Bool> fails nothing {
  claim result

  other = swapped_if_hidden(db, user, swap, talk_id)
  first = outcome(() => talks.summary(db, access.member(user), talk_id))
  second = outcome(() => talks.summary(other, access.member(user), talk_id))
  proof_only(identical(first, second))
}

fn swapped_if_hidden(db: State, user: User, swap: Swap, talk_id: Str) -> State {
  var other = copy db
  if user.role >= Role.chair.rank() and db.talks.get(talk_id)?.speaker_id != user.id {
    return other
  }

  match swap {
    :hands_over(from, to) if from != user.id and to != user.id => {
      if db.cards.get((talk_id, from)) is some(stored) and not db.cards.has((talk_id, to)) {
        other.cards.remove((talk_id, from))
        other.cards.put((talk_id, to), stored)
      }
    }
    :passes(id) if id != user.id => other.passes.put((talk_id, id), Pass {})
    :has_not_passed(id) if id != user.id => other.passes.remove((talk_id, id))
    else => {}
  }

  other
}

// ## Cards given

// Whatever is done to open talks' cards, the Club screen's numbers stay the same for every reader.
pub fn cards_given_tell_nobody_who_is_done(
  db: State,
  other: State,
  user: User,
  listener_id: Text,
) -> ProofOnly<Bool> fails nothing {
  claim if differ_only_on_open_talks(db, other) { result }

  first = outcome(() => access.cards_given(db, access.member(user), listener_id))
  second = outcome(() => access.cards_given(other, access.member(user), listener_id))
  proof_only(identical(first, second))
}

spec fn differ_only_on_open_talks(db: State, other: State) -> Bool {
  identical(db.talks, other.talks)
    and soundness.has_countable_cards(db)
    and soundness.has_countable_cards(other)
    and every key: (Text, Text) {
      db.talks.row(key.0)?.is_open == true or identical(db.cards.row(key), other.cards.row(key))
    }
}

// ## Comparing two replies

// A refusal could give a card away too.
type Outcome<T, E> = replied(T) | refused(E)

fn outcome<T, E>(ask: fn() -> T fails E) -> Outcome<T, E> {
  :replied(ask() catch refusal { return :refused(refusal) })
}
