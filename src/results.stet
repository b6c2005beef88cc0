// Adds up everyone's cards. The claims in main.stet list the only ways in, so a query has to go
// through access.stet.
import server/private_rows { Private }
import ../share/streaks
import ../share/streaks { Tally }
import ./brief
import ./lemmas
import ./rows { Card }
import ./state { Cards, Habits, Talks }

// A talk's cards, each with its listener's id.
pub fn cards_for(cards: Cards, talk_id: Str) -> List<(Text, Card)> {
  claim brief.are_cards_of(result, cards, talk_id)

  // The proof needs the keys. Reading each row in place saves copying its card twice.
  keys = cards.all().under(talk_id).keys()
  proof lemmas.are_filtered_keys(keys, cards.entries(), key => key.0 == talk_id)
  keys.map(key => cards.read(key, stored => opened(stored)) else panic("the walk found this key"))
}

fn opened(stored: Private<Card>) -> (Text, Card) {
  card = stored.read(private_rows.read_as(stored.owner)) else panic("its owner can read it")
  (stored.owner, copy card)
}

// The ids of the closed talks that had this habit on their card, oldest first.
pub fn talks_with(talks: Talks, speaker_id: Str, habit_id: Str) -> List<Text> {
  claim result == brief.talk_ids(talks, speaker_id, habit_id)

  given = talks.all_with_key(it => it.speaker, speaker_id).to_list()
  counted = given.filter(((_, talk)) => not talk.is_open and talk.habit_ids.has(habit_id))
  proof {
    prove lemmas.ascends(given)
    prove lemmas.ascends(counted)
    prove every row in given { talks.entries().has(row) and row.1.speaker_id == speaker_id }
    lemmas.is_filtered(
      counted,
      talks.entries(),
      ((_, talk)) => brief.counts_toward(talk, speaker_id, habit_id),
    )
  }

  counted.map(((id, _)) => id)
}

pub fn tally(handed_in: [(Text, Card)], habit_id: Str) -> Tally {
  claim result.present == brief.marks_among(handed_in, habit_id, :present)
  claim result.absent == brief.marks_among(handed_in, habit_id, :absent)
  claim result.not_noticed == brief.marks_among(handed_in, habit_id, :not_noticed)

  proof lemmas.one_mark_per_card(handed_in, habit_id, :present)
  proof lemmas.one_mark_per_card(handed_in, habit_id, :absent)
  proof lemmas.one_mark_per_card(handed_in, habit_id, :not_noticed)
  streaks.tally(handed_in.filter_map(((_, card)) => card.line_for(habit_id)?.mark))
}

// The whole club is told of a cure, so this answer isn't a secret.
pub fn has_earned_cure(talks: Talks, cards: Cards, speaker_id: Str, habit_id: Str) -> Bool {
  claim result == (brief.streak(talks, cards, speaker_id, habit_id) >= 3)

  // Nobody is cured by other people's talks, by one that's still open, or by one talk three times.
  claim if result {
    brief.talks_marked_absent(talks, cards, speaker_id, habit_id) >= 3
  }

  history = talks_with(talks, speaker_id, habit_id).map(id => tally_of(cards, id, habit_id))
  prove history == brief.history(talks, cards, speaker_id, habit_id)
  proof lemmas.each_tally_is_another_talk(talks, cards, speaker_id, habit_id)
  streaks.earns_cure(history)
}

fn tally_of(cards: Cards, talk_id: Str, habit_id: Str) -> Tally {
  claim result == brief.tally(cards, talk_id, habit_id)

  handed_in = cards_for(cards, talk_id)
  proof lemmas.marks_are_the_saved_ones(handed_in, cards, talk_id, habit_id)
  tally(handed_in, habit_id)
}

pub fn is_cure_due(habits: Habits, talks: Talks, cards: Cards, habit_id: Str) -> Bool {
  claim result
    == (habits.row(habit_id) is some(saved)
      and saved.status is not :cured(_)
      and brief.streak(talks, cards, saved.owner_id, habit_id) >= 3)

  habit = habits.get(habit_id) else return false
  not habit.is_cured() and has_earned_cure(talks, cards, habit.owner_id, habit_id)
}
