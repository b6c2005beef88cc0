// Adds up everyone's cards. The claim in main.stet lists the only ways in, so a query has to go
// through access.stet.
import server/private_rows
import ../share/streaks
import ../share/streaks { Tally }
import ./rows { Card }
import ./state { Cards, Habits, Talks }

// A talk's cards, each with its listener's id.
pub fn cards_for(cards: Cards, talk_id: Str) -> List<(Text, Card)> {
  cards.all().under(talk_id).values().map(stored => {
    card = stored.read(private_rows.read_as(stored.owner)) else panic("its owner can read it")
    (stored.owner, copy card)
  })
}

// The ids of the closed talks that had this habit on their card, oldest first.
pub fn talks_with(talks: Talks, speaker_id: Str, habit_id: Str) -> List<Text> {
  talks
    .all_with_key(it => it.speaker, speaker_id)
    .to_list()
    .filter(((_, talk)) => not talk.is_open and talk.habit_ids.has(habit_id))
    .map(((id, _)) => id)
}

pub fn tally(handed_in: [(Text, Card)], habit_id: Str) -> Tally {
  streaks.tally(handed_in.filter_map(((_, card)) => card.line_for(habit_id)?.mark))
}

// The whole club is told of a cure, so this answer isn't a secret.
pub fn has_earned_cure(talks: Talks, cards: Cards, speaker_id: Str, habit_id: Str) -> Bool {
  talk_ids = talks_with(talks, speaker_id, habit_id)
  streaks.earns_cure(talk_ids.map(id => tally(cards_for(cards, id), habit_id)))
}

pub fn is_cure_due(habits: Habits, talks: Talks, cards: Cards, habit_id: Str) -> Bool {
  habit = habits.get(habit_id) else return false
  not habit.is_cured() and has_earned_cure(talks, cards, habit.owner_id, habit_id)
}
