// Facts that the proofs use. None of this is compiled.
import ../share/streaks { Mark }
import ./brief
import ./rows { Card }
import ./state { Cards, Talks }

// ## Walks

pub spec fn ascends<K: Ordered + Exact, V: Exact>(rows: [(K, V)]) -> Bool {
  rows.strictly_sorted((a, b) => a.0 < b.0)
}

// A walk that gives just the wanted rows, in order, is the same as a filter of the whole table.
pub proof fn is_filtered<K: Ordered + Exact, V: Exact>(
  walked: [(K, V)],
  whole: [(K, V)],
  is_wanted: fn((K, V)) -> Bool,
) {
  require ascends(walked), ascends(whole)
  require every row in walked { whole.has(row) and is_wanted(row) }
  require every row in whole { not is_wanted(row) or walked.has(row) }
  claim identical(walked, whole.filter(is_wanted))

  filter_is(whole, is_wanted)
  same_members_sorted(walked, whole.filter(is_wanted), (a, b) => a.0 < b.0)
}

// The same for a walk's keys.
pub proof fn are_filtered_keys<K: Ordered + Exact, V: Exact>(
  keys: [K],
  whole: [(K, V)],
  is_wanted: fn(K) -> Bool,
) {
  require keys.strictly_sorted((a, b) => a < b), ascends(whole)
  require every key in keys {
    is_wanted(key) and any row in whole { identical(row.0, key) }
  }

  require every row in whole { not is_wanted(row.0) or keys.has(row.0) }
  claim identical(keys, whole.filter(row => is_wanted(row.0)).map(row => row.0))

  wanted = whole.filter(row => is_wanted(row.0))
  filter_is(whole, row => is_wanted(row.0))
  prove ascends(wanted)
  same_members_sorted(keys, wanted.map(row => row.0), (a, b) => a < b)
}

pub proof fn same_rows_same_filter<K: Ordered + Exact, V: Exact>(
  first: [(K, V)],
  second: [(K, V)],
  is_wanted: fn((K, V)) -> Bool,
) {
  require ascends(first), ascends(second)
  require every row in first { not is_wanted(row) or second.has(row) }
  require every row in second { not is_wanted(row) or first.has(row) }
  claim identical(first.filter(is_wanted), second.filter(is_wanted))

  filter_is(first, is_wanted)
  is_filtered(first.filter(is_wanted), second, is_wanted)
}

// ## Counting marks

pub proof fn one_mark_per_card(handed_in: [(Text, Card)], habit_id: Str, mark: Mark) {
  claim handed_in.filter_map(((_, card)) => card.line_for(habit_id)?.mark).count(it => it == mark)
    == brief.marks_among(handed_in, habit_id, mark)
}

pub proof fn marks_are_the_saved_ones(
  handed_in: [(Text, Card)],
  cards: Cards,
  talk_id: Str,
  habit_id: Str,
) {
  require brief.are_cards_of(handed_in, cards, talk_id)
  claim every mark: Mark {
    brief.marks_among(handed_in, habit_id, mark) == brief.marks(cards, talk_id, habit_id, mark)
  }
}

pub proof fn each_tally_is_another_talk(
  talks: Talks,
  cards: Cards,
  speaker_id: Str,
  habit_id: Str,
) {
  claim brief.history(talks, cards, speaker_id, habit_id).count(tally => tally.absent > 0)
    <= brief.talks_marked_absent(talks, cards, speaker_id, habit_id)

  prove brief.history(talks, cards, speaker_id, habit_id).count(tally => tally.absent > 0)
    == brief.talk_ids(talks, speaker_id, habit_id)
      .count(id => brief.marks(cards, id, habit_id, :absent) > 0)
  prove brief.talk_ids(talks, speaker_id, habit_id)
      .count(id => brief.marks(cards, id, habit_id, :absent) > 0)
    == talks.entries().count(
      ((id, talk)) => brief.counts_toward(talk, speaker_id, habit_id)
        and brief.marks(cards, id, habit_id, :absent) > 0
    )
}
