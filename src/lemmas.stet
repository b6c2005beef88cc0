// Facts that the proofs use. None of this is compiled.
import ../share/streaks { Mark }
import ./brief
import ./rows { Card }
import ./soundness
import ./state { Cards, State, Talks }

// ## Walks

pub spec fn ascends<K: Ordered + Exact, V: Exact>(rows: [(K, V)]) -> Bool {
  rows.strictly_sorted((a, b) => a.0 < b.0)
}

// A walk that gives just the wanted rows, in order, is the same as a filter of the whole table.
pub proof fn is_filtered<K: Ordered + Exact, V: Exact>(
  walked: [(K, V)],
  whole: [(K, V)],
  is_wanted: fn((K, V)) -> Bool,
) {
  require ascends(walked), ascends(whole)
  require every row in walked { whole.has(row) and is_wanted(row) }
  require every row in whole { not is_wanted(row) or walked.has(row) }
  claim identical(walked, whole.filter(is_wanted))

  filter_is(whole, is_wanted)
  same_members_sorted(walked, whole.filter(is_wanted), (a, b) => a.0 < b.0)
}

// The same for a walk's keys.
pub proof fn are_filtered_keys<K: Ordered + Exact, V: Exact>(
  keys: [K],
  whole: [(K, V)],
  is_wanted: fn(K) -> Bool,
) {
  require keys.strictly_sorted((a, b) => a < b), ascends(whole)
  require every key in keys {
    is_wanted(key) and any row in whole { identical(row.0, key) }
  }

  require every row in whole { not is_wanted(row.0) or keys.has(row.0) }
  claim identical(keys, whole.filter(row => is_wanted(row.0)).map(row => row.0))

  wanted = whole.filter(row => is_wanted(row.0))
  filter_is(whole, row => is_wanted(row.0))
  prove ascends(wanted)
  same_members_sorted(keys, wanted.map(row => row.0), (a, b) => a < b)
}

// A list that has the key of each wanted row once, in any order, is as long as their count.
pub proof fn counts_wanted_rows<K: Ordered + Exact, V: Exact>(
  keys: [K],
  whole: [(K, V)],
  is_wanted: fn((K, V)) -> Bool,
) {
  require keys.all_distinct(key => key), ascends(whole)
  require every key in keys {
    any row in whole { identical(row.0, key) and is_wanted(row) }
  }

  require every row in whole { not is_wanted(row) or keys.has(row.0) }
  claim keys.size == whole.count(is_wanted)

  wanted = whole.filter(is_wanted)
  filter_is(whole, is_wanted)
  prove ascends(wanted)
  pigeonhole(wanted, row => row.0, keys)
  pigeonhole(keys, key => key, wanted.map(row => row.0))
}

pub proof fn same_rows_same_filter<K: Ordered + Exact, V: Exact>(
  first: [(K, V)],
  second: [(K, V)],
  is_wanted: fn((K, V)) -> Bool,
) {
  require ascends(first), ascends(second)
  require every row in first { not is_wanted(row) or second.has(row) }
  require every row in second { not is_wanted(row) or first.has(row) }
  claim identical(first.filter(is_wanted), second.filter(is_wanted))

  filter_is(first, is_wanted)
  is_filtered(first.filter(is_wanted), second, is_wanted)
}

// ## Counting marks

pub proof fn one_mark_per_card(handed_in: [(Text, Card)], habit_id: Str, mark: Mark) {
  claim handed_in.filter_map(((_, card)) => card.line_for(habit_id)?.mark).count(it => it == mark)
    == brief.marks_among(handed_in, habit_id, mark)
}

pub proof fn marks_are_the_saved_ones(
  handed_in: [(Text, Card)],
  cards: Cards,
  talk_id: Str,
  habit_id: Str,
) {
  require brief.are_cards_of(handed_in, cards, talk_id)
  claim every mark: Mark {
    brief.marks_among(handed_in, habit_id, mark) == brief.marks(cards, talk_id, habit_id, mark)
  }
}

pub proof fn each_tally_is_another_talk(
  talks: Talks,
  cards: Cards,
  speaker_id: Str,
  habit_id: Str,
) {
  claim brief.history(talks, cards, speaker_id, habit_id).count(tally => tally.absent > 0)
    <= brief.talks_marked_absent(talks, cards, speaker_id, habit_id)

  prove brief.history(talks, cards, speaker_id, habit_id).count(tally => tally.absent > 0)
    == brief.talk_ids(talks, speaker_id, habit_id)
      .count(id => brief.marks(cards, id, habit_id, :absent) > 0)
  prove brief.talk_ids(talks, speaker_id, habit_id)
      .count(id => brief.marks(cards, id, habit_id, :absent) > 0)
    == talks.entries().count(
      ((id, talk)) => brief.counts_toward(talk, speaker_id, habit_id)
        and brief.marks(cards, id, habit_id, :absent) > 0
    )
}

// ## Counting cards

// `keys` are those of all of one listener's cards.
pub proof fn each_card_is_another_talk(keys: [(Text, Text)], db: State, listener_id: Text) {
  require soundness.has_cards_only_for_others(db), keys.all_distinct(key => key)
  require every key: (Text, Text) {
    keys.has(key) == (db.cards.row(key) is not none and key.1 == listener_id)
  }

  claim keys.size
    == db.talks.entries().count(((id, _)) => db.cards.row((id, listener_id)) is not none)

  counts_wanted_rows(
    keys.map(key => key.0),
    db.talks.entries(),
    ((id, _)) => db.cards.row((id, listener_id)) is not none,
  )
}

pub proof fn open_and_closed_add_up(open_ids: [Text], db: State, listener_id: Text) {
  require open_ids.all_distinct(id => id)
  require every id: Text { open_ids.has(id) == (db.talks.row(id)?.is_open == true) }
  claim open_ids.count(id => db.cards.row((id, listener_id)) is not none)
      + brief.cards_given(db, listener_id)
    == db.talks.entries().count(((id, _)) => db.cards.row((id, listener_id)) is not none)

  marked = open_ids.filter(id => db.cards.row((id, listener_id)) is not none)
  filter_is(open_ids, id => db.cards.row((id, listener_id)) is not none)
  prove every id in marked {
    db.talks.row(id) is some(talk) and talk.is_open and db.talks.entries().has((id, talk))
  }

  counts_wanted_rows(
    marked,
    db.talks.entries(),
    ((id, talk)) => talk.is_open and db.cards.row((id, listener_id)) is not none,
  )
}

pub proof fn own_talks_add_nothing(db: State, member_id: Text) {
  require soundness.has_cards_only_for_others(db)
  claim 0 <= brief.cards_given(db, member_id) <= brief.talks_closed_for_others(db.talks, member_id)
}
