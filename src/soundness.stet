// The rules in state.stet are each about one change. This proves what they add up to, after any
// number of changes to a club that began empty:
// - A habit is saved as cured just when its streak has reached three.
// - A meeting's talk only has cards from its listeners, and its speaker isn't one of them.
// - Every card is for someone else's talk, which the numbers of cards given rely on.
//
// `new_club_is_sound` starts the induction, and the end of `State.rules` has its step.
import ./brief
import ./lemmas
import ./rows { Talk }
import ./state { State }

// ## Cures

pub spec fn is_sound(db: State) -> Bool {
  cures_match_streaks(db) and has_one_open_talk_each(db) and talks_list_own_habits(db)
}

spec fn cures_match_streaks(db: State) -> Bool {
  every id: Text { cure_matches_streak(db, id) }
}

spec fn cure_matches_streak(db: State, id: Str) -> Bool {
  (db.habits.row(id)?.status is some(:cured(_))) == has_streak_of_three(db, id)
}

spec fn has_streak_of_three(db: State, id: Str) -> Bool {
  db.habits.row(id) is some(habit) and brief.streak(db.talks, db.cards, habit.owner_id, id) >= 3
}

spec fn has_one_open_talk_each(db: State) -> Bool {
  every id: Text {
    every other_id: Text {
      if db.talks.row(id) is some(talk) and db.talks.row(other_id) is some(other) {
        if talk.is_open and other.is_open and talk.speaker_id == other.speaker_id { id == other_id }
      }
    }
  }
}

// An open talk never lists a habit that's cured, so no later slip can contradict a cure.
pub spec fn talks_list_own_habits(db: State) -> Bool {
  every id: Text {
    if db.talks.row(id) is some(talk) { lists_own_habits(talk, db) }
  }
}

spec fn lists_own_habits(talk: Talk, db: State) -> Bool {
  every id in talk.habit_ids {
    db.habits.row(id) is some(habit)
      and habit.owner_id == talk.speaker_id
      and not (talk.is_open and habit.status is :cured(_))
  }
}

// ## What's proved of each change

spec fn is_fair_change(before: State, after: State) -> Bool {
  leaves_closed_talks_alone(before, after) and every id: Text {
    is_fair_to_habit(before, after, id) and is_fair_to_talk(before, after, id)
  }
}

pub spec fn leaves_closed_talks_alone(before: State, after: State) -> Bool {
  (every id: Text {
    if is_closed(before, id) { identical(after.talks.row(id), before.talks.row(id)) }
  })
    and every key: (Text, Text) {
      if is_closed(before, key.0) { identical(after.cards.row(key), before.cards.row(key)) }
    }
}

spec fn is_closed(db: State, talk_id: Str) -> Bool { db.talks.row(talk_id)?.is_open == false }

// A habit keeps its owner and its cure, and only gets a cure that it has earned.
pub spec fn is_fair_to_habit(before: State, after: State, id: Str) -> Bool {
  habit = after.habits.row(id) else return true
  was = before.habits.row(id) else return not habit.is_cured()
  habit.owner_id == was.owner_id
    and if was.is_cured() {
      habit.is_cured()
    } else {
      not habit.is_cured() or has_streak_of_three(after, id)
    }
}

// A talk is open before it's closed, and the close cures each of its habits that has earned it.
pub spec fn is_fair_to_talk(before: State, after: State, id: Str) -> Bool {
  talk = after.talks.row(id) else return true
  if talk.is_open or is_closed(before, id) { return true }
  before.talks.row(id) == Talk { ..talk, is_open: true } and every habit_id in talk.habit_ids {
    if has_streak_of_three(after, habit_id) {
      after.habits.row(habit_id)?.status is some(:cured(_))
    }
  }
}

spec fn closes_talk_with(before: State, after: State, habit_id: Str) -> Bool {
  any id: Text {
    after.talks.row(id) is some(talk)
      and not talk.is_open
      and talk.habit_ids.has(habit_id)
      and not is_closed(before, id)
  }
}

// ## Listeners

// The rules on listeners and cards add up to this.
pub spec fn has_cards_only_from_listeners(db: State) -> Bool {
  (every id: Text {
    if db.talks.row(id) is some(talk) { not brief.is_listener(db.talks, id, talk.speaker_id) }
  })
    and every key: (Text, Text) {
      if db.cards.row(key) is not none {
        db.talks.row(key.0) is some(talk)
          and (talk.listener_ids is none or brief.is_listener(db.talks, key.0, key.1))
      }
    }
}

// ## Cards given

// The rules on talks and cards add up to this, in a meeting or not.
pub spec fn has_cards_only_for_others(db: State) -> Bool {
  every key: (Text, Text) {
    if db.cards.row(key) is not none {
      db.talks.row(key.0) is some(talk) and talk.speaker_id != key.1
    }
  }
}

// The limit is that of a list, which is far more rows than fit in memory.
pub spec fn has_countable_cards(db: State) -> Bool {
  has_cards_only_for_others(db) and db.cards.size() <= Size.max_items()
}

// ## The induction

pub proof fn new_club_is_sound() {
  claim is_sound(State {}) and has_cards_only_from_listeners(State {})
  claim has_cards_only_for_others(State {})
}

pub proof fn fair_change_keeps_cures(before: State, after: State) {
  claim if is_sound(before) and is_fair_change(before, after) { cures_match_streaks(after) }

  if is_sound(before) and is_fair_change(before, after) {
    prove every id: Text { cure_matches_streak(after, id) } by { keeps_one_cure(before, after, id) }
  }
}

proof fn keeps_one_cure(before: State, after: State, id: Text) {
  require is_sound(before), is_fair_change(before, after)
  claim cure_matches_streak(after, id)

  prove is_fair_to_habit(before, after, id) and cure_matches_streak(before, id)

  if after.habits.row(id) is some(habit) and not closes_talk_with(before, after, id) {
    history_stays(before, after, habit.owner_id, id)
    if before.habits.row(id) is none {
      filter_none(
        before.talks.entries(),
        ((_, talk)) => brief.counts_toward(talk, habit.owner_id, id),
      )
      prove brief.streak(before.talks, before.cards, habit.owner_id, id) == 0
    }
  }
}

proof fn history_stays(before: State, after: State, speaker_id: Str, habit_id: Str) {
  require leaves_closed_talks_alone(before, after), not closes_talk_with(before, after, habit_id)
  claim brief.history(after.talks, after.cards, speaker_id, habit_id)
    == brief.history(before.talks, before.cards, speaker_id, habit_id)

  talks_stay(before, after, speaker_id, habit_id)
  prove every id in brief.talk_ids(before.talks, speaker_id, habit_id) {
    brief.tally(after.cards, id, habit_id) == brief.tally(before.cards, id, habit_id)
  } by {
    cards_stay(before, after, id)
  }
}

proof fn talks_stay(before: State, after: State, speaker_id: Str, habit_id: Str) {
  require leaves_closed_talks_alone(before, after), not closes_talk_with(before, after, habit_id)
  claim brief.talk_ids(after.talks, speaker_id, habit_id)
    == brief.talk_ids(before.talks, speaker_id, habit_id)

  lemmas.same_rows_same_filter(
    before.talks.entries(),
    after.talks.entries(),
    ((_, talk)) => brief.counts_toward(talk, speaker_id, habit_id),
  )
}

proof fn cards_stay(before: State, after: State, talk_id: Str) {
  require leaves_closed_talks_alone(before, after), is_closed(before, talk_id)
  claim identical(brief.cards_of(after.cards, talk_id), brief.cards_of(before.cards, talk_id))

  lemmas.same_rows_same_filter(
    before.cards.entries(),
    after.cards.entries(),
    ((key, _)) => key.0 == talk_id,
  )
}
