// Choosing which habits to work on.
import calls { Edit }
import server/backend { Tx, User }
import ../share/limits { max_habits }
import ./access { Member }
import ./brief
import ./names { name_key }
import ./progress { Round }
import ./roles { Role }
import ./rows { Habit, HabitName, HabitStatus, Hint }
import ./soundness
import ./state { has_been_on_card, State }

pub data OwnHabit {
  key id: Text,
  name: HabitName,
  hint: Hint,
  status: HabitStatus,
  talk_count: Int,
  latest: Round?,
  may_remove: Bool,
}

export query mine(user: User, db: State) -> List<OwnHabit> {
  claim succeeds == (user.role >= Role.member.rank())
  claim if succeeds {
    every id: Text {
      if db.habits.row(id)?.owner_id == user.id {
        any shown in result { shown.id == id }
      }
    }
  }

  claim if succeeds {
    every shown in result { is_true_to_the_rows(shown, db, user.id) }
  }

  me = access.member(user)
  access.own_habits(db, me)
    .map(((id, habit)) => describe(db, id, habit, progress.rounds(db, me, id)))
}

pub data HabitStory { habit: OwnHabit, rounds: List<Round> }

export query one(user: User, db: State, id: Text) -> HabitStory {
  claim succeeds == (user.role >= Role.member.rank() and db.habits.row(id)?.owner_id == user.id)
  claim if succeeds {
    result.habit.id == id
      and is_true_to_the_rows(result.habit, db, user.id)
      and progress.are_rounds_of(result.rounds, db, user.id, id)
  }

  me = access.member(user)
  (habit, rounds) = (access.own_habit(db, me, id), progress.rounds(db, me, id))
  HabitStory { habit: describe(db, id, habit, rounds), rounds }
}

// Whether this is the member's own habit, with its saved status and the streak that its cards give.
// The page says "Cured" by either of those, so they mustn't disagree.
spec fn is_true_to_the_rows(shown: OwnHabit, db: State, member_id: Str) -> Bool {
  db.habits.row(shown.id) is some(saved)
    and saved.owner_id == member_id
    and shown.status == saved.status
    and (shown.latest?.streak else 0) == brief.streak(db.talks, db.cards, member_id, shown.id)
    and if soundness.is_sound(db) {
      (shown.status is :cured(_)) == ((shown.latest?.streak else 0) >= 3)
    }
}

fn describe(db: State, id: Str, habit: Habit, rounds: [Round]) -> OwnHabit {
  Habit { name, hint, status, .. } = habit
  may_remove = not habit.is_cured() and not has_been_on_card(db.talks, habit.owner_id, id)
  OwnHabit { id, name, hint, status, talk_count: rounds.size, latest: rounds.last(), may_remove }
}

// Returns the new habit's id.
export mutation choose(
  user: User,
  edit db: State,
  edit tx: Tx,
  name: HabitName,
  hint: Hint,
) -> Text {
  claim if succeeds {
    db.habits.row(result) == Habit { owner_id: user.id, name, hint, status: :practicing }
  }

  me = access.member(user)
  check_room_for(db, me, name)
  id = tx.new_id()
  db.habits.insert(id, Habit { owner_id: me.id, name, hint })
  id
}

export mutation set_hint(user: User, edit db: State, id: Text, change: Edit<Hint>) -> Hint {
  habit = uncured_habit(db, access.member(user), id)
  hint = change.over(habit.hint)
  db.habits.put(id, Habit { ..habit, hint })
  hint
}

// If it's on an open talk's card, that talk still counts, so this is no way to dodge a slip.
export mutation set_aside(user: User, edit db: State, id: Text) {
  habit = uncured_habit(db, access.member(user), id)
  db.habits.put(id, Habit { ..habit, status: :set_aside })
}

export mutation resume(user: User, edit db: State, id: Text) {
  me = access.member(user)
  habit = uncured_habit(db, me, id)
  if habit.status is :practicing { return }
  check_room_for(db, me, habit.name)
  db.habits.put(id, Habit { ..habit, status: :practicing })
}

// For a habit that was chosen by mistake.
export mutation remove(user: User, edit db: State, id: Text) {
  habit = uncured_habit(db, access.member(user), id)
  if has_been_on_card(db.talks, habit.owner_id, id) {
    fail calls.invalid("That habit has been on a card, so set it aside instead.")
  }

  db.habits.remove(id)
}

fn uncured_habit(db: State, me: Member, id: Str) -> Habit {
  habit = access.own_habit(db, me, id)
  if habit.is_cured() {
    fail calls.invalid("That habit has been cured, so it stays as it is.")
  }

  habit
}

fn check_room_for(db: State, me: Member, name: Str) {
  if db.habits.count_by(it => it.practiced_by, me.id) >= max_habits {
    fail calls.invalid("You're already practicing three habits. Set one aside first.")
  }

  practiced = db.habits.all_with_key(it => it.practiced_by, me.id).values()
  if practiced.any(habit => name_key(habit.name) == name_key(name)) {
    fail calls.invalid("You're already practicing that.")
  }
}
