// Choosing which habits to work on.
import calls
import server/backend { Tx, User }
import ../share/limits { max_habits }
import ./access { Member }
import ./progress { Round }
import ./rows { Habit, HabitName, HabitStatus, Hint }
import ./state { State }

pub data OwnHabit {
  key id: Text,
  name: HabitName,
  hint: Hint,
  status: HabitStatus,
  talk_count: Int,
  latest: Round?,
}

export query mine(user: User, db: State) -> List<OwnHabit> {
  me = access.member(user)
  access.own_habits(db, me).map(((id, habit)) => describe(id, habit, progress.rounds(db, me, id)))
}

pub data HabitStory { habit: OwnHabit, rounds: List<Round> }

export query one(user: User, db: State, id: Text) -> HabitStory {
  me = access.member(user)
  (habit, rounds) = (access.own_habit(db, me, id), progress.rounds(db, me, id))
  HabitStory { habit: describe(id, habit, rounds), rounds }
}

fn describe(id: Str, habit: Habit, rounds: [Round]) -> OwnHabit {
  Habit { name, hint, status, .. } = habit
  OwnHabit { id, name, hint, status, talk_count: rounds.size, latest: rounds.last() }
}

// Returns the new habit's id.
export mutation choose(
  user: User,
  edit db: State,
  edit tx: Tx,
  name: HabitName,
  hint: Hint,
) -> Text {
  me = access.member(user)
  check_room_for(db, me, name)
  id = tx.new_id()
  db.habits.insert(id, Habit { owner_id: me.id, name, hint })
  id
}

fn check_room_for(db: State, me: Member, name: Str) {
  if db.habits.count_by(it => it.practiced_by, me.id) >= max_habits {
    fail calls.invalid("You're already practicing three habits. Set one aside first.")
  }

  if access.own_habits(db, me)
      .any(((_, habit)) => habit.status is :practicing and habit.is_called(name)) {
    fail calls.invalid("You're already practicing that.")
  }
}
