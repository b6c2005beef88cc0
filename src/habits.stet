// Choosing which habits to work on.
import calls
import server/backend { Tx, User }
import ../share/limits { max_habits }
import ./access { Member }
import ./rows { Habit, HabitName, HabitStatus, Hint }
import ./state { State }

pub data OwnHabit { key id: Text, name: Text, hint: Hint, status: HabitStatus }

export query mine(user: User, db: State) -> List<OwnHabit> {
  access.own_habits(db, access.member(user)).map(((id, habit)) => {
    OwnHabit { id, name: habit.name, hint: habit.hint, status: habit.status }
  })
}

// Returns the new habit's id.
export mutation choose(
  user: User,
  edit db: State,
  edit tx: Tx,
  name: HabitName,
  hint: Hint,
) -> Text {
  me = access.member(user)
  check_room_for(db, me, name)
  id = tx.new_id()
  db.habits.insert(id, Habit { owner_id: me.id, name, hint })
  id
}

fn check_room_for(db: State, me: Member, name: Str) {
  if db.habits.count_by(it => it.practiced_by, me.id) >= max_habits {
    fail calls.invalid("You're already practicing three habits. Set one aside first.")
  }

  if access.own_habits(db, me)
      .any(((_, habit)) => habit.status is :practicing and habit.is_called(name)) {
    fail calls.invalid("You're already practicing that.")
  }
}
