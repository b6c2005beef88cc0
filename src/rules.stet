// The tests behind each of the rules in state.stet, which says what they mean. Each compares the
// State before a change with the State after it, and looks only at the rows that changed.
import ../share/limits { max_habits }
import ./state { State }

// ## Habits

pub fn only_own_habits(before: State, after: State, user_id: Str) -> Bool {
  after.habits.all_old_rows(before.habits, habit => habit.owner_id == user_id)
    and after.habits.all_new_values(before.habits, habit => habit.owner_id, id => id == user_id)
}

pub fn three_habits_at_most(before: State, after: State) -> Bool {
  after.habits.all_new_values(
    before.habits,
    habit => (habit.owner_id, habit.status is :practicing),
    ((owner_id, is_practicing)) => {
      not is_practicing or after.habits.count_by(it => it.practiced_by, owner_id) <= max_habits
    },
  )
}
