// Who may see and do what. Queries and mutations get their rows from these functions, and don't
// test the user themselves.
import calls
import server/backend { User }
import ./roles { Role }
import ./rows { Habit }
import ./state { State }

// Someone who belongs to the club. Only this module can make one, so no export can skip the check.
pub check Member { pub readonly id: Text }

pub fn member(user: User) -> Member {
  if user.role < Role.member.rank() {
    fail calls.forbidden("A chair has to let you in first.").with_code("newcomer")
  }

  Member { id: user.id }
}

// ## Habits

// All that the member has ever chosen, oldest first, each with its id.
pub fn own_habits(db: State, me: Member) -> List<(Text, Habit)> {
  db.habits.all_with_key(it => it.owner, me.id).to_list()
}
