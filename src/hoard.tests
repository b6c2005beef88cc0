// For tests that nobody has to wait while a member's set-aside habits are read.
import tasks
import ./rows { Habit }
import ./state { State }

// Nothing limits how many habits a member sets aside. Ann's take up over 3 MB.
pub fn state_with_a_hoarder() -> State {
  var db = State {}
  for i in 0..20_000 {
    db.habits.put("{i}", Habit {
      owner_id: "ann",
      name: "Um",
      hint: "x".repeat(160),
      status: :set_aside,
    })
  }

  db
}

// Memory stands in for time, which depends on the machine.
pub const too_little_for_a_hoard = tasks.Limits { memory: 1 << 20 }
