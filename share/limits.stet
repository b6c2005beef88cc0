// The brief's numbers, which both the server and the page use.

// How many habits a member may practice at once.
pub const max_habits = 3

// How many clean talks running cure a habit.
pub const talks_to_cure = 3
