// The brief's numbers, which both the server and the page use.

// How many habits a member may practice at once.
pub const max_habits = 3
