// The rows that the server saves. A form shows the message that follows each `where`.
import ../share/streaks { Mark }

// ## People

// names.stet asks more of a new name. That isn't here, since old names have to be read.
pub type UserName = Text
  where not it.is_blank() and it.char_count() <= 100, "Enter a name of up to 100 characters."

// An invitation, which belongs to whoever sent it last.
pub data Sent { sender_id: Text }

// Someone whom an admin has made a newcomer again.
pub data FormerMember {}

// ## Habits

pub type HabitName = Text
  where not it.is_blank() and it.char_count() <= 50, "Name the habit in up to 50 characters."

// What listeners should watch for.
pub type Hint = Text where it.char_count() <= 160, "Keep this to 160 characters."

pub type HabitStatus = practicing | set_aside | cured(at: Moment)

pub data Habit { owner_id: Text, name: HabitName, hint: Hint, status: HabitStatus = :practicing }

pub fn Habit.is_cured(self) -> Bool { @status is :cured(_) }

// ## Meetings

pub data Meeting { began_at: Moment }

// Someone's word that they're in the room, or a chair's.
pub data CheckIn {}

// ## Talks

pub type Title = Text
  where not it.is_blank() and it.char_count() <= 100,
    "Give the talk a title of up to 100 characters."

pub data Talk {
  speaker_id: Text,
  title: Title,
  habit_ids: List<Text>,  // what the speaker was practicing when it was opened
  opened_at: Moment,
  is_open: Bool = true,

  // Only a meeting's talk has these. While it's open, that's the meeting that's on.
  listener_ids: List<Text>? = none,
}

// Whether it was opened during a meeting, even one that had nobody else in the room.
pub fn Talk.belongs_to_meeting(self) -> Bool { @listener_ids is not none }

// A talk that a member would like to give.
pub data Slot { title: Title, joined_at: Moment }

// ## Cards

pub type Tip = Text where it.char_count() <= 300, "Keep a tip to 300 characters."
pub type Advice = Text where it.char_count() <= 1_000, "Keep your advice to 1,000 characters."

pub data Line { habit_id: Text, mark: Mark, tip: Tip }

// One listener's card for one talk. `advice` is about the talk as a whole.
pub data Card { lines: List<Line>, advice: Advice }

// A listener's word that no card is coming.
pub data Pass {}

pub fn Card.line_for(self, habit_id: Str) -> Line? {
  @lines.first_where(line => line.habit_id == habit_id)
}
