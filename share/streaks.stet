// How marks add up to a clean talk, and clean talks to a cure. A habit's history is a list of
// tallies, one for each closed talk that had it on its card, oldest first.
import fields
import ./limits { talks_to_cure }

pub type Mark = present | absent | not_noticed

// The marks that one habit got in one talk.
pub data Tally { present: Size = 0, absent: Size = 0, not_noticed: Size = 0 }

pub Tally is fields.Fields

pub type Verdict = clean | slipped | unmarked

pub fn tally(marks: [Mark]) -> Tally {
  Tally {
    present: marks.count(mark => mark is :present),
    absent: marks.count(mark => mark is :absent),
    not_noticed: marks.count(mark => mark is :not_noticed),
  }
}

pub fn Tally.verdict(self) -> Verdict {
  claim (result is :clean) == (@absent > @present)
  claim (result is :unmarked) == (@absent + @present == 0)

  if @absent > @present { :clean } else if @present == 0 { :unmarked } else { :slipped }
}

// How many clean talks there have been since the last slip.
pub fn streak(history: [Tally]) -> Int {
  claim result == streak_by_the_brief(history)

  var length = 0
  for done, talk in history {
    invariant length == streak_by_the_brief(history[..done])

    match talk.verdict() {
      :clean => length += 1
      :slipped => length = 0
      :unmarked => {}
    }
  }

  length
}

// The brief's rule, in terms of the marks themselves.
pub spec fn streak_by_the_brief(history: [Tally]) -> Int {
  claim 0 <= result <= history.count(talk => talk.absent > talk.present)

  latest = history.last() else return 0
  so_far = streak_by_the_brief(history[..history.size - 1])
  if latest.absent == 0 and latest.present == 0 { return so_far }
  if latest.absent > latest.present { so_far + 1 } else { 0 }
}

pub fn earns_cure(history: [Tally]) -> Bool {
  claim result == (streak_by_the_brief(history) >= 3)

  // Nobody is told that a habit has gone unless listeners have said so in three different talks,
  // or just after a talk in which half of those who watched for it saw it.
  claim if result { history.count(talk => talk.absent > 0) >= 3 }
  claim if history.last() is some(latest) and latest.present >= max(1, latest.absent) { not result }

  streak(history) >= talks_to_cure
}
