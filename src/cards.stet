// A listener's own card for a talk.
import calls { Edit, Seen }
import server/backend { User }
import server/private_rows { Private }
import ../share/streaks { Mark }
import ./access
import ./brief
import ./roles { Role }
import ./rows { Advice, Card, Line, Pass, Talk, Tip }
import ./state { State }

// A card as it's filled in, when a habit may still lack its mark.
pub data Answers { lines: List<Answer>, advice: Advice = "" }
pub data Answer { key habit_id: Text, mark: Mark? = none, tip: Tip = "" }

pub data Question { name: Text, hint: Text }

// `questions` are in the same order as the answers' lines.
pub data OwnCard { questions: List<Question>, answers: Answers, is_handed_in: Bool }

export query mine(user: User, db: State, talk_id: Text) -> OwnCard {
  // Each habit is named. What to watch for is sent while the talk is open, and then only to its
  // speaker.
  claim if succeeds and db.talks.row(talk_id) is some(saved) {
    result.questions.size == saved.habit_ids.size and every i, question in result.questions {
      db.habits.row(saved.habit_ids[i]) is some(asked)
        and question.name == asked.name
        and question.hint
          == if saved.is_open or saved.speaker_id == user.id { asked.hint } else { "" }
    }
  }

  me = access.member(user)
  (talk, card) = (access.talk(db, me, talk_id), access.own_card(db, me, talk_id))
  questions = talk.habit_ids.map(id => {
    habit = db.carded_habit(id)
    Question {
      name: habit.name,
      hint: if access.may_see_hints(me, talk) { habit.hint } else { "" },
    }
  })

  OwnCard { questions, answers: answers_on(talk, card), is_handed_in: card is not none }
}

// Handing a card in again replaces it, so that nobody is counted twice.
export mutation hand_in(
  user: User,
  edit db: State,
  talk_id: Text,
  change: Edit<Answers>,
) -> Answers {
  claim if succeeds {
    db.cards.row((talk_id, user.id)) is some(stored)
      and brief.opened(stored) is some(card)
      and says_the_same(card, result)
  }

  // Those are the answers that the listener sent.
  claim if succeeds {
    every was: Answers {
      if change.over(was) returns sent { result == sent }
    }
  }

  me = access.member(user)
  talk = access.talk_to_mark(db, me, talk_id)
  answers = change.over(answers_on(talk, access.own_card(db, me, talk_id)))
  db.cards.put((talk_id, me.id), Private(me.id, completed(talk, answers)))
  db.passes.remove((talk_id, me.id))
  answers
}

export mutation take_back(user: User, edit db: State, talk_id: Text, seen: Seen<Answers>) {
  claim if succeeds { db.cards.row((talk_id, user.id))?.owner != user.id }

  me = access.member(user)
  talk = access.talk_to_mark(db, me, talk_id)
  card = access.own_card(db, me, talk_id) else return
  seen.check_unchanged(answers_on(talk, card))
  db.cards.remove((talk_id, me.id))
}

// Tells the chairs not to wait for a card.
export mutation pass(user: User, edit db: State, talk_id: Text) {
  claim succeeds
    == (user.role >= Role.member.rank()
      and (old db).talks.row(talk_id) is some(saved)
      and saved.is_open
      and saved.speaker_id != user.id
      and brief.is_listener((old db).talks, talk_id, user.id)
      and (old db).cards.row((talk_id, user.id)) is none)
  claim if succeeds { db.passes.row((talk_id, user.id)) is not none }

  // It isn't a card, so it can't sway a streak or stop a cancel.
  claim identical(db, State { ..old db, passes: db.passes })

  me = access.member(user)
  if not access.talk_to_mark(db, me, talk_id).belongs_to_meeting() {
    fail calls.invalid("That talk belongs to no meeting, so it isn't waiting for your card.")
  }

  if db.cards.has((talk_id, me.id)) { fail calls.invalid("Your card is already in.") }
  db.passes.put((talk_id, me.id), Pass {})
}

// These are blank if there's no card yet.
fn answers_on(talk: Talk, saved: Card?) -> Answers {
  card = saved else return Answers { lines: talk.habit_ids.map(habit_id => Answer { habit_id }) }
  lines = card.lines.map(line => Answer { habit_id: line.habit_id, mark: line.mark, tip: line.tip })
  Answers { lines, advice: card.advice }
}

spec fn says_the_same(card: Card, answers: Answers) -> Bool {
  card.advice == answers.advice and have_same_marks(card.lines, answers.lines)
}

spec fn have_same_marks(lines: [Line], answers: [Answer]) -> Bool {
  lines.size == answers.size and every i, line in lines {
    answers[i] == Answer { habit_id: line.habit_id, mark: line.mark, tip: line.tip }
  }
}

fn completed(talk: Talk, answers: Answers) -> Card {
  claim succeeds
    == (answers.lines.map(answer => answer.habit_id) == talk.habit_ids
      and answers.lines.all(answer => answer.mark is not none)
      and not (answers.lines.is_empty() and answers.advice.is_blank()))
  claim if succeeds { says_the_same(result, answers) }

  var lines = List<Line>()
  for i, answer in answers.lines {
    invariant have_same_marks(lines, answers.lines[..i])

    mark = answer.mark
      else fail calls.invalid("Choose one of these three.", field: "change.lines[{i}].mark")
    lines.push(Line { habit_id: answer.habit_id, mark, tip: answer.tip })
  }

  if lines.map(line => line.habit_id) != talk.habit_ids {
    fail calls.invalid("That card doesn't list this talk's habits.")
  }

  if lines.is_empty() and answers.advice.is_blank() {
    fail calls.invalid("This talk has no habits to mark, so write some advice.")
  }

  Card { lines, advice: answers.advice }
}
