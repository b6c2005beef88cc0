// What a speaker learns from their closed talks.
import server/backend { User }
import ./access { Member }
import ./brief
import ./progress { Remark, Round }
import ./roles { Role }
import ./state { State }
import ./talks { TalkSummary }

pub data Outcome { key habit_id: Text, name: Text, round: Round }
pub data Report { talk: TalkSummary, outcomes: List<Outcome>, advice: List<Remark> }

// `next` is what to pass as `before` for the following page, if there is one.
pub data ReportPage { reports: List<Report>, next: Text? }

const page_size = 10

// This is none unless the talk is the user's own, and is closed.
export query for_talk(user: User, db: State, talk_id: Text) -> Report? {
  claim succeeds == (user.role >= Role.member.rank() and db.talks.row(talk_id) is not none)
  claim if succeeds {
    (result is not none) == is_own_closed_talk(db, user.id, talk_id)
  }

  claim if succeeds and result is some(shown) {
    shown.talk.id == talk_id and is_true_to_the_cards(shown, db, user.id)
  }

  report(db, access.member(user), talk_id)
}

// Newest first.
export query mine(user: User, db: State, before: Text?) -> ReportPage {
  me = access.member(user)
  own_talks = db.talks.all_with_key(it => it.speaker, me.id).reversed()
  page = own_talks.page(before else "", page_size, (id, _) => report(db, me, id))
  ReportPage { reports: page.items, next: page.next }
}

spec fn is_own_closed_talk(db: State, member_id: Str, talk_id: Str) -> Bool {
  db.talks.row(talk_id) is some(talk) and talk.speaker_id == member_id and not talk.is_open
}

// Whether a report has each of its talk's habits, with the right marks and streak, and all of the
// advice.
spec fn is_true_to_the_cards(shown: Report, db: State, member_id: Str) -> Bool {
  is_own_closed_talk(db, member_id, shown.talk.id)
    and db.talks.row(shown.talk.id) is some(talk)
    and talk.habit_ids == shown.outcomes.map(outcome => outcome.habit_id)
    and shown.advice.map(remark => remark.text) == brief.advice(db.cards, shown.talk.id)
    and every outcome in shown.outcomes {
      outcome.round.talk_id == shown.talk.id
        and progress.is_round_of(outcome.round, db, member_id, outcome.habit_id)
    }
}

fn report(db: State, me: Member, talk_id: Str) -> Report? {
  claim if succeeds {
    (result is not none) == is_own_closed_talk(db, me.id, talk_id)
  }

  claim if succeeds and result is some(shown) {
    shown.talk.id == talk_id and is_true_to_the_cards(shown, db, me.id)
  }

  talk = talks.summary(db, me, talk_id)
  if talk.is_open or not talk.is_mine { return none }

  outcomes = access.talk(db, me, talk_id).habit_ids.map(habit_id => {
    round = progress.round_in(db, me, habit_id, talk_id)
    Outcome { habit_id, name: db.carded_habit(habit_id).name, round }
  })

  prove talk.id == talk_id and every outcome in outcomes {
    outcome.round.talk_id == talk_id
      and progress.is_round_of(outcome.round, db, me.id, outcome.habit_id)
  }

  Report { talk, outcomes, advice: advice_on(db, me, talk_id) }
}

fn advice_on(db: State, me: Member, talk_id: Str) -> List<Remark> {
  claim if succeeds {
    result.map(remark => remark.text) == brief.advice(db.cards, talk_id)
  }

  cards = access.cards_received(db, me, talk_id)
  prove cards.map(((_, card)) => card.advice)
    == brief.cards_of(db.cards, talk_id).map(stored => brief.opened(stored)?.advice else "")
  progress.remarks(db, cards, card => card.advice)
}
