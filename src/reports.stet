// What a speaker learns from their closed talks.
import server/backend { User }
import ./access { Member }
import ./progress { Remark, Round }
import ./state { State }
import ./talks { TalkSummary }

pub data Outcome { key habit_id: Text, name: Text, round: Round }
pub data Report { talk: TalkSummary, outcomes: List<Outcome>, advice: List<Remark> }

// `next` is what to pass as `before` for the following page, if there is one.
pub data ReportPage { reports: List<Report>, next: Text? }

const page_size = 10

// This is none unless the talk is the user's own, and is closed.
export query for_talk(user: User, db: State, talk_id: Text) -> Report? {
  report(db, access.member(user), talk_id)
}

// Newest first.
export query mine(user: User, db: State, before: Text?) -> ReportPage {
  me = access.member(user)
  own_talks = db.talks.all_with_key(it => it.speaker, me.id).reversed()
  page = own_talks.page(before else "", page_size, (id, _) => report(db, me, id))
  ReportPage { reports: page.items, next: page.next }
}

fn report(db: State, me: Member, talk_id: Str) -> Report? {
  talk = talks.summary(db, me, talk_id)
  if talk.is_open or not talk.is_mine { return none }

  outcomes = access.talk(db, me, talk_id).habit_ids.map(habit_id => {
    round = progress.rounds(db, me, habit_id).first_where(it => it.talk_id == talk_id)
      else panic("a closed talk is a round for each of its habits")
    Outcome { habit_id, name: db.carded_habit(habit_id).name, round }
  })

  advice = progress.remarks(db, access.cards_received(db, me, talk_id), card => card.advice)
  Report { talk, outcomes, advice }
}
