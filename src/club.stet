// What the members know about each other's habits, talks and cards.
import server/backend { User }
import ./access { Member }
import ./brief
import ./names
import ./soundness
import ./state { database, State }

pub data Cure { speaker: Text, habit: Text, at: Moment }

pub data Profile {
  key id: Text,
  name: Text,
  talks_given: Int,
  cards_given: Int,
  practicing: List<Text>,
  cures: List<Cure>,
}

export query profiles(user: User) -> List<Profile> {
  (me, db) = (access.member(user), database.state())
  member_ids(db).map(id => profile_of(db, me, id))
}

const recent_count = 6

// Newest first.
export query recent_cures(user: User) -> List<Cure> {
  (me, db) = (access.member(user), database.state())
  cures = member_ids(db).flat_map(id => cures_of(db, me, id)).sorted_by(cure => cure.at).reversed()
  cures[..min(recent_count, cures.size)]
}

fn member_ids(db: State) -> List<Text> {
  club = database.members().list().items.filter(person => access.is_in_club(person))
  names.sorted_by_key(club.map(person => person.id), id => names.name_of(db, id))
}

fn profile_of(db: State, me: Member, id: Str) -> Profile {
  claim result.id == id
  claim if soundness.has_countable_cards(db) { result.cards_given == brief.cards_given(db, id) }

  Profile {
    id,
    name: names.name_of(db, id),
    talks_given: db.talks.count_by(it => it.speaker, id) - db.talks.count_by(it => it.open_for, id),
    cards_given: access.cards_given(db, me, id),
    practicing: access.habits_of(db, me, id).filter(it => not it.is_cured()).map(it => it.name),
    cures: cures_of(db, me, id),
  }
}

fn cures_of(db: State, me: Member, id: Str) -> List<Cure> {
  access.habits_of(db, me, id).filter_map(habit => {
    :cured(at) = habit.status else return none
    Cure { speaker: names.name_of(db, id), habit: habit.name, at }
  })
}
