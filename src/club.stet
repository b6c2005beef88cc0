// What the members know about each other's habits.
import server/backend { User }
import ./access { Member }
import ./account
import ./rows { name_key }
import ./state { database, State }

pub data Cure { speaker: Text, habit: Text, at: Moment }

pub data Profile {
  key id: Text,
  name: Text,
  talks_given: Int,
  practicing: List<Text> = [],
  cures: List<Cure> = [],
}

export query profiles(user: User) -> List<Profile> {
  me = access.member(user)
  club = database.members().list().items.filter(person => access.is_in_club(person))
  club.map(person => profile_of(database.state(), me, person.id)).sorted_by(it => name_key(it.name))
}

const recent_count = 6

// Newest first.
export query recent_cures(user: User) -> List<Cure> {
  cures = profiles(user).flat_map(profile => profile.cures).sorted_by(cure => cure.at).reversed()
  cures[..min(recent_count, cures.size)]
}

fn profile_of(db: State, me: Member, id: Str) -> Profile {
  talks_given = db.talks.count_by(it => it.speaker, id) - db.talks.count_by(it => it.open_for, id)
  var profile = Profile { id, name: account.name_of(db, id), talks_given }
  for habit in access.habits_of(db, me, id) {
    if habit.status is :cured(at) {
      profile.cures.push(Cure { speaker: profile.name, habit: habit.name, at })
    } else {
      profile.practicing.push(habit.name)
    }
  }

  profile
}
