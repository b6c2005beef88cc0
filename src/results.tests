import server/scenarios
import ../share/streaks { Mark }
import ./habits
import ./main { play }
import ./scenes { Club, new_club }
import ./talks

with scenarios

fn cured(club: Club) -> List<Text> {
  club.ann.send(Server.habits.mine())
    .filter(habit => habit.status is :cured(_))
    .map(habit => habit.name)
}

test "a habit is cured when its third clean talk is closed, which frees its place" {
  play(() => {
    club = new_club()
    for _ in 0..2 { _ = club.give_talk([:absent]) }
    talk = club.open()
    _ = club.bo.send(club.card(talk, :absent, :absent))
    _ = club.ann.send(Server.habits.choose("Swaying", ""))
    expect cured(club).is_empty()

    club.close(talk)
    expect cured(club) == ["Rushing"]
    _ = club.ann.send(Server.habits.choose("Monotone", ""))
    expect club.bo.send(Server.talks.one(club.open())).habits
      == ["Staring at notes", "Swaying", "Monotone"]
  })
}

test "a tie puts a cure off, but a talk without marks doesn't" {
  play(() => {
    club = new_club()
    for _ in 0..2 { _ = club.give_talk([:absent]) }
    _ = club.give_talk([:absent, :present])
    for _ in 0..2 { _ = club.give_talk([:absent, :present, :absent]) }
    _ = club.give_talk([])
    _ = club.give_talk([:not_noticed])
    expect cured(club).is_empty()
    _ = club.give_talk([:not_noticed, :not_noticed, :absent])
    expect cured(club) == ["Rushing"]
  })
}

test "a habit that comes back starts from nothing, and its old cure stays" {
  play(() => {
    club = new_club()
    for _ in 0..3 { _ = club.give_talk([:absent]) }
    again = club.ann.send(Server.habits.choose("Rushing", ""))

    // The card now lists the notes first, and the new habit second.
    later = Club { ..club, rushing: club.notes, notes: again }
    talk = later.open()
    _ = later.bo.send(later.card(talk, :absent, :absent))
    later.close(talk)
    expect cured(later) == ["Rushing"]
  })
}

// Each talk gets three marks for rushing.
type Season = List<(Mark, Mark, Mark)> where it.size <= 12

test "streaks and cures match a count that's kept by hand" (season: Season) {
  set_time_limit(120s)
  play(() => {
    club = new_club()
    var streak = 0
    for (first, second, third) in season {
      marks: List<Mark> = [first, second, third]
      _ = club.give_talk(marks)
      noticed = marks.filter(mark => mark is not :not_noticed)
      is_clean = 2 * noticed.count(mark => mark is :absent) > noticed.size
      if not noticed.is_empty() {
        streak = if is_clean { streak + 1 } else { 0 }
      }

      expect club.ann.send(Server.habits.one(club.rushing)).habit.latest?.streak == streak
      expect cured(club).has("Rushing") == (streak == 3)
      if streak == 3 { return }
    }
  })
}
