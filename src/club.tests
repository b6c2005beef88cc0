import tasks
import test_tabs { css }
import server/scenarios { wait }
import ./chairing
import ./habits
import ./hoard { state_with_a_hoarder, too_little_for_a_hoard }
import ./main { play }
import ./scene_pages { column }
import ./scene_people { joined }
import ./scenes { clean_card, new_club }

with scenarios

test "the club's screen leaves out newcomers, open talks and habits that are set aside"
    with test_tabs {
  play(() => {
    (club, _) = (new_club(), joined("mal"))
    for _ in 0..3 { _ = club.give_talk([:absent]) }
    _ = club.open()
    _ = club.bo.send(Server.habits.choose("Monotone", ""))
    club.bo.send(Server.habits.set_aside(club.bo.send(Server.habits.choose("Swaying", ""))))

    tab = club.di.open_tab("/club")
    expect tab.texts(css(".stats dd")) == ["5", "3", "2", "1"]
    expect tab.texts(css(".profiles .name")) == ["Admin", "ann", "bo", "cleo", "di"]
    expect tab.texts(css(".talks-given")) == ["0 talks", "3 talks", "0 talks", "0 talks", "0 talks"]
    expect tab.texts(css(".profiles .badge")) == ["Staring at notes", "Monotone"]
    expect tab.texts(css(".profiles > :nth-child(2) .cure strong")) == ["Rushing"]
  })
}

test "every talk is listed with its speaker and its cards, newest first" with test_tabs {
  play(() => {
    club = new_club()
    first = club.give_talk([:absent, :present])
    _ = club.cleo.send(Server.chairing.open(club.bo_id, "Tides"))

    tab = club.di.open_tab("/talks")
    expect column(tab, 1) == "Tides Open, Bees" and column(tab, 4) == "0, 2"
    expect tab.texts(css("tbody .name")) == ["bo", "ann"]
    tab.click(css("a", text: "Bees"))
    expect tab.address() == "/talks/{first}"
  })
}

test "closing a talk announces its cure to the room, and offers the speaker their report"
    with test_tabs {
  play(() => {
    club = new_club()
    for _ in 0..2 { _ = club.give_talk([:absent]) }
    (speaker, listener) = (club.ann.open_tab("/"), club.di.open_tab("/"))
    _ = club.give_talk([:absent], title: "Tides")
    _ = club.open(title: "Encore")
    wait(15s)
    expect listener.texts(css(".cure strong")) == ["ann cured “Rushing”"]
    expect speaker.texts(css(".latest")) == ["Read your feedback on “Tides”"]
    expect listener.count(css(".latest")) == 0
  })
}

test "the newest cure is announced first" with test_tabs {
  play(() => {
    club = new_club()
    for _ in 0..3 { _ = club.give_talk([:absent]) }
    for _ in 0..3 {
      talk = club.open()
      _ = club.bo.send(clean_card(talk, club.notes))
      club.close(talk)
    }

    announced = club.di.open_tab("/").texts(css(".cure strong"))
    expect announced == ["ann cured “Staring at notes”", "ann cured “Rushing”"]
  })
}

test "the meeting screen announces the six latest cures, and the club's screen has them all"
    with test_tabs {
  play(() => {
    club = new_club()
    for number in 1..=7 {
      habit_id = club.di.send(Server.habits.choose("Habit {number}", ""))
      for _ in 0..3 {
        talk = club.cleo.send(Server.chairing.open(club.di_id, "Tides"))
        _ = club.bo.send(clean_card(talk, habit_id))
        club.close(talk)
      }
    }

    tab = club.ann.open_tab("/")
    expect tab.texts(css(".cure strong")) == List.filled_by(6, i => "di cured “Habit {7 - i}”")
    tab.visit("/club")
    expect tab.texts(css(".cure strong")) == List.filled_by(7, i => "Habit {i + 1}")
  })
}

test "nobody's screen reads the habits that another member has set aside" {
  (db, me) = (state_with_a_hoarder(), access.fake_member("bo"))
  profile = tasks.isolated(limits: too_little_for_a_hoard, () => profile_of(db, me, "ann"))
  expect profile.practicing.is_empty() and profile.cures.is_empty()
}
