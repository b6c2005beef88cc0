import tasks
import test_tabs { css }
import server/scenarios
import ./chairing
import ./hoard { state_with_a_hoarder, too_little_for_a_hoard }
import ./main { play }
import ./scene_people { admitted }
import ./scenes { new_club, race }
import ./talks

with scenarios

test "a member chooses three habits, and then has no room for more" with test_tabs {
  play(() => {
    ann = admitted("ann")
    tab = ann.open_tab("/habits")
    for suggestion in ["Rushing", "Staring at notes"] {
      tab.click("Choose a habit")
      tab.click(suggestion)
      tab.click("Start practicing")
    }

    expect tab.is_visible("You have room for 1 more.")
    tab.click("Choose a habit")
    tab.type("Habit", "Jingling keys")
    tab.click("Start practicing")
    expect tab.texts(css(".habit h3")) == ["Rushing", "Staring at notes", "Jingling keys"]
    expect not tab.is_visible("Choose a habit")
    expect ann.send(Server.habits.choose("Swaying", "")) fails e
      and e.message.contains("already practicing three")
  })
}

test "a blank or repeated habit is explained, and what was typed stays" with test_tabs {
  play(() => {
    ann = admitted("ann")
    _ = ann.send(Server.habits.choose("Rushing", ""))
    tab = ann.open_tab("/habits")
    tab.click("Choose a habit")
    tab.type("Habit", " ")
    tab.click("Start practicing")
    expect tab.is_visible("Name the habit in up to 50 characters.")
    tab.type("Habit", " RUSHING ")
    tab.click("Start practicing")
    expect tab.is_visible("You're already practicing that.") and tab.value("Habit") == " RUSHING "
  })
}

test "a habit isn't practiced twice by spacing its words differently" {
  play(() => {
    (club, gap) = (new_club(), each("  ", "\u{a0}", " \t"))
    expect club.ann.send(Server.habits.choose("Staring{gap}at notes", "")) fails e
      and e.message == "You're already practicing that."
  })
}

test "a habit that's set aside is left off cards, and resumes with its streak" with test_tabs {
  play(() => {
    club = new_club()
    _ = club.give_talk([:absent])
    tab = club.ann.open_tab("/habits")
    tab.click("Change Rushing")
    expect not tab.is_visible("Remove")
    tab.click("Set aside")
    expect tab.is_visible("Paused with a streak of 1")

    talk = club.open()
    expect club.bo.send(Server.talks.one(talk)).habits == ["Staring at notes"]
    club.close(talk)
    tab.click("Resume Rushing")
    expect tab.texts(css(".streak")) == ["1 of 3 clean talks", "0 of 3 clean talks"]
    expect tab.texts(css(".more")) == ["Follow it through 1 talk", "Follow it through 2 talks"]
  })
}

test "a habit can't be resumed as a fourth" {
  play(() => {
    club = new_club()
    club.ann.send(Server.habits.set_aside(club.rushing))
    for name in ["Swaying", "Monotone"] { _ = club.ann.send(Server.habits.choose(name, "")) }
    expect club.ann.send(Server.habits.resume(club.rushing)) fails e
      and e.message.contains("already practicing three")
  })
}

test "a speaker can't dodge a slip by dropping the habit during the talk" {
  play(() => {
    club = new_club()
    _ = club.give_talk([:absent])
    talk = club.open()
    expect club.ann.send(Server.habits.remove(club.rushing)) fails e
      and e.message.contains("has been on a card")
    club.ann.send(Server.habits.set_aside(club.rushing))
    _ = club.bo.send(club.card(talk, :present, :present))
    club.close(talk)
    expect club.ann.send(Server.habits.one(club.rushing)).habit.latest?.streak == 0
  })
}

test "a member rewords what to watch for, and removes a habit that they chose by mistake"
    with test_tabs {
  play(() => {
    tab = new_club().ann.open_tab("/habits")
    tab.click("Change Rushing")
    tab.click("Edit what to watch for")
    tab.type("What should listeners watch for?", "Mostly near the end.")
    tab.click("Save")
    tab.click("Change Staring at notes")
    tab.click("Remove")
    expect tab.texts(css(".habit h3")) == ["Rushing"] and tab.is_visible("Mostly near the end.")
  })
}

test "a cured habit can't be changed, but can be started again" with test_tabs {
  play(() => {
    club = new_club()
    for _ in 0..3 { _ = club.give_talk([:absent]) }
    id = club.rushing
    for call in [Server.habits.set_aside(id), Server.habits.resume(id), Server.habits.remove(id)] {
      expect club.ann.send(call) fails e and e.message.contains("has been cured")
      expect club.cleo.send(call) fails e and e.kind is :not_found
    }

    tab = club.ann.open_tab("/habits")
    tab.click("Change Rushing")
    tab.click("It's back. Start again")
    expect tab.texts(css(".habit h3")) == ["Staring at notes", "Rushing"]
    expect tab.count(css(".pip.earned")) == 0 and tab.texts(css(".cured a")) == ["Rushing"]
  })
}

test "other writers don't wait while a member's set-aside habits are read" {
  (db, me) = (state_with_a_hoarder(), access.fake_member("ann"))
  tasks.isolated(limits: too_little_for_a_hoard, () => check_room_for(db, me, "Um"))
}

// ## Races

test "of five habits that are chosen at once, three are kept" {
  play(() => {
    ann = admitted("ann")
    replies = race(5, i => ann.post_call(Server.habits.choose("Habit {i}", "")))
    expect replies.count(reply => reply.status() == 200) == 3
    expect replies.count(reply => reply.contains("already practicing three")) == 2
    expect ann.send(Server.habits.mine()).size == 3
  })
}

test "a habit that's removed as its talk opens is either gone or on the card" {
  play(() => {
    club = new_club()
    replies = race(2, i => match i {
      0 => club.ann.post_call(Server.habits.remove(club.rushing))
      else => club.cleo.post_call(Server.chairing.open(club.ann_id, "Bees"))
    })

    on_card = club.bo.send(Server.talks.open_now())[0].habits
    expect club.ann.send(Server.habits.mine()).map(habit => Text(habit.name)) == on_card
    if replies[0].status() == 200 {
      expect on_card == ["Staring at notes"]
    } else {
      expect replies[0].contains("has been on a card") and on_card.size == 2
    }
  })
}

test "a habit that's resumed and one that's chosen don't both get the last place" {
  play(() => {
    club = new_club()
    club.ann.send(Server.habits.set_aside(club.rushing))
    _ = club.ann.send(Server.habits.choose("Swaying", ""))
    replies = race(2, i => match i {
      0 => club.ann.post_call(Server.habits.resume(club.rushing))
      else => club.ann.post_call(Server.habits.choose("Monotone", ""))
    })

    expect replies.count(reply => reply.contains("already practicing three")) == 1
    expect club.ann.send(Server.habits.mine()).count(habit => habit.status is :practicing) == 3
  })
}
