import test_tabs { css }
import server/scenarios { becomes_true }
import ./habits
import ./main { play }
import ./people
import ./scene_old_data { play_on_old_data }
import ./scene_people { id_of, invited, joined, signed_in }
import ./scenes { first_place, new_club, race }
import ./talks

with scenarios

test "a talk lists the habits that its speaker had when it was opened" {
  play(() => {
    club = new_club()
    _ = club.bo.send(Server.habits.choose("Monotone", ""))
    talk = club.open()
    _ = club.ann.send(Server.habits.choose("Swaying", ""))
    expect club.bo.send(Server.talks.one(talk)).habits == ["Rushing", "Staring at notes"]
  })
}

test "a member can't open, close or cancel a talk, even their own" {
  play(() => {
    club = new_club()
    expect club.ann.send(Server.chairing.open(club.ann_id, "Bees")) fails e and e.kind is :forbidden
    talk = club.open()
    expect club.ann.send(Server.chairing.close(talk)) fails e and e.kind is :forbidden
    expect club.ann.send(Server.chairing.cancel(talk)) fails e and e.kind is :forbidden
  })
}

test "a chair who is disabled or demoted can't go on chairing from the screen that they had" {
  play(() => {
    (club, admin, is_disabled) = (new_club(), signed_in("admin"), each(true, false))
    talk = club.open()
    club.bo.send(Server.lineup.join("Tides"))
    place = first_place(club.cleo)
    if is_disabled {
      admin.send(Server.people.set_disabled(club.cleo_id, true))
    } else {
      admin.send(Server.people.set_role(club.cleo_id, :member))
    }

    replies = [
      club.cleo.post_call(Server.chairing.open(club.bo_id, "Tides")),
      club.cleo.post_call(Server.chairing.call_up(place)),
      club.cleo.post_call(Server.chairing.close(talk)),
      club.cleo.post_call(Server.chairing.cancel(talk)),
      club.cleo.post_call(Server.lineup.remove(place)),
      club.cleo.post_call(Server.people.set_disabled(club.ann_id, true)),
    ]
    for reply in replies {
      expect reply.status() == if is_disabled { 401 } else { 403 }
    }
  })
}

test "a closed talk can't be closed again or canceled" {
  play(() => {
    club = new_club()
    talk = club.open()
    club.close(talk)
    for call in [Server.chairing.close(talk), Server.chairing.cancel(talk)] {
      expect club.cleo.send(call) fails e and e.message == "That talk has already been closed."
    }
  })
}

test "nobody who is waiting, invited or disabled can be given a talk" {
  play(() => {
    (club, _) = (new_club(), joined("mal"))
    club.cleo.send(Server.people.invite("eve", "eve@example.com", :member))
    club.cleo.send(Server.people.set_disabled(club.bo_id, true))
    for id in [id_of(club.cleo, "mal"), id_of(club.cleo, "eve"), club.bo_id, "nobody"] {
      expect club.cleo.send(Server.chairing.open(id, "Bees")) fails e
        and e.message == "That speaker isn't a member of the club."
    }

    offered = club.cleo.send(Server.chairing.speakers())
    expect offered.map(speaker => speaker.label) == ["Admin", "ann", "cleo", "di"]
  })
}

test "speakers who share a name are told apart" {
  play_on_old_data([("ann", "ann"), ("bo", "bo"), ("di", "Bo")], () => {
    labels = invited("cleo", :chair).0.send(Server.chairing.speakers()).map(it => it.label)
    expect labels == ["Admin", "ann", "bo (bo@example.com)", "Bo (di@example.com)", "cleo"]
  })
}

test "speakers whose names differ only in their spacing are told apart" {
  gap = each("  ", "\u{a0}", " \t")
  play_on_old_data([("bo", "Bo Lee"), ("di", "Bo{gap}Lee")], () => {
    labels = invited("cleo", :chair).0.send(Server.chairing.speakers()).map(it => it.label)
    expect labels[1..3] == ["Bo Lee (bo@example.com)", "Bo{gap}Lee (di@example.com)"]
  })
}

// ## Races

test "two chairs who call the same speaker at once open one talk" {
  play(() => {
    club = new_club()
    chairs = [club.cleo, signed_in("admin")]
    replies = race(2, i => chairs[i].post_call(Server.chairing.open(club.ann_id, "Bees")))
    expect replies.count(reply => reply.contains("already have an open talk")) == 1
    expect club.bo.send(Server.talks.open_now()).size == 1
  })
}

// ## Through the page

test "a talk comes onto everyone's stage when it's opened, and leaves when it's closed"
    with test_tabs {
  play(() => {
    club = new_club()
    (chair, listener) = (club.cleo.open_tab("/"), club.bo.open_tab("/"))
    chair.click("Open a talk")
    chair.type("Speaker", "an")
    chair.click(test_tabs.role(:option, "ann"))
    chair.type("Title", "Bees")
    chair.click("Open for cards")
    expect becomes_true(15s, () => listener.texts(css(".stage h2")) == ["Bees"])
    expect listener.texts(css(".stage .name")) == ["ann"]
    expect listener.texts(css(".stage .badge")) == ["Rushing", "Staring at notes"]
    expect not listener.is_visible("Open a talk") and not listener.is_visible("Close talk: Bees")

    chair.click("Close talk: Bees")
    chair.click("Not yet")
    expect club.bo.send(Server.talks.open_now()).size == 1
    chair.click("Close talk: Bees")
    chair.click("Close it")
    expect becomes_true(15s, () => listener.count(css(".stage")) == 0)
  })
}

test "a chair cancels a talk that was opened by mistake" with test_tabs {
  play(() => {
    club = new_club()
    (talk, chair) = (club.open(), club.cleo.open_tab("/"))
    chair.click("Cancel talk: Bees")
    chair.click("Remove it")
    expect club.bo.send(Server.talks.one(talk)) fails e and e.kind is :not_found
  })
}

test "the newest talk is on top, while earlier ones go on taking cards" with test_tabs {
  play(() => {
    club = new_club()
    for (id, title) in [(club.ann_id, "One"), (club.bo_id, "Two"), (club.cleo_id, "Three")] {
      _ = club.cleo.send(Server.chairing.open(id, title))
    }

    expect club.di.open_tab("/").texts(css(".stage h2")) == ["Three", "Two", "One"]
  })
}
