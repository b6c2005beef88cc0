import test_tabs { css }
import server/scenarios { becomes_true, kill, start, wait }
import ./chairing
import ./club
import ./main { play }
import ./people
import ./scene_people { id_of, invited, joined, rename, signed_in }
import ./scenes { new_club, race }

with scenarios

test "any chair starts or ends a meeting, and there's one at a time" {
  play(() => {
    (club, admin) = (new_club(), signed_in("admin"))
    expect club.bo.send(Server.chairing.start_meeting()) fails e and e.kind is :forbidden
    expect club.bo.send(Server.meetings.current()) is none
    club.meet([club.bo])
    expect admin.send(Server.chairing.start_meeting()) fails e and e.message.contains("already on")
    expect club.room() == ["bo", "cleo"]

    ending = club.ending()
    expect club.bo.send(ending) fails e and e.kind is :forbidden
    admin.send(ending)
    expect club.cleo.send(ending) fails e and e.message.contains("already ended")
    expect club.bo.send(Server.meetings.check_in()) fails e and e.message == "No meeting is on."
    expect club.cleo.send(Server.chairing.check_in(club.bo_id)) fails e
      and e.message == "No meeting is on."

    wait(1h)
    admin.send(Server.chairing.start_meeting())
    expect club.cleo.send(ending) fails e and e.message.contains("another is on")
    expect club.room() == ["Admin"]
  })
}

test "members check themselves in and out, a chair does either for anyone, and repeats do nothing" {
  play(() => {
    club = new_club()
    club.meet([club.bo, club.bo])
    for _ in 0..2 { club.cleo.send(Server.chairing.check_in(club.di_id)) }
    for call in [Server.chairing.check_in(club.ann_id), Server.chairing.check_out(club.di_id)] {
      expect club.bo.send(call) fails e and e.kind is :forbidden
    }

    kill()
    start([])
    expect club.room() == ["bo", "cleo", "di"]
    for _ in 0..2 {
      club.di.send(Server.meetings.check_out())
      club.cleo.send(Server.chairing.check_out(club.bo_id))
      expect club.room() == ["cleo"]
    }
  })
}

test "opening a talk in a meeting checks its speaker in" {
  play(() => {
    club = new_club()
    _ = club.cleo.send(Server.chairing.open(club.bo_id, "Tides"))
    club.meet([])
    _ = club.open()
    expect club.room() == ["ann", "cleo"]
  })
}

test "the room is in alphabetical order, whatever the case or the accents" {
  play(() => {
    (club, (zoe, _), (emile, _)) = (new_club(), invited("zoe"), invited("emile"))
    expect rename(emile, "Émile").status() == 200 and rename(zoe, "Zoe").status() == 200
    club.meet([zoe, emile, club.bo])
    expect club.room() == ["bo", "cleo", "Émile", "Zoe"]
  })
}

test "unlike the room, the club and the list of speakers have accented letters after z" {
  play(() => {
    club = new_club()
    expect rename(club.ann, "Émile").status() == 200 and rename(club.di, "Zoe").status() == 200
    expected: List<Text> = ["Admin", "bo", "cleo", "Zoe", "Émile"]
    expect club.bo.send(Server.club.profiles()).map(profile => profile.name) == expected
    expect club.cleo.send(Server.chairing.speakers()).map(speaker => speaker.label) == expected
  })
}

test "nobody who is waiting, invited or disabled is checked in, and a newcomer can't see the room" {
  play(() => {
    (club, mal) = (new_club(), joined("mal"))
    club.meet([])
    club.cleo.send(Server.people.invite("eve", "eve@example.com", :member))
    club.cleo.send(Server.people.set_disabled(club.bo_id, true))
    for id in [id_of(club.cleo, "mal"), id_of(club.cleo, "eve"), club.bo_id, "nobody"] {
      expect club.cleo.send(Server.chairing.check_in(id)) fails e
        and e.message == "Only a member of the club can be checked in."
    }

    expect mal.send(Server.meetings.check_in()) fails e and e.code == "newcomer"
    expect mal.send(Server.meetings.current()) fails e and e.code == "newcomer"
    expect club.room() == ["cleo"]
  })
}

test "someone who is put out of the club leaves the room, and isn't checked in by coming back" {
  play(() => {
    (club, admin) = (new_club(), signed_in("admin"))
    club.meet([club.bo, club.di])
    admin.send(Server.people.set_disabled(club.bo_id, true))
    admin.send(Server.people.set_role(club.di_id, :newcomer))
    admin.send(Server.people.set_role(club.cleo_id, :member))
    expect club.room() == ["cleo"]
    admin.send(Server.people.set_disabled(club.bo_id, false))
    admin.send(Server.people.let_in(club.di_id))
    expect club.room() == ["cleo"]
  })
}

// ## Races

test "someone who checks in as they're put out of the club isn't left in the room" {
  play(() => {
    (club, admin) = (new_club(), signed_in("admin"))
    club.meet([])
    removal = each(
      Server.people.set_disabled(club.bo_id, true),
      Server.people.set_role(club.bo_id, :newcomer),
    )
    replies = race(3, i => match i {
      0 => admin.post_call(removal)
      1 => club.bo.post_call(Server.meetings.check_in())
      else => club.cleo.post_call(Server.chairing.check_in(club.bo_id))
    })

    expect replies[0].status() == 200 and replies.all(reply => reply.status() < 500)
    expect club.room() == ["cleo"]
  })
}

test "of two chairs who start a meeting at once, one is obeyed and is alone in the room" {
  play(() => {
    club = new_club()
    chairs = [club.cleo, signed_in("admin")]
    replies = race(2, i => chairs[i].post_call(Server.chairing.start_meeting()))
    expect replies.count(reply => reply.contains("already on")) == 1
    expect club.room() == [if replies[0].status() == 200 { "cleo" } else { "Admin" }]
  })
}

// ## Through the page

test "a chair runs a meeting, and everyone's screen follows who is in the room" with test_tabs {
  play(() => {
    club = new_club()
    (chair, member) = (club.cleo.open_tab("/"), club.bo.open_tab("/"))
    names = css(".room .name")
    expect not member.is_visible("Start a meeting") and not member.is_visible("I'm here")
    chair.click("Start a meeting")
    wait(1s)
    expect member.texts(css(".meeting-bar p")) == ["This meeting began on Mar 1, 2027, 9:00 AM."]
    member.click("I'm here")
    wait(1s)
    chair.click("Check someone in")
    chair.type("Member", "di")
    chair.click(test_tabs.role(:option, "di"))
    chair.click("Check them in")
    expect becomes_true(1s, () => member.texts(names) == ["bo", "cleo", "di"])
    expect member.is_visible("In the room (3)")
    expect member.count(css(".room button")) == 0 and not member.is_visible("End meeting")

    wait(1s)
    member.click("Check out")
    wait(1s)
    chair.click("Check di out")
    expect chair.texts(names) == ["cleo"] and member.is_visible("I'm here")

    chair.click("End meeting")
    chair.click("End it")
    expect becomes_true(1s, () => member.count(css(".room, .meeting-bar")) == 0)
    expect chair.is_visible("Start a meeting")
  })
}
