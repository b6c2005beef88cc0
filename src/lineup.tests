import test_tabs { css }
import server/scenarios
import ./chairing
import ./main { play }
import ./people
import ./roles { Role }
import ./scene_people { id_of, joined, signed_in }
import ./scenes { first_place, new_club, race }
import ./talks

with scenarios

test "members line up in the order that they came, and the chair calls one" with test_tabs {
  play(() => {
    club = new_club()
    club.di.send(Server.lineup.join("Tides"))
    speaker = club.ann.open_tab("/")
    speaker.type("Your next talk's title", "Bees")
    speaker.click("Join the line-up")
    expect speaker.texts(css(".lineup li div > *")) == ["Tides", "di", "Bees", "ann"]
    expect not speaker.is_visible("Open Bees") and not speaker.is_visible("Join the line-up")
    expect not speaker.is_visible("Take Tides off the line-up")
    expect club.ann.send(Server.lineup.join("Wasps")) fails e and e.message.contains("already")

    chair = club.cleo.open_tab("/")
    chair.click("Open Bees")
    expect chair.texts(css(".stage h2")) == ["Bees"] and chair.texts(css(".stage .name")) == ["ann"]
    chair.click("Take Tides off the line-up")
    expect chair.count(css(".lineup li")) == 0
  })
}

test "Open a talk doesn't use a place up, and canceling doesn't give one back" with test_tabs {
  play(() => {
    club = new_club()
    club.ann.send(Server.lineup.join("Bees"))
    chair = club.cleo.open_tab("/")
    chair.click("Open a talk")
    chair.type("Speaker", "ann")
    chair.click(test_tabs.role(:option, "ann"))
    chair.type("Title", "Toast")
    chair.click("Open for cards")
    chair.click("Close talk: Toast")
    chair.click("Close it")
    expect chair.texts(css(".lineup li div > *")) == ["Bees", "ann"]

    chair.click("Open Bees")
    chair.click("Cancel talk: Bees")
    chair.click("Remove it")
    expect chair.count(css(".stage, .lineup li")) == 0
  })
}

test "a member can leave the line-up, but can't remove another or open their own talk" {
  play(() => {
    club = new_club()
    club.ann.send(Server.lineup.join("Bees"))
    seen = first_place(club.bo)
    expect club.bo.send(Server.lineup.remove(seen)) fails e and e.kind is :forbidden
    expect club.ann.send(Server.chairing.call_up(seen)) fails e and e.kind is :forbidden
    expect joined("mal").send(Server.lineup.remove(seen)) fails e and e.code == "newcomer"
    club.ann.send(Server.lineup.remove(seen))
  })
}

test "a chair whose screen is behind doesn't open a talk twice, or one that they haven't seen" {
  play(() => {
    club = new_club()
    club.ann.send(Server.lineup.join("Bees"))
    calling = Server.chairing.call_up(first_place(club.cleo))
    club.close(club.cleo.send(calling))
    expect club.cleo.send(calling) fails e and e.message == "That talk is no longer in the line-up."
    club.ann.send(Server.lineup.join("Wasps"))
    expect club.cleo.send(calling) fails e and e.code == "changed_elsewhere"
  })
}

test "a speaker keeps their place if they can't be called yet, and loses it if they're disabled" {
  play(() => {
    club = new_club()
    _ = club.open()
    club.ann.send(Server.lineup.join("Wasps"))
    seen = first_place(club.cleo)
    expect club.cleo.send(Server.chairing.call_up(seen)) fails e and e.message.contains("open talk")
    expect club.cleo.send(Server.lineup.list()).size == 1
    club.cleo.send(Server.people.set_disabled(club.ann_id, true))
    expect club.cleo.send(Server.lineup.list()).is_empty()
  })
}

test "someone who is made a newcomer again loses their place" {
  play(() => {
    club = new_club()
    club.ann.send(Server.lineup.join("Bees"))
    signed_in("admin").send(Server.people.set_role(club.ann_id, :newcomer))
    expect club.cleo.send(Server.lineup.list()).is_empty()
  })
}

type Event = line_up | let_in | turn_away | set_role(Role) | set_disabled(Bool)
type Events = List<Event> where it.size <= 10

test "a place lasts just as long as its speaker is in the club" (events: Events) {
  play(() => {
    (_, admin) = (joined("ann"), signed_in("admin"))
    id = id_of(admin, "ann")
    arrival: List<Event> = [:let_in, :line_up]
    var has_place = false, is_in_club = false
    for event in arrival + events {
      match event {
        :line_up => if is_in_club and not has_place {
          signed_in("ann").send(Server.lineup.join("Bees"))
          has_place = true
        }
        :let_in => _ = admin.post_call(Server.people.let_in(id))
        :turn_away => _ = admin.post_call(Server.people.turn_away(id))
        :set_role(role) => admin.send(Server.people.set_role(id, role))
        :set_disabled(is_disabled) => admin.send(Server.people.set_disabled(id, is_disabled))
      }

      is_in_club = admin.send(Server.chairing.speakers()).any(speaker => speaker.id == id)
      has_place = has_place and is_in_club
      expect admin.send(Server.lineup.list()).is_empty() != has_place
    }
  })
}

// ## Races

test "a speaker who leaves the line-up as they're called either gives no talk, or is told" {
  play(() => {
    club = new_club()
    club.ann.send(Server.lineup.join("Bees"))
    place = first_place(club.ann)
    replies = race(2, i => match i {
      0 => club.ann.post_call(Server.lineup.remove(place))
      else => club.cleo.post_call(Server.chairing.call_up(place))
    })

    expect replies.count(reply => reply.contains("no longer in the line-up")) == 1
    expect club.bo.send(Server.talks.all()).is_empty() == (replies[0].status() == 200)
    expect club.bo.send(Server.lineup.list()).is_empty()
  })
}
