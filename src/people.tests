import test_tabs
import server/scenarios { becomes_true, checkpoint }
import ./chairing
import ./habits
import ./main { play }
import ./people
import ./scene_people { accept, admitted, id_of, invited, joined, mailed_code, signed_in }
import ./scenes { new_club, race }

test "an admin invites someone as a chair, demotes them, and disables them"
    with scenarios, test_tabs {
  play(() => {
    (office, since) = (signed_in("admin").open_tab("/account"), checkpoint())
    office.click("Account menu")
    office.click("People")
    office.type("Their name", "ann")
    office.type("Their email", "ann@example.com")
    office.type("Their role", "chair")
    office.click("Invite")
    expect accept(mailed_code("ann", since))

    ann = signed_in("ann")
    expect ann.send(Server.people.list()).size == 2
    office.click("Change ann@example.com")
    office.click("Make member")
    expect ann.send(Server.people.list()) fails e and e.kind is :forbidden
    office.click("Change ann@example.com")
    office.click("Disable")
    expect ann.send(Server.people.list()) fails e and e.kind is :signed_out
  })
}

test "a chair can't give a role, or change their equals or an admin" with scenarios {
  play(() => {
    ((ann, _), _) = (invited("ann", :chair), invited("bo", :chair))
    inviting = Server.people.invite("cy", "cy@example.com", :chair)
    expect ann.send(inviting) fails e and e.kind is :forbidden
    for person in ann.send(Server.people.list()) {
      expect ann.send(Server.people.set_disabled(person.id, true)) fails e and e.kind is :forbidden
    }
  })
}

test "an admin can disable another, even the first, but not themselves" with scenarios {
  play(() => {
    ((ann, ann_id), first) = (invited("ann", :admin), signed_in("admin"))
    ann.send(Server.people.set_disabled(id_of(ann, "admin"), true))
    expect first.send(Server.people.list()) fails e and e.kind is :signed_out
    expect ann.send(Server.people.set_disabled(ann_id, true)) fails e and e.kind is :forbidden
  })
}

test "a newcomer waits until a chair lets them in" with scenarios, test_tabs {
  play(() => {
    (ann, (chair, _)) = (joined("ann"), invited("cleo", :chair))
    tab = ann.open_tab("/habits")
    expect tab.is_visible("You're on the list")
    expect ann.send(Server.habits.choose("Rushing", "")) fails e and e.code == "newcomer"
    for caller in [copy ann, admitted("bo")] {
      expect caller.send(Server.people.let_in(id_of(chair, "ann"))) fails e and e.kind is :forbidden
    }

    chair.open_tab("/people").click("Let ann@example.com in")
    expect becomes_true(15s, () => tab.is_visible("Choose a habit"))
  })
}

test "letting someone in again doesn't demote them" with scenarios {
  play(() => {
    (chair, id) = invited("cleo", :chair)
    signed_in("admin").send(Server.people.let_in(id))
    expect chair.send(Server.account.is_chair())
  })
}

test "a chair turns a newcomer away, but not one whom another has let in"
    with scenarios, test_tabs {
  play(() => {
    (stranger, _, (chair, _)) = (joined("mal"), admitted("ann"), invited("cleo", :chair))
    expect chair.send(Server.people.turn_away(id_of(chair, "ann"))) fails e
      and e.message == "They've already been let in."
    chair.open_tab("/").click("Turn mal@example.com away")
    expect stranger.send(Server.account.my_name()) fails e and e.kind is :signed_out
  })
}

test "a chair who lets in someone whom another has just turned away is told" with scenarios {
  play(() => {
    (_, (chair, _)) = (joined("mal"), invited("cleo", :chair))
    id = id_of(chair, "mal")
    signed_in("admin").send(Server.people.turn_away(id))
    expect chair.send(Server.people.let_in(id)) fails e and e.message.contains("turned away")

    chair.send(Server.people.set_disabled(id, false))
    expect signed_in("mal").send(Server.habits.mine()) fails e and e.code == "newcomer"
  })
}

// ## Races

test "of two chairs who disagree about a newcomer, one is obeyed and the other is refused"
    with scenarios {
  play(() => {
    (club, admin, _) = (new_club(), signed_in("admin"), joined("mal"))
    id = id_of(admin, "mal")
    replies = race(2, i => match i {
      0 => club.cleo.post_call(Server.people.let_in(id))
      else => admin.post_call(Server.people.turn_away(id))
    })

    is_in_club = admin.send(Server.chairing.speakers()).any(speaker => speaker.id == id)
    expect replies.map(reply => reply.status()) == if is_in_club { [200, 400] } else { [400, 200] }
  })
}
