// An invitation lasts only as long as its sender's standing.
import server/scenarios { TestClient, anonymous, checkpoint, consistently, kill, start }
import ./account
import ./habits
import ./main { play }
import ./people
import ./reset
import ./scene_people { accept, id_of, invited, joined, mailed_code, send_invitation, signed_in }
import ./scenes { race }

with scenarios

fn listed(admin: TestClient) -> List<Text> {
  admin.send(Server.people.list()).map(person => person.name).sorted()
}

test "an admin who is disabled or demoted can't come back by an invitation of her own" {
  play(() => {
    ((eve, eve_id), admin) = (invited("eve", :admin), signed_in("admin"))
    code = send_invitation(eve, "spare", :admin)
    kill()
    start([])
    admin.send(
      each(Server.people.set_disabled(eve_id, true), Server.people.set_role(eve_id, :member))
    )
    expect not accept(code)
    expect listed(admin) == ["Admin", "eve"]

    scenarios.wait(11m)  // Until then, no second link would be mailed anyway.
    since = checkpoint()
    anonymous().send(Server.reset.send_link("spare@example.com"))
    anonymous().send(Server.reset.send_link("admin@example.com"))
    _ = mailed_code("admin", since)
    expect consistently(20s, () => since.outgoing_calls("MAIL spare@example.com").is_empty())

    admin.send(Server.people.set_disabled(eve_id, false))
    admin.send(Server.people.set_role(eve_id, :admin))
    expect not accept(code)

    new_code = send_invitation(admin, "spare")
    expect not accept(code) and accept(new_code)
    spare = signed_in("spare")
    expect spare.send(Server.habits.mine()).is_empty() and not spare.send(Server.account.is_chair())
  })
}

test "any lower role ends the invitations that are waiting, and a higher one ends none" {
  play(() => {
    ((eve, eve_id), (cleo, cleo_id)) = (invited("eve", :admin), invited("cleo", :chair))
    (fay, hal) = (send_invitation(eve, "fay"), send_invitation(cleo, "hal"))
    expect accept(send_invitation(eve, "gus"))

    admin = signed_in("admin")
    admin.send(Server.people.set_role(eve_id, :chair))
    admin.send(Server.people.set_role(cleo_id, :admin))
    expect not accept(fay) and accept(hal)
    expect signed_in("gus").send(Server.account.my_name()) == "gus"
    expect joined("fay").send(Server.account.my_name()) == "fay"
  })
}

test "an invitation is that of whoever sent it last" {
  play(() => {
    ((cleo, cleo_id), admin) = (invited("cleo", :chair), signed_in("admin"))
    _ = send_invitation(cleo, "ida")
    ida = send_invitation(admin, "ida")
    _ = send_invitation(admin, "jo")
    jo = send_invitation(cleo, "jo")
    admin.send(Server.people.set_role(cleo_id, :member))
    expect accept(ida) and not accept(jo)
  })
}

test "changing an invited person's role doesn't make the invitation yours" {
  play(() => {
    ((cleo, cleo_id), (eve, eve_id)) = (invited("cleo", :chair), invited("eve", :admin))
    (code, admin) = (send_invitation(cleo, "fay"), signed_in("admin"))
    eve.send(Server.people.set_role(id_of(eve, "fay"), :chair))
    leaver_id = each(cleo_id, eve_id)
    admin.send(Server.people.set_disabled(leaver_id, true))
    expect accept(code) == (leaver_id == eve_id)
  })
}

// ## The limit

fn invite_guests(sender: TestClient, count: Int) {
  for i in 0..count {
    sender.send(Server.people.invite("guest{i}", "guest{i}@example.com", :member))
  }
}

test "a chair who has 200 invitations waiting can only send those again" {
  set_time_limit(2m)
  play(() => {
    ((cleo, _), admin) = (invited("cleo", :chair), signed_in("admin"))
    invite_guests(cleo, 200)
    hal = send_invitation(admin, "hal")

    since = checkpoint()
    for name in ["fay", "hal"] {
      expect cleo.send(Server.people.invite(name, "{name}@example.com", :member)) fails e
        and e.message == "You already have 200 invitations waiting. Withdraw one first."
      expect consistently(20s, () => since.outgoing_calls("MAIL {name}@example.com").is_empty())
    }

    expect not listed(admin).has("fay") and accept(hal)

    expect accept(send_invitation(cleo, "guest7"))
    _ = send_invitation(cleo, "fay")
    expect cleo.send(Server.people.invite("gus", "gus@example.com", :member)) fails _
    cleo.send(Server.people.withdraw(id_of(cleo, "fay")))
    _ = send_invitation(cleo, "gus")
  })
}

// ## Races

test "someone who accepts as their sender is disabled is either in, or gone" {
  play(() => {
    ((eve, eve_id), admin) = (invited("eve", :admin), signed_in("admin"))
    code = send_invitation(eve, "spare", :admin)
    replies = race(2, i => match i {
      0 => anonymous().post_call(Server.reset.set_password(code, "a-password"))
      else => admin.post_call(Server.people.set_disabled(eve_id, true))
    })

    expect replies[1].status() == 200
    if replies[0].status() == 200 {
      expect signed_in("spare").send(Server.account.is_admin())
    } else {
      expect replies[0].contains("bad-link") and listed(admin) == ["Admin", "eve"]
    }
  })
}

test "an invitation that's sent as its sender is disabled or demoted isn't left behind" {
  play(() => {
    ((eve, eve_id), admin) = (invited("eve", :admin), signed_in("admin"))
    removal =
      each(Server.people.set_disabled(eve_id, true), Server.people.set_role(eve_id, :member))
    replies = race(2, i => match i {
      0 => eve.post_call(Server.people.invite("spare", "spare@example.com", :member))
      else => admin.post_call(removal)
    })

    expect replies[1].status() == 200 and listed(admin) == ["Admin", "eve"]
  })
}

test "two invitations that are sent at once don't both get the last place" {
  set_time_limit(5m)
  play(() => {
    admin = signed_in("admin")
    invite_guests(admin, 199)
    replies =
      race(2, i => admin.post_call(Server.people.invite("last{i}", "last{i}@example.com", :member)))
    expect replies.map(reply => reply.status()).sorted() == [200, 400]
    expect admin.send(Server.people.list()).count(person => person.is_invited) == 200
  })
}
