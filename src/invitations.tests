// An invitation lasts only as long as its sender's standing.
import server/scenarios { TestClient, anonymous, checkpoint, consistently, kill, start }
import ./account { joined, mailed_code, signed_in }
import ./main { play }
import ./habits
import ./people { invited }
import ./reset
import ./roles { Role }
import ./scenes { race }

with scenarios

// Returns the code in the link that's mailed.
pub fn send_invitation(sender: TestClient, name: Str, role: Role = :member) -> Text {
  since = checkpoint()
  sender.send(Server.people.invite(name, "{name}@example.com", role))
  mailed_code(name, since)
}

// Follows a link, and returns whether it worked.
pub fn accept(code: Str) -> Bool {
  reply = anonymous().post_call(Server.reset.set_password(code, "a-password"))
  expect reply.status() == 200 or reply.contains("bad-link")
  reply.status() == 200
}

fn listed(admin: TestClient) -> List<Text> {
  admin.send(Server.people.list()).map(person => person.name).sorted()
}

test "an admin who is disabled or demoted can't come back by an invitation of her own" {
  play(() => {
    ((eve, eve_id), admin) = (invited("eve", :admin), signed_in("admin"))
    code = send_invitation(eve, "spare", :admin)
    kill()
    start([])
    admin.send(
      each(Server.people.set_disabled(eve_id, true), Server.people.set_role(eve_id, :member))
    )
    expect not accept(code)
    expect listed(admin) == ["Admin", "eve"]

    scenarios.wait(11m)  // Until then, no second link would be mailed anyway.
    since = checkpoint()
    anonymous().send(Server.reset.send_link("spare@example.com"))
    anonymous().send(Server.reset.send_link("admin@example.com"))
    _ = mailed_code("admin", since)
    expect consistently(20s, () => since.outgoing_calls("MAIL spare@example.com").is_empty())

    admin.send(Server.people.set_disabled(eve_id, false))
    admin.send(Server.people.set_role(eve_id, :admin))
    expect not accept(code)

    new_code = send_invitation(admin, "spare")
    expect not accept(code) and accept(new_code)
    spare = signed_in("spare")
    expect spare.send(Server.habits.mine()).is_empty() and not spare.send(Server.account.is_chair())
  })
}

test "any lower role ends the invitations that are waiting, and a higher one ends none" {
  play(() => {
    ((eve, eve_id), (cleo, cleo_id)) = (invited("eve", :admin), invited("cleo", :chair))
    (fay, hal) = (send_invitation(eve, "fay"), send_invitation(cleo, "hal"))
    expect accept(send_invitation(eve, "gus"))

    admin = signed_in("admin")
    admin.send(Server.people.set_role(eve_id, :chair))
    admin.send(Server.people.set_role(cleo_id, :admin))
    expect not accept(fay) and accept(hal)
    expect signed_in("gus").send(Server.account.my_name()) == "gus"
    expect joined("fay").send(Server.account.my_name()) == "fay"
  })
}

test "an invitation is that of whoever sent it last" {
  play(() => {
    ((cleo, cleo_id), admin) = (invited("cleo", :chair), signed_in("admin"))
    _ = send_invitation(cleo, "ida")
    ida = send_invitation(admin, "ida")
    _ = send_invitation(admin, "jo")
    jo = send_invitation(cleo, "jo")
    admin.send(Server.people.set_role(cleo_id, :member))
    expect accept(ida) and not accept(jo)
  })
}

test "someone who accepts as their sender is disabled is either in, or gone" {
  play(() => {
    ((eve, eve_id), admin) = (invited("eve", :admin), signed_in("admin"))
    code = send_invitation(eve, "spare", :admin)
    replies = race(2, i => match i {
      0 => anonymous().post_call(Server.reset.set_password(code, "a-password"))
      else => admin.post_call(Server.people.set_disabled(eve_id, true))
    })

    expect replies[1].status() == 200
    if replies[0].status() == 200 {
      expect signed_in("spare").send(Server.account.is_admin())
    } else {
      expect replies[0].contains("bad-link") and listed(admin) == ["Admin", "eve"]
    }
  })
}

test "an invitation that's sent as its sender is disabled or demoted isn't left behind" {
  play(() => {
    ((eve, eve_id), admin) = (invited("eve", :admin), signed_in("admin"))
    removal =
      each(Server.people.set_disabled(eve_id, true), Server.people.set_role(eve_id, :member))
    replies = race(2, i => match i {
      0 => eve.post_call(Server.people.invite("spare", "spare@example.com", :member))
      else => admin.post_call(removal)
    })

    expect replies[1].status() == 200 and listed(admin) == ["Admin", "eve"]
  })
}
