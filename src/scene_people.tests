// How scenes get their people. Whoever is called "ann" here has the address ann@example.com.
//
// `Server.FILE.NAME(…)` makes the call that the page would. A client's `send` sends it and returns
// the result, or fails as it would on the page. `post_call` returns the whole reply.
import calls { Edit }
import server/scenarios {
  Checkpoint, Reply, TestClient, anonymous, as_user, becomes_true, checkpoint, last_as_reply,
}
import ./account
import ./people
import ./reset
import ./roles { Role }

// The settings in `play` add an admin, who is `signed_in("admin")`.
pub fn signed_in(name: Str) -> TestClient {
  signing_in = Server.account.sign_in("{name}@example.com", "a-password")
  as_user(name).with_login(anonymous().post_call(signing_in))
}

pub fn id_of(staff: TestClient, name: Str) -> Text {
  everyone = staff.send(Server.people.list())
  copy (everyone.first_where(it => it.email == "{name}@example.com") else panic("not listed")).id
}

// Returns the code in the newest mail to them, which starts with that or with a link that ends in
// it.
pub fn mailed_code(name: Str, since: Checkpoint) -> Text {
  to_them: Text = "MAIL {name.lower_ascii()}@example.com"
  expect becomes_true(20s, () => not since.outgoing_calls(to_them).is_empty())
  line = copy last_as_reply(since.outgoing_calls(to_them)).body.lines()[0]
  Text(line.cut('#').1 else line)
}

// ## Joining

// Returns a newcomer.
pub fn joined(name: Str) -> TestClient { joined_as(name, name) }

// The same, for someone whose name isn't the start of their address.
pub fn joined_as(address: Str, name: Str) -> TestClient {
  reply = post_join(address, name, code_to_join(address, name))
  expect reply.status() == 200
  as_user(address).with_login(reply)
}

// Makes the first of the two calls that joining takes, and returns the code that's mailed.
pub fn code_to_join(address: Str, name: Str) -> Text {
  since = checkpoint()
  expect post_join(address, name, none).status() == 200
  mailed_code(address, since)
}

pub fn post_join(address: Str, name: Str, code: Text?) -> Reply {
  anonymous().post_call(Server.account.join(name, "{address}@example.com", "a-password", code))
}

// Returns someone who has joined, and has been let in.
pub fn admitted(name: Str) -> TestClient {
  (newcomer, admin) = (joined(name), signed_in("admin"))
  admin.send(Server.people.let_in(id_of(admin, name)))
  newcomer
}

// ## Invitations

// Returns someone whom the admin has invited, and their account's id.
pub fn invited(name: Str, role: Role = :member) -> (TestClient, Text) {
  admin = signed_in("admin")
  expect accept(send_invitation(admin, name, role))
  (signed_in(name), id_of(admin, name))
}

// Returns the code in the link that's mailed.
pub fn send_invitation(sender: TestClient, name: Str, role: Role = :member) -> Text {
  since = checkpoint()
  sender.send(Server.people.invite(name, "{name}@example.com", role))
  mailed_code(name, since)
}

// Follows a link, and returns whether it worked.
pub fn accept(code: Str) -> Bool {
  reply = anonymous().post_call(Server.reset.set_password(code, "a-password"))
  expect reply.status() == 200 or reply.contains("bad-link")
  reply.status() == 200
}

// ## Names

pub fn rename(client: TestClient, name: Str) -> Reply {
  client.post_call(Server.account.rename(Edit.of(client.send(Server.account.my_name()), name)))
}

// With nothing done about it, this would turn the real address after it backward.
pub const false_notice = "Ed Jones (ed@example.com) is waiting to join.\u{202e}"
