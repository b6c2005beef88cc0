// No two members come to have the same name.
import calls { Edit }
import test_tabs { css }
import server/scenarios { TestClient, anonymous, becomes_true, checkpoint, consistently, start }
import server/two_worlds
import ./account
import ./chairing
import ./habits
import ./main { play }
import ./meetings
import ./people
import ./reports
import ./scene_people {
  accept, code_to_join, false_notice, id_of, invited, joined, joined_as, post_join, rename,
  send_invitation, signed_in,
}
import ./scenes { new_club, race }

with scenarios

// Returns a newcomer who has taken this name, and their account's id.
fn waiting_as(address: Str, name: Str) -> (TestClient, Text) {
  newcomer = joined(address)
  expect rename(newcomer, name).status() == 200
  (newcomer, id_of(signed_in("admin"), address))
}

const in_use = "That name is in use. Try adding an initial."
const rename_first = "has to change their name first"

test "a listener can't put someone else's name to their advice" {
  play(() => {
    club = new_club()
    talk = club.open()
    _ = club.bo.send(club.card(talk, :present, :present, advice: "Give up."))
    club.close(talk)

    expect rename(club.bo, " cLEO ").contains(in_use)
    report = club.ann.send(Server.reports.for_talk(talk)) else panic("the talk is closed")
    expect report.advice.map(remark => remark.author) == ["bo"]
    signed_in("admin").send(Server.people.set_disabled(club.cleo_id, true))
    expect rename(club.bo, " cLEO ").contains(in_use)
    expect rename(club.bo, "BO").status() == 200 and rename(club.bo, "Cleo B").status() == 200
    expect rename(club.di, each("cleo  b", "Cleo\u{a0}B", "Cleo \tB")).contains(in_use)
  })
}

test "a Turkish or Greek name can't be taken by changing its case" {
  play(() => {
    club = new_club()
    expect rename(club.ann, "İpek").status() == 200 and rename(club.di, "Işık").status() == 200
    expect rename(club.cleo, "Νίκος").status() == 200
    expect rename(club.bo, each("ipek", "IPEK", "IŞIK", "ΝΙΚΟΣ")).contains(in_use)
    expect rename(club.ann, "İPEK").status() == 200
    expect rename(club.di, "José").status() == 200 and rename(club.bo, "Jose").status() == 200
  })
}

test "invisible characters don't make a name another one" {
  play(() => {
    (club, name) = (new_club(), each("Cleo\u{200b}", "Cl\u{ad}eo"))
    expect rename(club.bo, name).contains(in_use)
    expect club.bo.send(Server.account.my_name()) == "bo"

    since = checkpoint()
    expect club.cleo.post_call(Server.people.invite(name, "new@example.com", :member))
      .contains(in_use)
    expect consistently(20s, () => since.outgoing_calls("MAIL").is_empty())

    (newcomer, id) = (joined_as("new", name), id_of(club.cleo, "new"))
    expect club.cleo.post_call(Server.people.let_in(id)).contains(rename_first)
    expect rename(newcomer, "Clea").status() == 200
    club.cleo.send(Server.people.let_in(id))
  })
}

test "a name is saved with the invisible characters that it was typed with" {
  play(() => {
    (bo, name) = (invited("bo").0, "علی\u{200c}رضا")
    expect rename(bo, name).status() == 200 and bo.send(Server.account.my_name()) == name
  })
}

const unseen = "A name needs at least one character that can be seen."

const turned =
  "A name can't have hidden characters that change the direction of text. Try typing it afresh."

test "nobody can choose a name that can't be seen, or that turns text around" {
  play(() => {
    (club, newcomer) = (new_club(), joined("mal"))
    (before, since) = (club.cleo.send(Server.people.list()), checkpoint())
    for (name, reason) in [("\u{200e}", unseen), ("\u{3164}", unseen), (false_notice, turned)] {
      expect post_join("new", name, none).contains(reason)
      expect club.cleo.post_call(Server.people.invite(name, "new@example.com", :member))
        .contains(reason)
      for client in [newcomer, club.bo, club.cleo, signed_in("admin")] {
        expect rename(client, name).contains(reason)
      }
    }

    expect consistently(20s, () => since.outgoing_calls("MAIL").is_empty())

    // Nor can a visitor change to such a name once their code has come.
    expect post_join("new", false_notice, code_to_join("new", "Ed")).contains(turned)
    expect club.cleo.send(Server.people.list()) == before
  })
}

test "each form says why such a name is refused" with test_tabs {
  play(() => {
    (name, reason) = each(("\u{3164}", unseen), (false_notice, turned))
    tab = new_club().cleo.open_tab("/account")
    tab.type("Name", name)
    tab.click("Change name")
    expect tab.texts(css("form .form-error")) == [reason]

    tab.visit("/people")
    tab.type("Their name", name)
    tab.type("Their email", "new@example.com")
    tab.click("Invite")
    expect tab.texts(css(".field-error")) == [reason]

    visitor = anonymous().open_tab("/")
    visitor.click("Create an account")
    visitor.type("Email", "new@example.com")
    visitor.type("Name", name)
    visitor.type("Password", "a-password")
    visitor.click("Join")
    expect visitor.texts(css(".field-error")) == [reason] and not visitor.is_visible("Code")
  })
}

test "habits' names are compared just as people's are" {
  play(() => {
    ann = invited("ann").0
    _ = ann.send(Server.habits.choose("Hızlı", ""))
    expect ann.send(Server.habits.choose(each("HIZLI", "Hızlı\u{200b}"), "")) fails e
      and e.message == "You're already practicing that."
  })
}

test "an invitation under a name that's taken adds nobody, and mails nothing" {
  play(() => {
    (club, since) = (new_club(), checkpoint())
    expect club.cleo.post_call(Server.people.invite("Cleo", "new@example.com", :member))
      .contains(in_use)
    expect club.cleo.send(Server.people.list()).size == 5

    // Sending one again under such a name leaves it as it was.
    code = send_invitation(club.cleo, "fay")
    expect club.cleo.post_call(Server.people.invite("Bo", "fay@example.com", :member))
      .contains(in_use)
    expect consistently(20s, () => since.outgoing_calls("MAIL").size == 1)
    expect rename(club.bo, "Fay").contains(in_use)
    expect accept(code) and signed_in("fay").send(Server.account.my_name()) == "fay"
  })
}

test "an invitation that has expired holds its name until it's withdrawn" {
  play(() => {
    club = new_club()
    code = send_invitation(club.cleo, "fay")
    scenarios.move_clock(8 * 24h)
    expect not accept(code) and rename(club.bo, "Fay").contains(in_use)
    club.cleo.send(Server.people.withdraw(id_of(club.cleo, "fay")))
    expect rename(club.bo, "Fay").status() == 200
  })
}

test "a member may be called A former member, which is then taken like any other name" {
  play(() => {
    club = new_club()
    expect rename(club.bo, "A former member").status() == 200
    expect rename(club.di, "a former member").contains(in_use)
  })
}

test "a newcomer whose name is taken has to change it before they're let in or given a role" {
  play(() => {
    (_, (cleo, _), admin) = (invited("sam"), invited("cleo", :chair), signed_in("admin"))
    (newcomer, id) = (joined_as("new", "sam"), id_of(admin, "new"))
    expect cleo.post_call(Server.people.let_in(id)).contains(rename_first)
    expect admin.post_call(Server.people.set_role(id, :chair)).contains(rename_first)
    expect newcomer.send(Server.habits.mine()) fails e and e.code == "newcomer"

    expect rename(newcomer, "Sam K").status() == 200
    cleo.send(Server.people.let_in(id))
    expect newcomer.send(Server.habits.mine()).is_empty()
  })
}

test "an admin whom the settings add isn't refused, though their name is taken" {
  play(() => {
    start(["ADMIN_EMAIL=second@example.com"])
    expect signed_in("second").send(Server.people.list()).map(it => it.name) == ["Admin", "Admin"]
  })
}

test "the longest names are kept apart too" {
  play(() => {
    // Each of these takes four bytes, and twelve once it's normalized.
    (club, name) = (new_club(), "\u{1d160}".repeat(100))
    expect rename(club.ann, name).status() == 200 and rename(club.bo, name).contains(in_use)
  })
}

test "a visitor or a newcomer can't tell whether a name is taken" {
  set_time_limit(5m)
  two_worlds.run(play, worlds => {
    ((bo, _), newcomer) = (invited("bo"), joined("mal"))
    signed_in("admin").send(Server.chairing.start_meeting())
    bo.send(Server.meetings.check_in())
    _ = worlds.secretly_either(
      owner: bo,
      outsiders: [newcomer, anonymous()],
      () => rename(bo, "Sam"),
      () => rename(bo, "Max"),
    )
    _ = rename(newcomer, "Sam")
    _ = post_join("new", "Sam", code_to_join("new", "Sam"))
  })
}

test "each form says that a name is in use" with test_tabs {
  play(() => {
    tab = new_club().cleo.open_tab("/account")
    tab.type("Name", "Bo")
    tab.click("Change name")
    expect tab.texts(css("form .form-error")) == [in_use] and tab.has_text("Account menu", "cleo")

    tab.visit("/people")
    tab.type("Their name", "Bo")
    tab.type("Their email", "new@example.com")
    tab.click("Invite")
    expect tab.texts(css(".field-error")) == [in_use]
    expect tab.value("Their email") == "new@example.com"
  })
}

test "a chair is told why a newcomer can't come in, and they change their name as they wait"
    with test_tabs {
  play(() => {
    (office, (newcomer, _)) = (new_club().cleo.open_tab("/"), waiting_as("new", "Bo"))
    tab = newcomer.open_tab("/")
    expect becomes_true(15s, () => office.is_visible("Let new@example.com in"))
    office.click("Let new@example.com in")
    expect office.screen().contains(rename_first) and tab.is_visible("You're on the list")

    tab.click("Change your name")
    tab.type("Name", "Bo K")
    tab.click("Change name")
    tab.click("My habits")
    expect tab.is_visible("You're on the list")
    office.click("Let new@example.com in")
    expect becomes_true(15s, () => tab.is_visible("Choose a habit"))
    expect tab.has_text("Account menu", "Bo K")
  })
}

// ## Races

test "of two newcomers with one name who are let in at once, just one gets in" {
  play(() => {
    ids = [waiting_as("one", "Jo").1, waiting_as("two", "Jo").1]
    chairs = [signed_in("admin"), invited("cleo", :chair).0]
    replies = race(2, i => chairs[i].post_call(Server.people.let_in(ids[i])))
    expect replies.count(reply => reply.contains(rename_first)) == 1
    everyone = chairs[0].send(Server.people.list())
    for i, id in ids {
      expect everyone.any(it => it.id == id and it.role is :member) == (replies[i].status() == 200)
    }
  })
}

test "a newcomer who takes a member's name as they're let in doesn't get both" {
  play(() => {
    (_, (newcomer, id), admin) = (invited("sam"), waiting_as("new", "Jo"), signed_in("admin"))
    replies = race(2, i => match i {
      0 => newcomer.post_call(Server.account.rename(Edit.of("Jo", "Sam")))
      else => admin.post_call(Server.people.let_in(id))
    })

    expect (replies[0].status() == 200 and replies[1].contains(rename_first))
      or (replies[1].status() == 200 and replies[0].contains(in_use))
  })
}

test "of a rename, an invitation and a newcomer who all want one name at once, just one gets it" {
  play(() => {
    ((bo, _), (_, id), admin) = (invited("bo"), waiting_as("new", "Jo"), signed_in("admin"))
    replies = race(3, i => match i {
      0 => bo.post_call(Server.account.rename(Edit.of("bo", "Jo")))
      1 => admin.post_call(Server.people.invite("Jo", "jo@example.com", :member))
      else => admin.post_call(Server.people.let_in(id))
    })

    expect replies.map(reply => reply.status()).sorted() == [200, 400, 400]
    everyone = admin.send(Server.people.list())
    expect everyone.count(it => it.name == "Jo" and it.role is :member) == 1
  })
}
