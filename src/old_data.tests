// Data that earlier releases saved, and that the app can't make now.
import calls
import test_tabs { css }
import server/members
import server/private_rows { Private }
import server/saved_state { Tx }
import server/scenarios { checkpoint, kill, start }
import ./account
import ./cards
import ./chairing
import ./habits
import ./lineup
import ./meetings
import ./people
import ./reports
import ./roles { Role }
import ./rows { Card, Habit, Line, Slot }
import ./scene_old_data {
  old_database, OldState, OldTalk, play_on_old_club, play_on_old_data, play_on_old_invitations,
}
import ./scene_people { accept, false_notice, id_of, invited, mailed_code, rename, signed_in }
import ./scenes { advice_card, awaited, cards_given, clean_card, first_place }
import ./talks

with scenarios

// ## From before there were meetings

// Ann has a streak of 2 for rushing, by Bo's cards, and an open talk with no cards. Di has given a
// toast, and is in the line-up. Bo and Di have since been made newcomers again.
fn add_talks(edit db: OldState, edit tx: Tx, ids: Map<Text, Text>) {
  (ann_id, bo_id, di_id) = (ids["ann"], ids["bo"], ids["di"])
  habit_id = tx.new_id()
  db.habits.insert(habit_id, Habit { owner_id: ann_id, name: "Rushing", hint: "" })
  talk = OldTalk { speaker_id: ann_id, title: "Bees", habit_ids: [habit_id], opened_at: tx.now }
  card = Card { lines: [Line { habit_id, mark: :absent, tip: "" }], advice: "Give up." }
  for _ in 0..2 {
    id = tx.new_id()
    db.talks.insert(id, OldTalk { ..talk, is_open: false })
    db.cards.insert((id, bo_id), Private(bo_id, card))
  }

  db.talks.insert(tx.new_id(), talk)
  db.talks.insert(tx.new_id(), OldTalk { ..talk, speaker_id: di_id, habit_ids: [], is_open: false })
  db.lineup.insert(di_id, Slot { title: "Tides", joined_at: tx.now })
  for id in [bo_id, di_id] {
    members.set_role(edit tx, id, Role.newcomer.rank(), members.allowed_by_app(), old_database)
  }
}

test "those whom an earlier release made newcomers again are former members too" {
  play_on_old_club(add_talks, () => {
    (ann, admin) = (signed_in("ann"), signed_in("admin"))
    expect ann.send(Server.reports.mine(none)).reports[0].advice[0].author == "A former member"
    expect ann.send(Server.talks.all()).map(talk => talk.speaker)
      == ["ann", "ann", "ann", "A former member"]

    admin.send(Server.people.let_in(id_of(admin, "bo")))
    expect ann.send(Server.reports.mine(none)).reports[0].advice[0].author == "bo"
  })
}

test "a place that an earlier release left to a newcomer can be removed, but not by Turn away" {
  play_on_old_club(add_talks, () => {
    admin = signed_in("admin")
    place = first_place(admin)
    di_id = id_of(admin, "di")
    admin.send(Server.people.turn_away(di_id))
    expect admin.send(Server.lineup.list()).size == 1

    admin.send(
      each(
        Server.lineup.remove(place),
        Server.people.set_disabled(di_id, true),
        Server.people.set_role(di_id, :newcomer),
      )
    )
    expect admin.send(Server.lineup.list()).is_empty()
  })
}

test "a talk from before there were meetings goes on as it did, while one comes and goes" {
  play_on_old_club(add_talks, () => {
    (ann, (cleo, _), (ed, _)) = (signed_in("ann"), invited("cleo", :chair), invited("ed"))
    (old_talk, habit) = (ann.send(Server.talks.open_now())[0], ann.send(Server.habits.mine())[0])
    expect habit.latest?.streak == 2

    cleo.send(Server.chairing.start_meeting())
    _ = ed.send(clean_card(old_talk.id, habit.id))
    shown = ed.send(Server.talks.one(old_talk.id))
    expect shown.card_count == 1 and shown.listener_count is none

    bo_id = id_of(cleo, "bo")
    cleo.send(Server.people.let_in(bo_id))
    talk = cleo.send(Server.chairing.open(bo_id, "Tides"))
    cleo.send(Server.cards.pass(talk))
    kill()
    start(["upgraded"])
    meeting = ed.send(Server.meetings.current()) else panic("the meeting is still on")
    expect meeting.room.map(person => person.name) == ["bo", "cleo"] and awaited(cleo, talk) == ""

    ending = Server.chairing.end_meeting(calls.Seen.of(meeting.began_at))
    expect cleo.send(ending) fails e and e.message.contains("still open")
    cleo.send(Server.chairing.cancel(talk))
    cleo.send(ending)
    expect ed.send(Server.meetings.check_in()) fails e and e.message == "No meeting is on."
    cleo.send(Server.chairing.close(old_talk.id))
    expect ann.send(Server.habits.mine())[0].status is :cured(_)

    signed_in("admin").send(Server.chairing.start_meeting())
    expect ed.send(Server.meetings.current())?.room.map(person => person.name) == ["Admin"]
  })
}

// ## From before cards were counted

// Ann has given four talks, each with a card from Bo. The last is still open.
fn add_cards(edit db: OldState, edit tx: Tx, ids: Map<Text, Text>) {
  for is_open in [false, false, false, true] {
    id = tx.new_id()
    talk = OldTalk {
      speaker_id: ids["ann"],
      title: "Bees",
      habit_ids: [],
      opened_at: tx.now,
      is_open,
    }

    db.talks.insert(id, talk)
    db.cards.insert((id, ids["bo"]), Private(ids["bo"], Card { lines: [], advice: "Smile." }))
  }
}

test "cards that an earlier release saved count at the first start, and once after a restart" {
  play_on_old_club(add_cards, () => {
    (admin, bo) = (signed_in("admin"), signed_in("bo"))
    expect cards_given(admin) == "Admin 0, ann 0, bo 3, di 0"
    kill()
    start(["upgraded"])
    expect cards_given(admin) == "Admin 0, ann 0, bo 3, di 0"

    admin.send(Server.chairing.close(admin.send(Server.talks.open_now())[0].id))
    expect cards_given(admin) == "Admin 0, ann 0, bo 4, di 0"

    // Each start counts from the saved rows alone, so a meeting's card is found in the same way.
    admin.send(Server.chairing.start_meeting())
    bo.send(Server.meetings.check_in())
    talk = admin.send(Server.chairing.open(id_of(admin, "ann"), "Hives"))
    _ = bo.send(advice_card(talk))
    admin.send(Server.chairing.close(talk))
    kill()
    start(["upgraded"])
    expect cards_given(admin) == "Admin 0, ann 0, bo 5, di 0"
  })
}

// ## Names and invitations that are older than the rules for them

test "two members who already share a name can do all that they could before" {
  play_on_old_data([("one", "Sam"), ("two", "Sam")], () => {
    (admin, sams) = (signed_in("admin"), [signed_in("one"), signed_in("two")])
    talk = admin.send(Server.chairing.open(id_of(admin, "admin"), "Hello"))
    for sam in sams { _ = sam.send(advice_card(talk)) }

    id = id_of(admin, "one")
    admin.send(Server.people.set_role(id, :chair))
    expect sams[0].send(Server.account.is_chair())
    admin.send(Server.people.set_role(id, :member))
    expect rename(sams[0], "SAM").status() == 200
    for is_disabled in [true, false] { admin.send(Server.people.set_disabled(id, is_disabled)) }
    expect signed_in("one").send(Server.account.my_name()) == "SAM"
  })
}

const old_namesakes: List<(Text, Text)> = [
  ("cleo", "Cleo"),
  ("sly", "Cleo\u{200b}"),
  ("ipek", "İpek"),
  ("small", "ipek"),
  ("ghost", "\u{200e}"),
]

test "members whose names now count as the same, or can't be seen, keep them and carry on" {
  play_on_old_data(old_namesakes, () => {
    (admin, (bo, bo_id)) = (signed_in("admin"), invited("bo"))
    expect rename(bo, "IPEK").contains("That name is in use.")

    talk = admin.send(Server.chairing.open(bo_id, "Hello"))
    for (address, name) in old_namesakes {
      (member, id) = (signed_in(address), id_of(admin, address))
      admin.send(Server.people.set_role(id, :chair))
      _ = member.send(advice_card(talk))
      own_talk = admin.send(Server.chairing.open(id, "Tides"))
      expect bo.send(Server.talks.one(own_talk)).speaker == name
      admin.send(Server.chairing.close(own_talk))
    }

    expect bo.send(Server.talks.one(talk)).card_count == 5
    expect rename(signed_in("small"), "IPEK").status() == 200
    for (address, _) in old_namesakes {
      expect rename(signed_in(address), "{address} K").status() == 200
    }
  })
}

test "a saved name doesn't turn the address in the Let in notice backward" with test_tabs {
  play_on_old_data([("mallory", false_notice)], () => {
    (admin, (cleo, _)) = (signed_in("admin"), invited("cleo", :chair))
    admin.send(Server.people.set_role(id_of(admin, "mallory"), :newcomer))
    expect cleo.open_tab(each("/", "/people")).texts(css(".newcomer p"))
      == ["Ed Jones (ed@example.com) is waiting to join. (mallory@example.com) is waiting to join."]
    expect signed_in("mallory").send(Server.account.my_name()) == false_notice
  })
}

test "a newcomer whose saved name would now be refused is let in without changing it" {
  play_on_old_data([("mallory", "\u{202e}oelC")], () => {
    (admin, (cleo, _)) = (signed_in("admin"), invited("cleo", :chair))
    id = id_of(admin, "mallory")
    admin.send(Server.people.set_role(id, :newcomer))
    cleo.send(Server.people.let_in(id))
    mallory = signed_in("mallory")
    expect mallory.send(Server.habits.mine()).is_empty()
    expect mallory.send(Server.account.my_name()) == "\u{202e}oelC"
  })
}

test "a speaker's saved name doesn't turn their card's warning backward" with test_tabs {
  play_on_old_data([("ann", "Ann\u{202e}")], () => {
    _ = signed_in("ann").send(Server.habits.choose("Rushing", ""))
    admin = signed_in("admin")
    talk = admin.send(Server.chairing.open(id_of(admin, "ann"), "Bees"))
    expect admin.open_tab("/talks/{talk}").texts(css(".card-form > p.muted")) == [
      "Once the talk is closed, Ann sees everyone's marks added up, and your words under your name. Marks aren't anonymous: Ann may be able to work out yours.",
    ]
  })
}

// Unicode's embeddings, overrides and isolates. Each lasts to the end of its line, and a stray
// U+2069 even gets out of a <bdi>.
const turning = "\u{202a}\u{202b}\u{202c}\u{202d}\u{202e}\u{2066}\u{2067}\u{2068}\u{2069}"

type Turn = Int where 0 <= it < 9
type Turns = List<Turn> where it.size <= 40

test "wherever a chair is shown an address, no saved name can turn it" (before: Turns, after: Turns)
    with test_tabs {
  set_time_limit(5m)
  controls = turning.chars.map(c => "{c}")
  name = before.map(i => controls[i]).join("") + "Sam" + after.map(i => controls[i]).join("")
  play_on_old_data([("one", "Sam"), ("two", name), ("mallory", name)], () => {
    admin = signed_in("admin")
    admin.send(Server.people.set_role(id_of(admin, "mallory"), :newcomer))
    tab = admin.open_tab("/people")
    var lines = tab.texts(css("p, td"))
    tab.click("Meeting")
    tab.click("Open a talk")
    tab.type("Speaker", "Sam")
    lines += tab.texts(css("p, [role=option]"))

    // Four in the table, two notices, and the two speakers who share a name.
    lines.retain(line => line.contains("@example.com"))
    expect lines.size == 8
    expect lines.filter(line => controls.any(control => line.contains(control))).is_empty()
  })
}

test "an old invitation outlasts whoever sent it, and can be sent again under a shared name" {
  play_on_old_invitations([("one", "Sam"), ("two", "Sam")], codes => {
    ((eve, _), since) = (invited("eve", :admin), checkpoint())
    eve.send(Server.people.set_disabled(id_of(eve, "admin"), true))
    eve.send(Server.people.invite("Sam", "two@example.com", :member))
    expect accept(codes[0]) and accept(mailed_code("two", since))
  })
}
