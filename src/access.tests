import server/access_test { Customer }
import server/scenarios { TestClient, anonymous }
import server/two_worlds
import ./cards { Answers }
import ./chairing
import ./habits
import ./lineup
import ./main { play }
import ./meetings
import ./people
import ./reports
import ./scene_people { admitted, id_of, invited, joined, signed_in }
import ./scenes { advice_card, awaited, new_club }
import ./talks

// Whatever the club is meant to share.
const shared_by_members: List<access_test.Exception> = [
  :shared("/_calls/account/join"),
  :shared("/_calls/reset/*"),
  :shared("/_calls/club/*"),
  :shared("/_calls/lineup/list"),
  :shared("/_calls/meetings/current"),
  :shared("/_calls/talks/*"),
  :shared_input("/_calls/cards/*", "talk_id"),
  :shared_input("/_calls/reports/for_talk", "talk_id"),
  // The test only tries the first place in the line-up, whoever's it is. So in place of the second
  // user, a neighbor is listed as `refused`.
  :shared("/_calls/lineup/remove"),
]

// This fails if a user can see or change what's another's, or use what's only for staff. It finds
// each export by itself.
test "each route keeps users apart" with scenarios {
  set_time_limit(5m)
  access_test.run(play_in_meeting, set_up_users, shared_by_members)
}

// That test lets staff see anything, so in this one the users are chairs.
test "each route keeps chairs apart, and turns away one who has been disabled" with scenarios {
  set_time_limit(5m)
  for_chairs: List<access_test.Exception> = [
    :shared("/_calls/chairing/*"),
    :shared("/_calls/people/*"),
    // The test finds no request that works for a chair, so the next one tries this by hand.
    :untested("/_calls/cards/take_back"),
  ]
  access_test.run(play_in_meeting, set_up_chairs, shared_by_members + for_chairs)
}

test "a chair can only take back their own card, and only while they're in the club"
    with scenarios {
  play(() => {
    (club, admin) = (new_club(), signed_in("admin"))
    talk = club.open()
    saved = club.cleo.send(club.card(talk, :present, :present, advice: "Dull."))
    taking_back = Server.cards.take_back(talk, calls.Seen.of(saved))

    // A right guess at someone else's card gets the same reply as a wrong one, and removes nothing.
    admin.send(taking_back)
    admin.send(Server.cards.take_back(talk, calls.Seen.of(club.answers(:absent, :absent))))
    admin.send(Server.people.set_disabled(club.cleo_id, true))
    expect club.cleo.send(taking_back) fails e and e.kind is :signed_out
    expect admin.send(Server.talks.one(talk)).card_count == 1

    admin.send(Server.people.set_disabled(club.cleo_id, false))
    signed_in("cleo").send(taking_back)
    expect admin.send(Server.talks.one(talk)).card_count == 0
  })
}

// The tests above let a `:shared` route send anything. The next four play a scene twice, changing
// only a secret, and fail if any route then sends an outsider something different.
test "only chairs can tell what a member's email address is" with scenarios {
  set_time_limit(5m)
  two_worlds.run(play, worlds => {
    (admin, (bo, bo_id)) = (signed_in("admin"), invited("bo"))
    hold_meeting(admin, (bo, bo_id))
    give_advice(bo, admin.send(Server.chairing.open(id_of(admin, "admin"), "Hello")), "Smile.")
    join_and_leave_lineup(bo, "Tides")
    expect bo.send(Server.chairing.call_up(line_up(bo, "Moons"))) fails e and e.kind is :forbidden
    _ = worlds.secretly_either(
      owner: admin,
      outsiders: [bo, anonymous()],
      () => admin.post_call(Server.people.invite("Ann", "ann@example.com", :member)),
      () => admin.post_call(Server.people.invite("Ann", "amy@example.com", :member)),
    )
  })
}

test "what's on a card is hidden from everyone but its speaker, and from them until the close"
    with scenarios {
  set_time_limit(5m)

  // Outsiders try every write, and a chair's close would rightly show Ann her cards. So while the
  // talk is open, she and the admin take turns.
  (is_closed, has_admin) = each((false, false), (false, true), (true, true))
  two_worlds.run(play, worlds => {
    (club, admin) = (new_club(), signed_in("admin"))
    hold_meeting(admin, (club.di, club.di_id))
    talk = club.open()
    for listener in [club.di, admin] { give_advice(listener, talk, "Smile.") }
    join_and_leave_lineup(club.di, "Tides")
    _ = admin.send(Server.chairing.call_up(line_up(club.di, "Moons")))
    outsiders: List<TestClient> = if has_admin { [club.di, admin] } else { [club.ann, club.di] }
    _ = worlds.secretly_either(
      owner: club.bo,
      outsiders: outsiders,
      () => club.bo.post_call(club.card(talk, :absent, :absent, tip: "Calm.", advice: "Fine.")),
      () => club.bo.post_call(
        club.card(talk, :present, :not_noticed, tip: "Fast.", advice: "Dull.")
      ),
    )
    if is_closed { club.close(talk) }
  })
}

test "what to watch for is hidden from everyone else while no open talk has its habit"
    with scenarios {
  set_time_limit(5m)
  status = each("practicing", "set aside", "cured")
  two_worlds.run(play, worlds => {
    club = new_club()
    hold_meeting(club.cleo, (club.bo, club.bo_id), chair_name: "cleo")
    reword = Server.habits.set_hint(club.rushing, calls.Edit.of("I forget to pause.", "Too fast"))
    confide = Server.habits.set_hint(club.rushing, calls.Edit.of("I forget to pause.", "Panic"))

    // Outsiders try every write, and a chair could rightly open a talk with a habit in practice.
    outsiders: List<TestClient> = if status == "practicing" {
      [club.bo]
    } else {
      [club.bo, club.cleo]
    }

    _ = worlds.secretly_either(
      owner: club.ann,
      outsiders: outsiders,
      () => club.ann.post_call(reword),
      () => club.ann.post_call(confide),
    )

    for _ in 0..(if status == "cured" { 3 } else { 1 }) { _ = club.give_talk([:absent]) }
    if status == "set aside" { club.ann.send(Server.habits.set_aside(club.rushing)) }
    if status != "practicing" { give_advice(club.bo, club.open(), "Smile.") }
    join_and_leave_lineup(club.bo, "Tides")
    _ = club.cleo.send(Server.chairing.call_up(line_up(club.bo, "Moons")))
  })
}

test "whose card or pass is in is hidden from a chair who is speaking, and from other members"
    with scenarios {
  set_time_limit(5m)

  // Each of these is compared with Bo's card being in, and no pass.
  (is_by_bo, has_pass) = each((true, true), (false, false), (false, true))

  // Her close would rightly show Cleo who had written to her.
  two_worlds.run(play, except: ["POST /_calls/chairing/close"], worlds => {
    (club, admin) = (new_club(), signed_in("admin"))
    hold_meeting(club.cleo, (club.ann, club.ann_id), chair_name: "cleo")
    club.cleo.send(Server.people.invite("guest", "guest@example.com", :member))
    club.cleo.send(Server.people.withdraw(id_of(club.cleo, "guest")))
    _ = club.ann.send(Server.habits.set_hint(club.notes, calls.Edit.of("", "I look down.")))
    join_and_leave_lineup(club.ann, "Tides")
    club.cleo.send(
      Server.chairing.cancel(club.cleo.send(Server.chairing.call_up(line_up(club.ann, "Moons"))))
    )
    club.meet([admin, club.bo, club.di])
    talk = club.cleo.send(Server.chairing.open(club.cleo_id, "Gavels"))
    (writer, other) = if is_by_bo {
      (copy club.bo, copy club.di)
    } else {
      (copy club.di, copy club.bo)
    }

    _ = worlds.secretly_either(
      owner: admin,
      outsiders: [club.cleo, club.ann],
      () => {
        reply = club.bo.post_call(advice_card(talk))
        expect awaited(admin, talk) == "Admin, di"
        reply
      },
      () => {
        if has_pass { other.send(Server.cards.pass(talk)) }
        writer.post_call(advice_card(talk))
      },
    )

    for call in [Server.chairing.check_out(club.bo_id), Server.chairing.check_in(club.bo_id)] {
      club.cleo.send(call)
      expect awaited(club.cleo, talk) == "hidden"
    }
  })
}

// List what a lower role may use after `except`, so that a route that's added later is refused too.
const only_for_admins = """
  /_calls/people/* except /_calls/people/list /_calls/people/invite /_calls/people/withdraw
  /_calls/people/set_disabled /_calls/people/let_in /_calls/people/turn_away
  """

const only_for_members = """
  /_calls/* except /_calls/account/* /_calls/reset/* /_calls/session /_calls/sign_out
  """

const only_when_signed_in = """
  /_calls/* except /_calls/account/join /_calls/account/sign_in /_calls/reset/* /_calls/session
  /_calls/sign_out
  """

fn play_in_meeting(scene: fn()) {
  play(() => {
    signed_in("admin").send(Server.chairing.start_meeting())
    scene()
  })
}

// Each of these is called for two users, on one server. If a test can't make an export work, it
// prints a line to add here, and a release waits for that.
fn set_up_users(name: Str) -> Customer {
  (user, signed_out, admin) = (admitted(name), joined("old-{name}"), signed_in("admin"))
  expect signed_out.post("/_calls/sign_out", "").status() == 204
  ((chair, chair_id), user_id) = (invited("chair-{name}", :chair), id_of(admin, name))
  (newcomer, neighbor) = (joined("new-{name}"), admitted("next-{name}"))
  swap_talks(name, admin, (user, user_id), (chair, chair_id))

  Customer {
    people: [copy user],
    staff: [copy admin, copy chair],
    staff_only: ["/_calls/people/*", "/_calls/chairing/*"],
    refused: [
      (anonymous(), only_when_signed_in),
      (signed_out, only_when_signed_in),
      (chair, only_for_admins),
      (neighbor, "/_calls/lineup/remove"),
      (newcomer, only_for_members),
    ],
    leavers: [(user, admin.new_call(Server.people.set_disabled(user_id, true)))],
  }
}

fn set_up_chairs(name: Str) -> Customer {
  (admin, (chair, chair_id)) = (signed_in("admin"), invited(name, :chair))
  (disabled, disabled_id) = invited("left-{name}", :chair)
  admin.send(Server.people.set_disabled(disabled_id, true))
  chair.send(Server.people.invite("guest-{name}", "guest-{name}@example.com", :member))
  chair.send(Server.people.withdraw(id_of(chair, "guest-{name}")))
  swap_talks(name, admin, (chair, chair_id), invited("friend-{name}"))

  Customer {
    people: [copy chair],
    staff: [copy admin],
    staff_only: ["/_calls/people/set_role"],
    refused: [(disabled, only_when_signed_in)],
    leavers: [(chair, admin.new_call(Server.people.set_disabled(chair_id, true)))],
  }
}

// Gives two members habits, and has each hand in a card for the other's talk.
fn swap_talks(name: Str, admin: TestClient, first: (TestClient, Text), second: (TestClient, Text)) {
  ((user, user_id), (friend, friend_id)) = (first, second)
  for member in [copy user, copy friend] {
    for habit in ["mumbling", "pacing"] {
      _ = member.send(Server.habits.choose("{name} {habit}", ""))
    }
  }

  talk = admin.send(Server.chairing.open(friend_id, "{name}'s talk"))
  user.send(Server.meetings.check_in())
  admin.send(Server.chairing.add_listener(talk, user_id))
  give_advice(user, talk, "{name}'s advice")
  own_talk = admin.send(Server.chairing.open(user_id, "{name}'s toast"))
  give_advice(friend, own_talk, "Slow down, {name}.")
  admin.send(Server.chairing.close(own_talk))
  expect user.send(Server.reports.for_talk(own_talk)) is not none
  user.send(Server.cards.take_back(talk, calls.Seen.of(user.send(Server.cards.mine(talk)).answers)))
  user.send(Server.cards.pass(talk))
  join_and_leave_lineup(user, "{name}'s draft")
  _ = line_up(user, "{name}'s encore")
}

// Shows the tests a call to each route that only works in a meeting, and then ends it.
fn hold_meeting(chair: TestClient, guest: (TestClient, Text), chair_name: Str = "admin") {
  (member, member_id) = guest
  chair.send(Server.chairing.start_meeting())
  talk = chair.send(Server.chairing.open(id_of(chair, chair_name), "Welcome"))
  member.send(Server.meetings.check_in())
  chair.send(Server.chairing.check_in(member_id))
  chair.send(Server.chairing.add_listener(talk, member_id))
  member.send(Server.cards.pass(talk))
  chair.send(Server.chairing.cancel(talk))
  meeting = member.send(Server.meetings.current()) else panic("it has just been started")
  chair.send(Server.chairing.end_meeting(calls.Seen.of(meeting.began_at)))
}

// Hands in a card that has these words in every field.
fn give_advice(listener: TestClient, talk: Str, words: Str) {
  blank = listener.send(Server.cards.mine(talk)).answers
  lines = blank.lines.map(line => cards.Answer { ..line, mark: :absent, tip: words })
  _ = listener.send(Server.cards.hand_in(talk, calls.Edit.of(blank, Answers {
    lines,
    advice: words,
  })))
}

fn line_up(speaker: TestClient, title: Str) -> calls.Seen<lineup.Place> {
  speaker.send(Server.lineup.join(title))
  listed = speaker.send(Server.lineup.list()).first_where(it => it.is_mine) else panic("not listed")
  calls.Seen.of(listed.place)
}

fn join_and_leave_lineup(speaker: TestClient, title: Str) {
  speaker.send(Server.lineup.remove(line_up(speaker, title)))
}
