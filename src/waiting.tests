// Passes, and whose cards are still to come.
import calls { Seen }
import test_tabs { css }
import server/scenarios { becomes_true, wait }
import ./cards
import ./chairing
import ./habits
import ./lineup
import ./main { play }
import ./meetings
import ./people
import ./scene_pages { mark_both_habits }
import ./scene_people { invited, signed_in }
import ./scenes { awaited, first_place, new_club, race }
import ./talks

with scenarios

test "a talk waits for each listener who is in the room, and has neither a card nor a pass" {
  play(() => {
    (club, (ed, _)) = (new_club(), invited("ed"))
    club.meet([club.bo, club.bo])
    club.cleo.send(Server.chairing.check_in(club.di_id))
    club.ann.send(Server.lineup.join("Bees"))
    place = first_place(club.cleo)
    talk = club.cleo.send(Server.chairing.call_up(place))
    expect club.room() == ["ann", "bo", "cleo", "di"]
    expect club.counts(talk) == (0, some(3)) and awaited(club.cleo, talk) == "bo, cleo, di"

    (card, passing) = (club.card(talk, :absent, :present), Server.cards.pass(talk))
    for outsider in [copy ed, copy club.ann] {
      expect outsider.send(card) fails e and e.kind is :forbidden
      expect outsider.send(passing) fails e and e.kind is :forbidden
    }

    _ = club.bo.send(card)
    club.di.send(passing)
    expect club.counts(talk) == (1, some(3)) and awaited(club.cleo, talk) == "cleo"
    expect club.bo.send(passing) fails e and e.message == "Your card is already in."

    club.di.send(Server.cards.take_back(talk, Seen.of(club.di.send(card))))
    expect awaited(club.cleo, talk) == "cleo, di"
    club.di.send(Server.meetings.check_out())
    expect awaited(club.cleo, talk) == "cleo"
    _ = club.di.send(card)
    club.cleo.send(passing)
    expect awaited(club.cleo, talk) == "" and club.ann.send(Server.talks.one(talk)).is_open

    club.close(talk)
    round = club.ann.send(Server.habits.one(club.rushing)).rounds[0]
    expect club.counts(talk) == (2, some(3)) and awaited(club.cleo, talk) == "hidden"
    expect (round.tally.absent, round.tally.not_noticed, round.streak) == (2, 0, 1)
    expect club.cleo.send(passing) fails e and e.message.contains("has closed")
  })
}

test "a listener who is disabled still counts, but isn't waited for until they check in again" {
  play(() => {
    club = new_club()
    _ = club.give_talk([:absent])
    club.meet([club.bo, club.di])
    talk = club.open()
    _ = club.bo.send(club.card(talk, :present, :present))
    for id in [club.bo_id, club.di_id] { club.cleo.send(Server.people.set_disabled(id, true)) }
    expect club.room() == ["ann", "cleo"]
    expect club.counts(talk) == (1, some(3)) and awaited(club.cleo, talk) == "cleo"

    club.cleo.send(Server.people.set_disabled(club.di_id, false))
    expect awaited(club.cleo, talk) == "cleo"
    signed_in("di").send(Server.meetings.check_in())
    expect awaited(club.cleo, talk) == "cleo, di"

    club.close(talk)
    round = club.ann.send(Server.habits.one(club.rushing)).rounds[1]
    expect round.tally.present == 1 and round.streak == 0
  })
}

test "a pass is for one talk, outlasts checking out, and doesn't stop a cancel" {
  play(() => {
    club = new_club()
    club.meet([club.di])
    (first, second) = (club.open(), club.cleo.send(Server.chairing.open(club.bo_id, "Tides")))
    for _ in 0..2 { club.di.send(Server.cards.pass(first)) }
    for call in [Server.meetings.check_out(), Server.meetings.check_in()] { club.di.send(call) }
    expect awaited(club.cleo, first) == "cleo" and awaited(club.cleo, second) == "ann, cleo, di"

    club.di.send(Server.cards.pass(second))
    club.cleo.send(Server.chairing.cancel(first))
    expect awaited(club.cleo, second) == "ann, cleo"
  })
}

test "a talk that belongs to no meeting waits for nobody, and takes no pass" {
  play(() => {
    club = new_club()
    talk = club.open()
    club.meet([club.bo])
    expect club.bo.send(Server.cards.pass(talk)) fails e and e.message.contains("no meeting")
    expect awaited(club.cleo, talk) == "hidden"
  })
}

// ## Races

test "a card that's handed in as its listener passes elsewhere is in, and leaves no pass behind" {
  play(() => {
    club = new_club()
    club.meet([club.di])
    talk = club.open()
    replies = race(2, i => match i {
      0 => club.di.post_call(Server.cards.pass(talk))
      else => club.di.post_call(club.card(talk, :absent, :absent))
    })

    expect replies[0].status() == 200 or replies[0].contains("already in")
    expect replies[1].status() == 200 and club.counts(talk) == (1, some(2))
    club.di.send(Server.cards.take_back(talk, Seen.of(club.answers(:absent, :absent))))
    expect awaited(club.cleo, talk) == "cleo, di"
  })
}

// ## Through the page

test "a chair sees who is still writing, on the talk and as she confirms its close" with test_tabs {
  play(() => {
    club = new_club()
    club.meet([club.di, club.bo])
    talk = club.open()
    address = if each(true, false) { "/" } else { "/talks/{talk}" }
    (chair, listener) = (club.cleo.open_tab(address), club.di.open_tab(address))
    expect chair.texts(css(".waiting")) == ["Waiting for bo, cleo, and di"]
    expect listener.count(css(".waiting")) == 0
    chair.click("No card from me")
    chair.click("Close talk: Bees")
    expect chair.texts(css("dialog .waiting")) == ["Waiting for bo and di"]

    wait(1s)
    listener.click("No card from me")
    expect listener.is_visible("You've passed. You can still hand in a card.")
    expect becomes_true(1s, () => chair.texts(css("dialog .waiting")) == ["Waiting for bo"])
    _ = club.bo.send(club.card(talk, :absent, :absent))
    expect becomes_true(1s, () => chair.texts(css("dialog .waiting")) == ["Everyone is done"])
    expect chair.is_visible("It has 1 card from 3 listeners.")

    wait(1m)
    chair.click("Not yet")
    expect chair.texts(css(".waiting")) == ["Everyone is done"]
    chair.click("Close talk: Bees")
    chair.click("Close it")
    expect chair.count(css("dialog, .waiting")) == 0
    expect not club.ann.send(Server.talks.one(talk)).is_open
  })
}

test "a chair can close a talk that's still waiting, and sees only the numbers if it's her own"
    with test_tabs {
  play(() => {
    club = new_club()
    club.meet([club.bo, club.di])
    talk = club.cleo.send(Server.chairing.open(club.cleo_id, "Gavels"))
    is_done = each(true, false)
    if is_done {
      for member in [club.bo, club.di] { member.send(Server.cards.pass(talk)) }
    }

    tab = club.cleo.open_tab(if each(true, false) { "/" } else { "/talks/{talk}" })
    tab.click("Close talk: Gavels")
    expect tab.is_visible("It has 0 cards from 2 listeners.") and tab.count(css(".waiting")) == 0
    tab.click("Close it")
    expect not club.ann.send(Server.talks.one(talk)).is_open
  })
}

test "a listener who has passed can change their mind, and keeps what they'd written"
    with test_tabs {
  play(() => {
    club = new_club()
    club.meet([club.bo])
    talk = club.open()
    tab = club.bo.open_tab("/talks/{talk}")
    mark_both_habits(tab)
    tab.click("No card from me")
    expect tab.count(css(".passed")) == 1 and club.counts(talk) == (0, some(2))
    tab.click("Hand in my card")
    expect tab.is_visible("1 card from 2 listeners") and tab.count(css(".passed")) == 0
    expect not tab.is_visible("No card from me")
  })
}

test "a talk that belongs to no meeting offers no pass" with test_tabs {
  play(() => {
    club = new_club()
    for address in ["/", "/talks/{club.open()}"] {
      tab = club.cleo.open_tab(address)
      expect tab.is_visible("0 cards") and not tab.is_visible("No card from me")
    }
  })
}
