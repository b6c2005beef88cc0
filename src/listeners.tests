// Who may mark a meeting's talk.
import test_tabs { css }
import server/scenarios { becomes_true, wait }
import ./chairing
import ./main { play }
import ./meetings
import ./scene_pages { column }
import ./scene_people { invited, signed_in }
import ./scenes { advice_card, new_club, race }

with scenarios

const not_a_listener = "You aren't one of this talk's listeners. Ask a chair to add you."

test "someone who comes late can only mark a talk that's already open if a chair adds them" {
  play(() => {
    (club, (ed, ed_id)) = (new_club(), invited("ed"))
    club.meet([club.ann, club.bo])
    talk = club.cleo.send(Server.chairing.open(club.bo_id, "Tides"))
    adding = Server.chairing.add_listener(talk, ed_id)
    expect club.cleo.send(adding) fails e and e.message.contains("aren't in the room")
    ed.send(Server.meetings.check_in())
    expect ed.send(advice_card(talk)) fails e and e.message == not_a_listener
    _ = ed.send(club.card(club.open(), :absent, :absent))

    expect club.ann.send(adding) fails e and e.kind is :forbidden
    expect club.cleo.send(Server.chairing.add_listener(talk, club.bo_id)) fails e
      and e.message.contains("their own listener")
    expect club.counts(talk) == (0, some(2))
    for _ in 0..2 { club.cleo.send(adding) }
    _ = ed.send(advice_card(talk))
    expect club.counts(talk) == (1, some(3))

    club.close(talk)
    club.di.send(Server.meetings.check_in())
    expect club.cleo.send(Server.chairing.add_listener(talk, club.di_id)) fails e
      and e.message.contains("already been closed")
    expect club.counts(talk) == (1, some(3))
  })
}

test "a listener who has checked out can still hand in a card, and one who left earlier can't" {
  play(() => {
    club = new_club()
    club.meet([club.bo, club.di])
    club.di.send(Server.meetings.check_out())
    talk = club.open()
    club.bo.send(Server.meetings.check_out())
    _ = club.bo.send(club.card(talk, :absent, :absent))
    expect club.di.send(club.card(talk, :absent, :absent)) fails e and e.message == not_a_listener
    expect club.counts(talk) == (1, some(2))
  })
}

test "a meeting's talk that opens to an empty room takes no cards, and holds the meeting open" {
  play(() => {
    club = new_club()
    club.meet([])
    club.cleo.send(Server.meetings.check_out())
    talk = club.open()
    expect club.counts(talk) == (0, some(0))
    expect club.bo.send(club.card(talk, :absent, :absent)) fails e and e.message == not_a_listener
    expect club.cleo.send(club.ending()) fails e and e.message.contains("still open")
    club.close(talk)
    club.cleo.send(club.ending())
  })
}

test "a talk that belongs to no meeting can't be given listeners" {
  play(() => {
    club = new_club()
    talk = club.open()
    club.meet([club.bo])
    expect club.cleo.send(Server.chairing.add_listener(talk, club.bo_id)) fails e
      and e.message.contains("belongs to no meeting")
  })
}

// ## Races

test "someone who checks in as a talk is opened can mark it just when they're counted" {
  play(() => {
    club = new_club()
    club.meet([])
    replies = race(2, i => match i {
      0 => club.di.post_call(Server.meetings.check_in())
      else => club.cleo.post_call(Server.chairing.open(club.ann_id, "Bees"))
    })

    expect replies.all(reply => reply.status() == 200)
    talk = replies[1].text_at("")
    if club.di.post_call(club.card(talk, :absent, :absent)).contains(not_a_listener) {
      expect club.counts(talk) == (0, some(1))
    } else {
      expect club.counts(talk) == (1, some(2))
    }
  })
}

test "a meeting that's ended as a talk is opened either goes on, or doesn't get the talk" {
  play(() => {
    (club, admin) = (new_club(), signed_in("admin"))
    club.meet([club.bo])
    ending = club.ending()
    replies = race(2, i => match i {
      0 => admin.post_call(ending)
      else => club.cleo.post_call(Server.chairing.open(club.ann_id, "Bees"))
    })

    (_, listener_count) = club.counts(replies[1].text_at(""))
    if replies[0].status() == 200 {
      expect listener_count is none and club.bo.send(Server.meetings.current()) is none
    } else {
      expect replies[0].contains("still open") and listener_count == 2
      expect club.room() == ["ann", "bo", "cleo"]
    }
  })
}

test "of two listeners who are added as a talk closes, just those who were accepted are counted" {
  play(() => {
    (club, admin) = (new_club(), signed_in("admin"))
    club.meet([])
    talk = club.open()
    for member in [club.bo, club.di] { member.send(Server.meetings.check_in()) }
    replies = race(3, i => match i {
      0 => club.cleo.post_call(Server.chairing.add_listener(talk, club.bo_id))
      1 => admin.post_call(Server.chairing.add_listener(talk, club.di_id))
      else => club.cleo.post_call(Server.chairing.close(talk))
    })

    too_late = replies[..2].count(reply => reply.contains("already been closed"))
    expect replies.count(reply => reply.status() == 200) == 3 - too_late
    expect club.counts(talk) == (0, some(3 - too_late))
  })
}

// ## Through the page

test "someone who comes late is told to ask a chair, and gets a form once they're added"
    with test_tabs {
  play(() => {
    club = new_club()
    club.meet([club.bo])
    talk = club.open()
    (stage, card) = (club.di.open_tab("/"), club.di.open_tab("/talks/{talk}"))
    chair = club.cleo.open_tab(if each(true, false) { "/" } else { "/talks/{talk}" })
    expect chair.count(css(".latecomers")) == 0
    stage.click("I'm here")
    wait(1s)
    for tab in [stage, card] {
      expect tab.screen().contains("ask a chair to add you") and tab.count(css(".latecomers")) == 0
      expect not tab.is_visible("Fill in your card") and tab.count(css(".card-form")) == 0
    }

    expect chair.texts(css(".latecomers button")) == ["Add di"]
    chair.click("Add di to Bees")
    expect becomes_true(1s, () => stage.is_visible("Fill in your card"))
    expect becomes_true(1s, () => card.is_visible("Hand in my card"))
    expect chair.count(css(".latecomers")) == 0 and chair.is_visible("0 cards from 3 listeners")
  })
}

test "wherever a meeting's talk shows its number of cards, it shows its listeners too"
    with test_tabs {
  play(() => {
    club = new_club()
    _ = club.give_talk([:absent])
    club.meet([])
    _ = club.give_talk([])
    for member in [club.bo, club.di] { member.send(Server.meetings.check_in()) }
    closed = club.give_talk([:absent, :absent])
    open = club.open()
    _ = club.bo.send(club.card(open, :absent, :absent))

    tab = club.ann.open_tab("/")
    expect tab.texts(css(".card-count")) == ["1 card from 3 listeners"]
    tab.visit("/talks/{closed}")
    expect tab.texts(css(".card-count")) == ["2 cards from 3 listeners"]
    tab.visit("/talks")
    expect column(tab, 4)
      == "1 card from 3 listeners, 2 cards from 3 listeners, 0 cards from 1 listener, 1"
    tab.visit("/advice")
    expect tab.texts(css(".talk-advice h2 + p")) == [
      "Mar 1, 2027 · 2 cards from 3 listeners",
      "Mar 1, 2027 · 0 cards from 1 listener",
      "Mar 1, 2027 · 1 card",
    ]
  })
}
