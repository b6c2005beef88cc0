// How many cards each member has given, on the Club screen.
import calls { Edit, Seen }
import test_tabs { css }
import server/scenarios { becomes_true }
import ./cards
import ./chairing
import ./club
import ./main { play }
import ./people
import ./scene_people { invited, rename, signed_in }
import ./scenes { advice_card, cards_given, new_club, race }

with scenarios

test "each member's cards are shown beside their talks, and leave the order and totals alone"
    with test_tabs {
  play(() => {
    (club, (ed, _)) = (new_club(), invited("ed"))
    (tab, zero, one) = (ed.open_tab("/club"), "0 cards given", "1 card given")
    expect tab.texts(css(".cards-given")) == [zero, zero, zero, zero, zero, zero]

    _ = club.give_talk([:absent, :present])
    expect becomes_true(5s, () => {
      tab.texts(css(".cards-given")) == [zero, zero, one, zero, one, zero]
    })

    expect tab.texts(css(".profiles .name")) == ["Admin", "ann", "bo", "cleo", "di", "ed"]
    expect tab.texts(css(".talks-given"))[1] == "1 talk"
    expect tab.texts(css(".stats dd")) == ["6", "1", "2", "0"]
  })
}

test "a card counts once, and one that's taken back or half written doesn't, nor does a pass"
    with test_tabs {
  play(() => {
    (club, (ed, _)) = (new_club(), invited("ed"))
    club.meet([club.ann, club.bo, club.di, ed])
    talk = club.open()
    var saved = club.bo.send(club.card(talk, :absent, :absent))
    for changed in [club.answers(:present, :absent), club.answers(:present, :present)] {
      saved = club.bo.send(Server.cards.hand_in(talk, Edit.of(saved, changed)))
    }

    regretted = club.di.send(club.card(talk, :absent, :absent))
    club.di.send(Server.cards.take_back(talk, Seen.of(regretted)))

    tab = ed.open_tab("/talks/{talk}")
    tab.click("Rushing: Absent")
    tab.click("No card from me")

    club.cleo.send(Server.cards.pass(talk))
    _ = club.cleo.send(club.card(talk, :not_noticed, :not_noticed))
    club.close(talk)
    expect cards_given(ed) == "Admin 0, ann 0, bo 1, cleo 1, di 0, ed 0"
  })
}

test "a card that has only advice counts" with test_tabs {
  play(() => {
    club = new_club()
    talk = club.cleo.send(Server.chairing.open(club.bo_id, "Tides"))
    _ = club.ann.send(advice_card(talk))
    for _ in 0..2 { _ = club.give_talk([:absent]) }
    club.close(talk)

    tab = club.di.open_tab("/club")
    expect tab.texts(css(".profiles .name"))[1..3] == ["ann", "bo"]
    expect tab.texts(css(".talks-given"))[1..3] == ["2 talks", "1 talk"]
    expect tab.texts(css(".cards-given"))[1..3] == ["1 card given", "2 cards given"]
  })
}

test "a number outlasts its speaker's leaving, and its member's leaving and new name" {
  play(() => {
    (club, admin) = (new_club(), signed_in("admin"))
    for _ in 0..2 { _ = club.give_talk([:absent]) }
    admin.send(Server.people.set_disabled(club.ann_id, true))
    expect cards_given(club.bo) == "Admin 0, bo 2, cleo 0, di 0"

    admin.send(Server.people.set_role(club.bo_id, :newcomer))
    expect cards_given(club.di) == "Admin 0, cleo 0, di 0"
    expect club.bo.send(Server.club.profiles()) fails e and e.kind is :forbidden

    expect rename(club.bo, "Robert").status() == 200
    club.cleo.send(Server.people.let_in(club.bo_id))
    expect cards_given(club.bo) == "Admin 0, cleo 0, di 0, Robert 2"
  })
}

test "no number moves while a talk is open, so none says whose cards are in" {
  play(() => {
    club = new_club()
    _ = club.give_talk([:absent])
    if each(true, false) { club.meet([club.ann, club.bo, club.di]) }
    (bees, gavels) = (club.open(), club.cleo.send(Server.chairing.open(club.cleo_id, "Gavels")))
    for listener in [club.bo, club.di] { _ = listener.send(club.card(bees, :absent, :absent)) }
    for listener in [club.ann, club.bo] { _ = listener.send(advice_card(gavels)) }

    readers = [club.ann, club.bo, club.cleo, club.di, signed_in("admin")]
    for reader in readers {
      expect cards_given(reader) == "Admin 0, ann 0, bo 1, cleo 0, di 0"
    }

    club.close(bees)
    for reader in readers {
      expect cards_given(reader) == "Admin 0, ann 0, bo 2, cleo 0, di 1"
    }

    club.close(gavels)
    for reader in readers {
      expect cards_given(reader) == "Admin 0, ann 1, bo 3, cleo 0, di 1"
    }
  })
}

// ## Races

test "a card that comes or goes as its talk is closed counts just if the talk kept it" {
  play(() => {
    club = new_club()
    talk = club.open()
    saved = club.di.send(club.card(talk, :absent, :absent))
    replies = race(3, i => match i {
      0 => club.bo.post_call(club.card(talk, :absent, :absent))
      1 => club.di.post_call(Server.cards.take_back(talk, Seen.of(saved)))
      else => club.cleo.post_call(Server.chairing.close(talk))
    })

    expect replies.all(reply => reply.status() == 200 or reply.contains("has closed"))
    (by_bo, by_di) = (Int(replies[0].status() == 200), Int(replies[1].status() != 200))
    expect cards_given(club.ann) == "Admin 0, ann 0, bo {by_bo}, cleo 0, di {by_di}"
  })
}
