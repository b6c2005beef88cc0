import server/scenarios { anonymous }
import ./account { joined }
import ./main { play }
import ./scenes { new_club }
import ./chairing
import ./habits

with scenarios

test "a speaker can't mark their own talk, even if they're the chair" {
  play(() => {
    club = new_club()
    expect club.ann.send(club.card(club.open(), :absent, :absent)) fails e
      and e.message == "You can't mark your own talk."

    talk = club.cleo.send(Server.chairing.open(club.cleo_id, "Gavels"))
    praise = Edit.of(Answers { lines: [] }, Answers { lines: [], advice: "Superb." })
    expect club.cleo.send(Server.cards.hand_in(talk, praise)) fails e
      and e.message == "You can't mark your own talk."
  })
}

test "once a talk is closed, no card is added, changed or taken back" {
  play(() => {
    club = new_club()
    talk = club.open()
    saved = club.bo.send(club.card(talk, :absent, :absent))
    club.close(talk)

    change = Edit.of(saved, club.answers(:present, :present))
    expect club.di.send(club.card(talk, :absent, :absent)) fails e
      and e.message.contains("has closed")
    expect club.bo.send(Server.cards.hand_in(talk, change)) fails e
      and e.message.contains("has closed")
    expect club.bo.send(Server.cards.take_back(talk, Seen.of(saved))) fails e
      and e.message.contains("has closed")
    expect club.bo.send(Server.cards.mine(talk)).answers == saved
  })
}

test "a card can't skip a habit, repeat one, or mark one that the talk doesn't list" {
  play(() => {
    club = new_club()
    talk = club.open()
    later = club.ann.send(Server.habits.choose("Swaying", ""))
    wrong_ids: List<List<Text>> = [
      [club.rushing],
      [club.rushing, club.rushing],
      [club.rushing, later],
    ]
    for ids in wrong_ids {
      answers = Answers { lines: ids.map(habit_id => Answer { habit_id, mark: :absent }) }
      expect club.bo.send(club.first_card(talk, answers)) fails e
        and e.message == "That card doesn't list this talk's habits."
    }
  })
}

test "a talk with no habits takes advice, but not an empty card" {
  play(() => {
    (club, blank) = (new_club(), Answers { lines: [] })
    talk = club.cleo.send(Server.chairing.open(club.bo_id, "Hello"))
    expect club.di.send(Server.cards.hand_in(talk, Edit.of(blank, blank))) fails e
      and e.message.contains("write some advice")
    _ = club.di.send(Server.cards.hand_in(talk, Edit.of(blank, Answers {
      ..blank,
      advice: "Smile.",
    })))
  })
}

test "a visitor or a newcomer can't hand in a card" {
  play(() => {
    club = new_club()
    card = club.card(club.open(), :absent, :absent)
    expect anonymous().send(card) fails e and e.kind is :signed_out
    expect joined("mal").send(card) fails e and e.code == "newcomer"
  })
}

test "a talk can't be canceled while it has a card" {
  play(() => {
    club = new_club()
    talk = club.open()
    saved = club.bo.send(club.card(talk, :absent, :absent))
    expect club.cleo.send(Server.chairing.cancel(talk)) fails e
      and e.message.contains("already has cards")
    club.bo.send(Server.cards.take_back(talk, Seen.of(saved)))
    club.cleo.send(Server.chairing.cancel(talk))
    expect club.bo.send(club.card(talk, :absent, :absent)) fails e
      and e.message.contains("canceled")
  })
}
