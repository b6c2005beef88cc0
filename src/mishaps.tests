// What happens when the network, the clock or the server lets people down, or a screen is behind.
import test_tabs { css }
import server/scenarios { kill, move_clock, start, wait }
import ./cards
import ./chairing
import ./habits
import ./main { play }
import ./scene_pages { mark_both_habits }
import ./scenes { new_club }
import ./talks

with scenarios

test "a card that's overtaken by the close isn't counted, and its listener is told" with test_tabs {
  play(() => {
    club = new_club()
    talk = club.open()
    tab = club.bo.open_tab("/talks/{talk}")
    mark_both_habits(tab)
    tab.set_network(:late_request(5s))
    tab.click("Hand in my card")
    club.close(talk)
    wait(30s)
    expect tab.screen().contains("The chair has closed this talk")
    expect not tab.screen().contains("Your card is in")
    expect club.bo.send(Server.talks.one(talk)).card_count == 0
  })
}

test "a card is handed in once, whatever the network does" with test_tabs {
  play(() => {
    club = new_club()
    tab = club.bo.open_tab("/talks/{club.open()}")
    mark_both_habits(tab)
    tab.set_network(each(:lost_request(1), :lost_reply(1), :repeat(5s)))
    tab.click("Hand in my card")
    wait(45s)
    expect tab.address() == "/" and tab.texts(css(".card-count")) == ["1 card"]
  })
}

test "a second device that hasn't seen a listener's card doesn't overwrite it" {
  play(() => {
    club = new_club()
    talk = club.open()
    saved = club.bo.send(club.card(talk, :absent, :absent, advice: "Lovely."))
    expect club.bo.send(club.card(talk, :present, :present)) fails e
      and e.message.contains("changed")
    expect club.bo.send(Server.cards.mine(talk)).answers == saved
  })
}

test "a close and its cure are saved together, even if the server crashes or its disk fails" {
  set_time_limit(120s)
  play(() => {
    club = new_club()
    for _ in 0..2 { _ = club.give_talk([:absent]) }
    talk = club.open()
    _ = club.bo.send(club.card(talk, :absent, :absent))
    _ = simulate(() => club.cleo.post_call(Server.chairing.close(talk)))
    is_cured = club.ann.send(Server.habits.one(club.rushing)).habit.status is :cured(_)
    expect is_cured != club.ann.send(Server.talks.one(talk)).is_open
  })
}

test "talks keep their order through a restart with the clock set back" {
  play(() => {
    club = new_club()
    wait(3h)
    for _ in 0..2 { _ = club.give_talk([:absent]) }
    kill()
    move_clock(-2h)
    start([])
    _ = club.give_talk([:present])
    rounds = club.ann.send(Server.habits.one(club.rushing)).rounds
    expect rounds.map(round => round.streak) == [1, 2, 0]
  })
}

test "a talk that's left open still takes cards days later" {
  play(() => {
    club = new_club()
    talk = club.open()
    wait(72h)
    _ = club.bo.send(club.card(talk, :absent, :absent))
  })
}
