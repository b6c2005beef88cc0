// Two changes that each check what the other is about to do. Whichever wins, the loser is told why,
// and what's saved agrees with what both were told.
import calls { Seen }
import server/scenarios
import ./cards
import ./chairing
import ./habits
import ./lineup
import ./main { play }
import ./scene_people { id_of, joined, signed_in }
import ./scenes { first_place, new_club, race }
import ./talks
import ./people

with scenarios

test "a card that would tie the third talk stops the cure just when it's accepted" {
  play(() => {
    club = new_club()
    for _ in 0..2 { _ = club.give_talk([:absent]) }
    talk = club.open()
    _ = club.bo.send(club.card(talk, :absent, :present))
    replies = race(2, i => match i {
      0 => club.di.post_call(club.card(talk, :present, :present))
      else => club.cleo.post_call(Server.chairing.close(talk))
    })

    is_tied = replies[0].status() == 200
    expect replies[1].status() == 200 and (is_tied or replies[0].contains("has closed this talk"))
    habit = club.ann.send(Server.habits.one(club.rushing)).habit
    expect habit.latest?.streak == if is_tied { 0 } else { 3 }
    expect (habit.status is :cured(_)) != is_tied
  })
}

test "a card that's taken back as the talk closes is counted just when that's refused" {
  play(() => {
    club = new_club()
    talk = club.open()
    saved = club.bo.send(club.card(talk, :absent, :present))
    replies = race(2, i => match i {
      0 => club.bo.post_call(Server.cards.take_back(talk, Seen.of(saved)))
      else => club.cleo.post_call(Server.chairing.close(talk))
    })

    is_gone = replies[0].status() == 200
    expect is_gone or replies[0].contains("has closed this talk")
    habit = club.ann.send(Server.habits.one(club.rushing)).habit
    expect habit.latest?.streak == if is_gone { 0 } else { 1 }
  })
}

test "a card that's accepted isn't lost to a cancel" {
  play(() => {
    club = new_club()
    talk = club.open()
    replies = race(2, i => match i {
      0 => club.bo.post_call(club.card(talk, :absent, :present))
      else => club.cleo.post_call(Server.chairing.cancel(talk))
    })

    card_counts = club.di.send(Server.talks.all()).map(listed => listed.card_count)
    if replies[0].status() == 200 {
      expect replies[1].contains("already has cards") and card_counts == [1]
    } else {
      expect replies[0].contains("may have been canceled") and card_counts.is_empty()
    }
  })
}

test "of two cards from one listener's devices, the one that's accepted is the one that's kept" {
  play(() => {
    club = new_club()
    talk = club.open()
    replies =
      race(2, i => club.bo.post_call(club.card(talk, :absent, :absent, advice: "Device {i}")))
    winner = replies.find_where(reply => reply.status() == 200) else panic("both were refused")
    expect replies[1 - winner].contains("changed_elsewhere")
    expect club.bo.send(Server.cards.mine(talk)).answers.advice == "Device {winner}"
  })
}

test "a card from someone who is being put out of the club is kept just when it's accepted" {
  play(() => {
    (club, admin) = (new_club(), signed_in("admin"))
    talk = club.open()
    replies = race(2, i => match i {
      0 => club.bo.post_call(club.card(talk, :absent, :present))
      else => admin.post_call(Server.people.set_role(club.bo_id, :newcomer))
    })

    expect replies[1].status() == 200
    card_count = club.di.send(Server.talks.one(talk)).card_count
    if replies[0].status() == 200 {
      expect card_count == 1
    } else {
      expect replies[0].status() == 403 and card_count == 0
    }
  })
}

test "a habit that's removed as its talk opens is either gone or on the card" {
  play(() => {
    club = new_club()
    replies = race(2, i => match i {
      0 => club.ann.post_call(Server.habits.remove(club.rushing))
      else => club.cleo.post_call(Server.chairing.open(club.ann_id, "Bees"))
    })

    on_card = club.bo.send(Server.talks.open_now())[0].habits
    expect club.ann.send(Server.habits.mine()).map(habit => Text(habit.name)) == on_card
    if replies[0].status() == 200 {
      expect on_card == ["Staring at notes"]
    } else {
      expect replies[0].contains("has been on a card") and on_card.size == 2
    }
  })
}

test "a habit that's resumed and one that's chosen don't both get the last place" {
  play(() => {
    club = new_club()
    club.ann.send(Server.habits.set_aside(club.rushing))
    _ = club.ann.send(Server.habits.choose("Swaying", ""))
    replies = race(2, i => match i {
      0 => club.ann.post_call(Server.habits.resume(club.rushing))
      else => club.ann.post_call(Server.habits.choose("Monotone", ""))
    })

    expect replies.count(reply => reply.contains("already practicing three")) == 1
    expect club.ann.send(Server.habits.mine()).count(habit => habit.status is :practicing) == 3
  })
}

test "a speaker who leaves the line-up as they're called either gives no talk, or is told" {
  play(() => {
    club = new_club()
    club.ann.send(Server.lineup.join("Bees"))
    place = first_place(club.ann)
    replies = race(2, i => match i {
      0 => club.ann.post_call(Server.lineup.remove(place))
      else => club.cleo.post_call(Server.chairing.call_up(place))
    })

    expect replies.count(reply => reply.contains("no longer in the line-up")) == 1
    expect club.bo.send(Server.talks.all()).is_empty() == (replies[0].status() == 200)
    expect club.bo.send(Server.lineup.list()).is_empty()
  })
}

test "of two chairs who disagree about a newcomer, one is obeyed and the other is refused" {
  play(() => {
    (club, admin, _) = (new_club(), signed_in("admin"), joined("mal"))
    id = id_of(admin, "mal")
    replies = race(2, i => match i {
      0 => club.cleo.post_call(Server.people.let_in(id))
      else => admin.post_call(Server.people.turn_away(id))
    })

    is_in_club = admin.send(Server.chairing.speakers()).any(speaker => speaker.id == id)
    expect replies.map(reply => reply.status()) == if is_in_club { [200, 400] } else { [400, 200] }
  })
}
