import test_tabs { css }
import server/scenarios { anonymous }
import ./chairing
import ./habits
import ./main { play }
import ./people
import ./scene_pages { mark_both_habits }
import ./scene_people { joined, signed_in }
import ./scenes { advice_card, new_club, race }
import ./talks

with scenarios

test "a speaker can't mark their own talk, even if they're the chair" {
  play(() => {
    club = new_club()
    expect club.ann.send(club.card(club.open(), :absent, :absent)) fails e
      and e.message == "You can't mark your own talk."

    talk = club.cleo.send(Server.chairing.open(club.cleo_id, "Gavels"))
    expect club.cleo.send(advice_card(talk)) fails e
      and e.message == "You can't mark your own talk."
  })
}

test "once a talk is closed, no card is added, changed or taken back" {
  play(() => {
    club = new_club()
    talk = club.open()
    saved = club.bo.send(club.card(talk, :absent, :absent))
    club.close(talk)

    change = Edit.of(saved, club.answers(:present, :present))
    expect club.di.send(club.card(talk, :absent, :absent)) fails e
      and e.message.contains("has closed")
    expect club.bo.send(Server.cards.hand_in(talk, change)) fails e
      and e.message.contains("has closed")
    expect club.bo.send(Server.cards.take_back(talk, Seen.of(saved))) fails e
      and e.message.contains("has closed")
    expect club.bo.send(Server.cards.mine(talk)).answers == saved
  })
}

test "a card can't skip a habit, repeat one, or mark one that the talk doesn't list" {
  play(() => {
    club = new_club()
    talk = club.open()
    later = club.ann.send(Server.habits.choose("Swaying", ""))
    wrong_ids: List<List<Text>> = [
      [club.rushing],
      [club.rushing, club.rushing],
      [club.rushing, later],
    ]
    for ids in wrong_ids {
      answers = Answers { lines: ids.map(habit_id => Answer { habit_id, mark: :absent }) }
      expect club.bo.send(club.first_card(talk, answers)) fails e
        and e.message == "That card doesn't list this talk's habits."
    }
  })
}

test "a talk with no habits takes advice, but not an empty card" {
  play(() => {
    club = new_club()
    talk = club.cleo.send(Server.chairing.open(club.bo_id, "Hello"))
    expect club.di.send(advice_card(talk, advice: "")) fails e
      and e.message.contains("write some advice")
    _ = club.di.send(advice_card(talk))
  })
}

test "a visitor or a newcomer can't hand in a card" {
  play(() => {
    club = new_club()
    card = club.card(club.open(), :absent, :absent)
    expect anonymous().send(card) fails e and e.kind is :signed_out
    expect joined("mal").send(card) fails e and e.code == "newcomer"
  })
}

test "a talk can't be canceled while it has a card" {
  play(() => {
    club = new_club()
    talk = club.open()
    saved = club.bo.send(club.card(talk, :absent, :absent))
    expect club.cleo.send(Server.chairing.cancel(talk)) fails e
      and e.message.contains("already has cards")
    club.bo.send(Server.cards.take_back(talk, Seen.of(saved)))
    club.cleo.send(Server.chairing.cancel(talk))
    expect club.bo.send(club.card(talk, :absent, :absent)) fails e
      and e.message.contains("canceled")
  })
}

// ## Races

test "when cards race the close, exactly those that were accepted are counted" {
  play(() => {
    club = new_club()
    talk = club.open()
    listeners = [club.bo, club.di, club.cleo]
    replies = race(4, i => match listeners.get(i) {
      some(listener) => listener.post_call(club.card(talk, :absent, :absent))
      none => club.cleo.post_call(Server.chairing.close(talk))
    })

    accepted = replies[..3].count(reply => reply.status() == 200)
    expect accepted + replies.count(reply => reply.contains("has closed this talk")) == 3
    expect club.ann.send(Server.habits.one(club.rushing)).rounds[0].tally.absent == accepted
  })
}

test "a card that would tie the third talk stops the cure just when it's accepted" {
  play(() => {
    club = new_club()
    for _ in 0..2 { _ = club.give_talk([:absent]) }
    talk = club.open()
    _ = club.bo.send(club.card(talk, :absent, :present))
    replies = race(2, i => match i {
      0 => club.di.post_call(club.card(talk, :present, :present))
      else => club.cleo.post_call(Server.chairing.close(talk))
    })

    is_tied = replies[0].status() == 200
    expect replies[1].status() == 200 and (is_tied or replies[0].contains("has closed this talk"))
    habit = club.ann.send(Server.habits.one(club.rushing)).habit
    expect habit.latest?.streak == if is_tied { 0 } else { 3 }
    expect (habit.status is :cured(_)) != is_tied
  })
}

test "a card that's taken back as the talk closes is counted just when that's refused" {
  play(() => {
    club = new_club()
    talk = club.open()
    saved = club.bo.send(club.card(talk, :absent, :present))
    replies = race(2, i => match i {
      0 => club.bo.post_call(Server.cards.take_back(talk, Seen.of(saved)))
      else => club.cleo.post_call(Server.chairing.close(talk))
    })

    is_gone = replies[0].status() == 200
    expect is_gone or replies[0].contains("has closed this talk")
    habit = club.ann.send(Server.habits.one(club.rushing)).habit
    expect habit.latest?.streak == if is_gone { 0 } else { 1 }
  })
}

test "a card that's accepted isn't lost to a cancel" {
  play(() => {
    club = new_club()
    talk = club.open()
    replies = race(2, i => match i {
      0 => club.bo.post_call(club.card(talk, :absent, :present))
      else => club.cleo.post_call(Server.chairing.cancel(talk))
    })

    card_counts = club.di.send(Server.talks.all()).map(listed => listed.card_count)
    if replies[0].status() == 200 {
      expect replies[1].contains("already has cards") and card_counts == [1]
    } else {
      expect replies[0].contains("may have been canceled") and card_counts.is_empty()
    }
  })
}

test "of two cards from one listener's devices, the one that's accepted is the one that's kept" {
  play(() => {
    club = new_club()
    talk = club.open()
    replies =
      race(2, i => club.bo.post_call(club.card(talk, :absent, :absent, advice: "Device {i}")))
    winner = replies.find_where(reply => reply.status() == 200) else panic("both were refused")
    expect replies[1 - winner].contains("changed_elsewhere")
    expect club.bo.send(Server.cards.mine(talk)).answers.advice == "Device {winner}"
  })
}

test "a card from someone who is being put out of the club is kept just when it's accepted" {
  play(() => {
    (club, admin) = (new_club(), signed_in("admin"))
    talk = club.open()
    replies = race(2, i => match i {
      0 => club.bo.post_call(club.card(talk, :absent, :present))
      else => admin.post_call(Server.people.set_role(club.bo_id, :newcomer))
    })

    expect replies[1].status() == 200
    card_count = club.di.send(Server.talks.one(talk)).card_count
    if replies[0].status() == 200 {
      expect card_count == 1
    } else {
      expect replies[0].status() == 403 and card_count == 0
    }
  })
}

// ## Through the page

test "a listener fills in a card, corrects it, and can read it after the talk" with test_tabs {
  play(() => {
    club = new_club()
    (talk, tab) = (club.open(), club.bo.open_tab("/"))
    _ = club.di.send(club.card(talk, :present, :absent))
    tab.click("Fill in your card")
    expect tab.is_visible("“I forget to pause.”")
    mark_both_habits(tab)
    tab.type("Tip for Staring at notes", "Use cue words.")
    tab.type("Advice on the whole talk", "A fine ending.")
    tab.click("Hand in my card")
    expect tab.texts(css(".stage .card-count")) == ["2 cards"]

    tab.click("Handed in. Review your card")
    expect tab.is_checked("Rushing: Absent")
    tab.click("Rushing: Not noticed")
    tab.click("Update my card")
    expect tab.texts(css(".stage .card-count")) == ["2 cards"]

    club.close(talk)
    tab.visit("/talks/{talk}")
    expect tab.texts(css(".given")) == ["Not noticed", "Present"]
    expect tab.texts(css("blockquote")) == ["Use cue words.", "A fine ending."]
  })
}

test "a closed talk tells nobody but its speaker what to watch for" with test_tabs {
  play(() => {
    club = new_club()
    _ = club.ann.send(
      Server.habits.set_hint(club.rushing, Edit.of("I forget to pause.", "Too fast"))
    )
    talk = club.open()
    club.ann.send(Server.habits.set_aside(club.rushing))
    tab = club.bo.open_tab("/talks/{talk}")
    expect tab.is_visible("“Too fast”")
    mark_both_habits(tab)
    tab.click("Hand in my card")

    club.close(talk)
    for hint in ["Too fast", "When I panic"] {
      _ = club.ann.send(Server.habits.set_hint(club.rushing, Edit.of("Too fast", hint)))
      for other in [club.bo, club.cleo] {
        expect other.send(Server.cards.mine(talk)).questions == [
          Question { name: "Rushing", hint: "" },
          Question { name: "Staring at notes", hint: "" },
        ]
      }
    }

    tab.visit("/talks/{talk}")
    expect tab.texts(css(".index-card h3")) == ["Rushing", "Staring at notes"]
    expect tab.texts(css(".given")) == ["Absent", "Present"]
    expect club.ann.open_tab("/habits/{club.rushing}").is_visible("When I panic")
    expect club.ann.send(Server.cards.mine(talk)).questions[0].hint == "When I panic"
  })
}

test "a card that has habits says that marks aren't anonymous" with test_tabs {
  play(() => {
    club = new_club()
    expect club.bo.open_tab("/talks/{club.open()}").texts(css(".card-form > p.muted")) == [
      "Once the talk is closed, ann sees everyone's marks added up, and your words under your name. Marks aren't anonymous: ann may be able to work out yours.",
    ]

    no_habits = club.cleo.send(Server.chairing.open(club.di_id, "Hello"))
    expect club.bo.open_tab("/talks/{no_habits}").texts(css(".card-form > p.muted")) == [
      "Once the talk is closed, di sees everyone's marks added up, and your words under your name.",
    ]
  })
}

test "wherever a listener can give or change a mark, and only there, they're warned"
    with test_tabs {
  play(() => {
    (club, habit_count) = (new_club(), each(0, 1, 3))
    ids = List.filled_by(habit_count, i => club.di.send(Server.habits.choose("Habit {i}", "")))
    if each(false, true) { club.meet([club.bo]) }
    talk = club.cleo.send(Server.chairing.open(club.di_id, "Tides"))

    // The card goes by the habits that its talk was opened with.
    for id in ids { club.di.send(Server.habits.set_aside(id)) }
    _ = club.di.send(Server.habits.choose("Swaying", ""))
    tab = club.bo.open_tab("/talks/{talk}")
    warning = "Marks aren't anonymous: di may be able to work out yours."
    expect tab.screen().contains(warning) == (habit_count > 0)

    for i in 0..habit_count { tab.click("Habit {i}: Present") }
    tab.type("Advice on the whole talk", "Smile.")
    tab.click("Hand in my card")
    tab.click("Handed in. Review your card")
    expect tab.screen().contains(warning) == (habit_count > 0)
  })
}

test "a habit that has no mark is pointed out" with test_tabs {
  play(() => {
    club = new_club()
    tab = club.bo.open_tab("/talks/{club.open()}")
    tab.click("Rushing: Absent")
    tab.click("Hand in my card")
    expect tab.texts(css(".index-card:nth-child(2) .field-error")) == ["Choose one of these three."]
    expect tab.is_checked("Rushing: Absent")
  })
}

test "advice that's too long is refused, and the card stays in the form" with test_tabs {
  set_time_limit(2m)
  play(() => {
    (club, advice) = (new_club(), "Advice on the whole talk")
    talk = club.open()
    tab = club.bo.open_tab("/talks/{talk}")
    mark_both_habits(tab)
    tab.type(advice, "a".repeat(1_001))
    tab.click("Hand in my card")
    expect tab.is_visible("Keep your advice to 1,000 characters.") and club.counts(talk).0 == 0
    expect tab.is_checked("Rushing: Absent") and tab.is_checked("Staring at notes: Present")
    expect tab.value(advice) == "a".repeat(1_001)

    tab.type(advice, "a".repeat(1_000))
    tab.click("Hand in my card")
    expect club.counts(talk).0 == 1
  })
}

test "an arrow key goes round one habit's marks, and leaves the next habit's alone" with test_tabs {
  play(() => {
    club = new_club()
    tab = club.bo.open_tab("/talks/{club.open()}")
    tab.click("Staring at notes: Absent")
    tab.click("Rushing: Not noticed")
    tab.press("right")
    expect tab.is_checked("Staring at notes: Absent") and tab.is_checked("Rushing: Present")
  })
}

test "a listener takes their card back" with test_tabs {
  play(() => {
    club = new_club()
    talk = club.open()
    _ = club.bo.send(club.card(talk, :present, :absent))
    tab = club.bo.open_tab("/talks/{talk}")
    tab.click("Take back")
    tab.click("Take it back")
    expect tab.is_visible("0 cards") and tab.is_visible("Fill in your card")
  })
}

test "the speaker isn't offered a card" with test_tabs {
  play(() => {
    club = new_club()
    (_, tab) = (club.open(), club.ann.open_tab("/"))
    tab.click("This one is yours. Good luck!")
    expect tab.count(css("form")) == 0
  })
}

// ## Whatever a listener does before they hand a card in

type Position = Int where 0 <= it < 3

type Gesture =
  | click(Position, Mark)
  | next_mark(Position)  // by the arrow key
  | tip(Position)
  | advise
  | reload
  | leave_and_go_back

type Gestures = List<Gesture> where it.size <= 12

test "a card that's handed in has just what its listener entered" (gestures: Gestures)
    with test_tabs {
  set_time_limit(5m)
  play(() => {
    club = new_club()
    _ = club.ann.send(Server.habits.choose("Swaying", ""))
    talk = club.open()
    (blank, tab) = (club.bo.send(Server.cards.mine(talk)), club.bo.open_tab("/talks/{talk}"))
    names = blank.questions.map(question => question.name)
    labels = ["Present", "Absent", "Not noticed"]
    first_marks: List<Gesture> = [:click(0, :absent), :click(1, :present), :click(2, :not_noticed)]

    var entered = copy blank.answers
    for turn, gesture in first_marks + gestures {
      match gesture {
        :click(i, mark) => {
          tab.click("{names[i]}: {labels[Int(mark)]}")
          entered.lines[i].mark = mark
        }
        :next_mark(i) => {
          from = Int(entered.lines[i].mark else panic("each habit is marked first"))
          tab.press_in("{names[i]}: {labels[from]}", "right")
          entered.lines[i].mark = Mark.all[(from + 1) % 3]
        }
        :tip(i) => {
          tab.type("Tip for {names[i]}", "Tip {turn}")
          entered.lines[i].tip = "Tip {turn}"
        }
        :advise => {
          tab.type("Advice on the whole talk", "Advice {turn}")
          entered.advice = "Advice {turn}"
        }
        :reload => tab.reload()
        :leave_and_go_back => {
          tab.click("Meeting")
          tab.back()
        }
      }
    }

    tab.click("Hand in my card")
    expect club.bo.send(Server.cards.mine(talk)).answers == entered
  })
}
