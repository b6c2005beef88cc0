// A half-written card is its listener's alone, and is kept until they give it up or sign out.
import test_tabs { BrowserTab, open_tab }
import server/scenarios { anonymous, checkpoint, move_clock, wait }
import ./account
import ./chairing
import ./habits
import ./main { play }
import ./people
import ./reset
import ./scene_pages { mark_both_habits, sign_in_by_form }
import ./scene_people { mailed_code, signed_in }
import ./scenes { advice_card, new_club }

with scenarios, test_tabs

const sign_in_lasts = 720h
const advice = "Advice on the whole talk"

// Has Bo sign in on a device that the club shares.
fn bo_signs_in() -> BrowserTab {
  tab = open_tab("/")
  sign_in_by_form(tab, "bo", "a-password")
  tab
}

fn half_write(tab: BrowserTab, talk: Str) {
  tab.visit("/talks/{talk}")
  tab.click("Rushing: Absent")
  tab.type(advice, "A fine ending.")
}

fn expect_to_hand_it_in(tab: BrowserTab) {
  expect tab.is_checked("Rushing: Absent") and tab.value(advice) == "A fine ending."
  tab.click("Staring at notes: Present")
  tab.click("Hand in my card")
  expect tab.is_visible("Handed in. Review your card")
}

fn sign_out(tab: BrowserTab) {
  tab.click("Account menu")
  tab.click("Sign out")
}

fn expect_blank(tab: BrowserTab, talk: Str) {
  tab.visit("/talks/{talk}")
  wait(5s)  // Stet puts back a moment later what it takes to have been lost in a crash.
  expect not tab.is_checked("Rushing: Absent") and tab.value(advice) == ""
  expect not tab.screen().contains("A fine ending.")
}

// ## While its listener is signed in

test "a half-written card outlasts other people's cards, and a reload" {
  play(() => {
    club = new_club()
    talk = club.open()
    tab = club.bo.open_tab("/talks/{talk}")
    tab.click("Rushing: Absent")
    tab.type("Tip for Rushing", "Good pauses.")
    _ = club.di.send(club.card(talk, :present, :present))
    wait(15s)
    expect tab.is_visible("1 card") and tab.is_checked("Rushing: Absent")
    tab.reload()
    expect tab.is_checked("Rushing: Absent") and tab.value("Tip for Rushing") == "Good pauses."
  })
}

test "a card with both habits marked outlasts a reload" {
  play(() => {
    club = new_club()
    tab = club.bo.open_tab("/talks/{club.open()}")
    mark_both_habits(tab)
    tab.type(advice, "A fine ending.")
    tab.reload()
    expect tab.is_checked("Rushing: Absent") and tab.is_checked("Staring at notes: Present")
    expect tab.value(advice) == "A fine ending."
  })
}

test "a half-written card can still be read once its talk is closed or canceled" {
  play(() => {
    club = new_club()
    talk = club.open()
    tab = club.bo.open_tab("/talks/{talk}")
    tab.type(advice, "A fine ending.")
    club.cleo.send(each(Server.chairing.close(talk), Server.chairing.cancel(talk)))
    wait(15s)
    expect not tab.is_visible("Hand in my card") and tab.screen().contains("A fine ending.")
  })
}

test "words that weren't handed in go when the card is taken back" {
  play(() => {
    club = new_club()
    talk = club.open()
    _ = club.bo.send(club.card(talk, :absent, :absent))
    tab = club.bo.open_tab("/talks/{talk}")
    tab.type(advice, "Dull.")
    tab.click("Take back")
    tab.click("Take it back")
    tab.visit("/talks/{talk}")
    expect tab.value(advice) == ""
  })
}

// ## When a sign-in just ends

test "a half-written card is back after its listener's sign-in has run out" {
  set_time_limit(2m)
  play(() => {
    (talk, first) = (new_club().open(), bo_signs_in())
    first.close()
    wait(sign_in_lasts - 5m)
    last = open_tab("/")
    half_write(last, talk)
    last.close()
    wait(10m)

    tab = open_tab("/talks/{talk}")
    sign_in_by_form(tab, "bo", "a-password")
    expect_to_hand_it_in(tab)
  })
}

test "a half-written card is back after its listener changes their password on another device" {
  play(() => {
    (talk, tab) = (new_club().open(), bo_signs_in())
    half_write(tab, talk)
    signed_in("bo").send(Server.account.change_password("a-password", "another-password"))
    tab.reload()
    sign_in_by_form(tab, "bo", "another-password")
    expect_to_hand_it_in(tab)
  })
}

// ## Sign out

test "Sign out erases all of a listener's cards, and the next person isn't shown one that's kept" {
  set_time_limit(2m)
  play(() => {
    club = new_club()
    _ = club.cleo.send(Server.habits.choose("Rushing", ""))
    talks = [club.open(), club.cleo.send(Server.chairing.open(club.cleo_id, "Gavels"))]
    handed_in = club.cleo.send(Server.chairing.open(club.di_id, "Hello"))
    _ = club.bo.send(advice_card(handed_in))

    tab = bo_signs_in()
    for talk in talks { half_write(tab, talk) }
    tab.visit("/talks/{handed_in}")
    tab.type(advice, "Dull.")
    if each(true, false) { tab.click("Club") }
    sign_out(tab)
    sign_in_by_form(tab, "bo", "a-password")
    for talk in talks { expect_blank(tab, talk) }
    tab.visit("/talks/{handed_in}")
    expect tab.value(advice) == "Smile."

    half_write(tab, talks[0])
    tab.close()
    wait(sign_in_lasts)
    next = open_tab("/talks/{talks[0]}")
    sign_in_by_form(next, "di", "a-password")
    expect_blank(next, talks[0])
    for address in ["/", "/habits", "/advice", "/talks", "/club", "/account"] {
      next.visit(address)
      expect not next.screen().contains("A fine ending.")
    }
  })
}

test "Sign out erases a card that's open in any tab, even one that's on its way" {
  set_time_limit(2m)
  play(() => {
    (talk, writing) = (new_club().open(), bo_signs_in())
    half_write(writing, talk)
    leaving = if each(true, false) { writing } else { open_tab(each("/club", "/talks/{talk}")) }

    // It lacks a mark, so it's refused if it does arrive.
    if each(true, false) {
      writing.set_network(each(:offline, :late_request(5s), :lost_reply(1)))
      writing.click("Hand in my card")
    }

    sign_out(leaving)
    wait(1m)
    writing.set_network(:ok)
    wait(1m)
    leaving.visit("/")
    sign_in_by_form(leaving, "bo", "a-password")
    for tab in [leaving, writing] { expect_blank(tab, talk) }
    expect leaving.stored_keys(:unsent).is_empty()
  })
}

test "Sign out in the waiting room erases a former member's card" {
  play(() => {
    club = new_club()
    (talk, tab, admin) = (club.open(), bo_signs_in(), signed_in("admin"))
    half_write(tab, talk)
    admin.send(Server.people.set_role(club.bo_id, :newcomer))
    tab.visit("/")
    tab.click("Sign out")
    admin.send(Server.people.let_in(club.bo_id))
    sign_in_by_form(tab, "bo", "a-password")
    expect_blank(tab, talk)
  })
}

// ## Whatever happens on a device that two listeners share

// The ways for a sign-in to end.
type Ending = signs_out | runs_out | new_password | reset_here | disabled_for_a_while

// What's done with the tab before the next person signs in.
type Handover = left_open | reloaded | closed

test "however a sign-in ends, only Sign out erases a card, and nobody else is shown it" {
  set_time_limit(2m)
  play(() => {
    club = new_club()
    (talk, first, ending) = (club.open(), bo_signs_in(), each(Ending.all))
    half_write(first, talk)
    end_sign_in(first, club.bo_id, ending)
    tab = hand_over(first, each(Handover.all))
    expect not tab.screen().contains("A fine ending.")

    if each(false, true) {
      sign_in_by_form(tab, "di", "a-password")
      expect not tab.screen().contains("A fine ending.")
      expect_blank(tab, talk)
      tab.type(advice, "Louder.")
      sign_out(tab)
    }

    sign_in_by_form(
      tab,
      "bo",
      if ending is :new_password { "another-password" } else { "a-password" },
    )
    if ending is :signs_out { return expect_blank(tab, talk) }
    tab.visit("/talks/{talk}")
    expect_to_hand_it_in(tab)
  })
}

fn end_sign_in(tab: BrowserTab, bo_id: Str, ending: Ending) {
  match ending {
    :signs_out => sign_out(tab)
    :runs_out => move_clock(sign_in_lasts)
    :new_password =>
      signed_in("bo").send(Server.account.change_password("a-password", "another-password"))
    :reset_here => {
      wait(10m)  // No other link is mailed so soon after his invitation.
      since = checkpoint()
      anonymous().send(Server.reset.send_link("bo@example.com"))
      tab.visit("/reset#{mailed_code("bo", since)}")
      tab.type("Password", "a-password")
      tab.click("Set password")
      tab.click("Sign in with it")
    }
    :disabled_for_a_while => {
      admin = signed_in("admin")
      for is_disabled in [true, false] {
        admin.send(Server.people.set_disabled(bo_id, is_disabled))
      }
    }
  }
}

fn hand_over(tab: BrowserTab, handover: Handover) -> BrowserTab {
  match handover {
    :left_open => {
      tab.hide()
      tab.show()
      wait(15s)
    }
    :reloaded => tab.reload()
    :closed => {
      address = tab.address()
      tab.close()
      return open_tab(address)
    }
  }

  tab
}
