// A half-written card is its listener's alone, and only their own Sign out erases it.
import test_tabs { BrowserTab, open_tab }
import server/scenarios { wait }
import ./account { sign_in_by_form, signed_in }
import ./main { play }
import ./scenes { new_club }

with scenarios, test_tabs

const sign_in_lasts = 720h
const advice = "Advice on the whole talk"

// Has Bo sign in on a device that the club shares.
fn bo_signs_in() -> BrowserTab {
  tab = open_tab("/")
  sign_in_by_form(tab, "bo", "a-password")
  tab
}

fn half_write(tab: BrowserTab, talk: Str) {
  tab.visit("/talks/{talk}")
  tab.click("Rushing: Absent")
  tab.type(advice, "A fine ending.")
}

fn expect_to_hand_it_in(tab: BrowserTab) {
  expect tab.is_checked("Rushing: Absent") and tab.value(advice) == "A fine ending."
  tab.click("Staring at notes: Present")
  tab.click("Hand in my card")
  expect tab.is_visible("Handed in. Review your card")
}

test "a half-written card is back after its listener's sign-in has run out" {
  play(() => {
    (talk, first) = (new_club().open(), bo_signs_in())
    first.close()
    wait(sign_in_lasts - 5m)
    last = open_tab("/")
    half_write(last, talk)
    last.close()
    wait(10m)

    tab = open_tab("/talks/{talk}")
    sign_in_by_form(tab, "bo", "a-password")
    expect_to_hand_it_in(tab)
  })
}

test "a half-written card is back after its listener changes their password on another device" {
  play(() => {
    (talk, tab) = (new_club().open(), bo_signs_in())
    half_write(tab, talk)
    signed_in("bo").send(Server.account.change_password("a-password", "another-password"))
    tab.reload()
    sign_in_by_form(tab, "bo", "another-password")
    expect_to_hand_it_in(tab)
  })
}
