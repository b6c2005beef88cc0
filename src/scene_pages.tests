// Steps and questions that several files' scenes use on a page.
import test_tabs { BrowserTab, css }
import server/scenarios { checkpoint }
import ./scene_people { mailed_code }

pub fn join_by_form(tab: BrowserTab, name: Str) {
  tab.click("Create an account")
  tab.type("Email", "{name}@example.com")
  tab.type("Name", name)
  tab.type("Password", "a-password")
  since = checkpoint()
  tab.click("Join")
  tab.type("Code", mailed_code(name, since))
  tab.click("Join")
}

pub fn sign_in_by_form(tab: BrowserTab, name: Str, password: Str) {
  tab.type("Email", "{name}@example.com")
  tab.type("Password", password)
  tab.click("Sign in")
}

// On a card for one of Ann's talks.
pub fn mark_both_habits(tab: BrowserTab) {
  tab.click("Rushing: Absent")
  tab.click("Staring at notes: Present")
}

// One column of a table, counting from 1.
pub fn column(tab: BrowserTab, number: Int) -> Text {
  tab.texts(css("tbody tr > :nth-child({number})")).join(", ")
}
