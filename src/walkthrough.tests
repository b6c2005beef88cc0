// README.md's example, step by step.
import test_tabs { open_tab }
import server/scenarios { becomes_true }
import ./main { play }
import ./scene_pages { join_by_form, sign_in_by_form }

test "two people go from an empty club to a cure" with scenarios, test_tabs {
  play(() => {
    (admin, ann) = (open_tab("/"), open_tab("/", browser: "private"))
    sign_in_by_form(admin, "admin", "a-password")
    expect admin.screen().contains("Nobody is speaking.")
    join_by_form(ann, "ann")
    expect ann.is_visible("You're on the list")
    expect becomes_true(15s, () => admin.is_visible("Let ann@example.com in"))
    admin.click("Let ann@example.com in")

    expect becomes_true(15s, () => ann.is_visible("My habits"))
    for control in ["My habits", "Choose a habit", "Rushing", "Start practicing"] {
      ann.click(control)
    }

    expect ann.is_visible("0 of 3 clean talks")

    for outcome in ["1 of 3 clean talks", "2 of 3 clean talks", "Rushing: cured!"] {
      ann.click("Meeting")
      ann.type("Your next talk's title", "Bees")
      ann.click("Join the line-up")

      expect becomes_true(15s, () => admin.is_visible("Open Bees"))
      for control in ["Open Bees", "Fill in your card", "Rushing: Absent"] { admin.click(control) }
      admin.type("Advice on the whole talk", "Good pauses.")
      admin.click("Hand in my card")
      expect admin.is_visible("1 card")
      admin.click("Close talk: Bees")
      admin.click("Close it")

      scenarios.wait(15s)
      ann.click("Read your feedback on “Bees”")
      expect ann.is_visible("Clean") and ann.is_visible(outcome) and ann.is_visible("Good pauses.")
    }

    expect admin.is_visible("ann cured “Rushing”")
  })
}
