import tasks
import test_tabs { css }
import server/scenarios
import ./people { admitted }
import ./main { play }

with scenarios

test "a member chooses three habits, and then has no room for more" with test_tabs {
  play(() => {
    ann = admitted("ann")
    tab = ann.open_tab("/habits")
    for suggestion in ["Rushing", "Staring at notes"] {
      tab.click("Choose a habit")
      tab.click(suggestion)
      tab.click("Start practicing")
    }

    tab.click("Choose a habit")
    tab.type("Habit", "Jingling keys")
    tab.click("Start practicing")
    expect tab.texts(css(".habit h3")) == ["Rushing", "Staring at notes", "Jingling keys"]
    expect not tab.is_visible("Choose a habit")
    expect ann.send(Server.habits.choose("Swaying", "")) fails e
      and e.message.contains("already practicing three")
  })
}

test "a blank or repeated habit is explained, and what was typed stays" with test_tabs {
  play(() => {
    ann = admitted("ann")
    _ = ann.send(Server.habits.choose("Rushing", ""))
    tab = ann.open_tab("/habits")
    tab.click("Choose a habit")
    tab.type("Habit", " ")
    tab.click("Start practicing")
    expect tab.is_visible("Name the habit in up to 50 characters.")
    tab.type("Habit", " RUSHING ")
    tab.click("Start practicing")
    expect tab.is_visible("You're already practicing that.") and tab.value("Habit") == " RUSHING "
  })
}

test "of five habits that are chosen at once, three are kept" {
  play(() => {
    simulate(only: [], () => {
      ann = admitted("ann")
      replies = tasks.map_index(5, i => ann.post_call(Server.habits.choose("Habit {i}", "")))
      expect replies.count(reply => reply.status() == 200) == 3
      expect ann.send(Server.habits.mine()).size == 3
    })
  })
}
