import test_tabs { BrowserTab, css }
import server/scenarios { becomes_true, wait }
import ../share/streaks { Mark }
import ./main { play }
import ./scene_pages { column }
import ./scenes { new_club }

with scenarios

test "a speaker's streaks move when a talk is closed, and no sooner" with test_tabs {
  play(() => {
    club = new_club()
    _ = club.give_talk([:present])
    _ = club.give_talk([:absent])
    talk = club.open()
    _ = club.bo.send(club.card(talk, :absent, :not_noticed, tip: "Keep those pauses."))
    tab = club.ann.open_tab("/habits")
    expect tab.texts(css(".streak")) == ["1 of 3 clean talks", "0 of 3 clean talks"]
    expect tab.texts(css(".verdict")) == ["Clean", "Slipped"]
    expect tab.count(css(".quote")) == 0

    club.close(talk)
    expect becomes_true(15s, () => tab.count(css(".pip.earned")) == 2)
    expect tab.texts(css(".streak")) == ["2 of 3 clean talks", "0 of 3 clean talks"]
    expect tab.texts(css(".verdict")) == ["Clean", "Not counted"]
    expect tab.texts(css(".quote > *")) == ["Keep those pauses.", "bo"]
    tab.click("Meeting")
    expect tab.texts(css(".reminder .streak")) == ["2 of 3 clean talks", "0 of 3 clean talks"]
  })
}

test "a habit's screen follows it through every talk to its cure" with test_tabs {
  play(() => {
    club = new_club()
    _ = club.give_talk([:absent], title: "One")
    _ = club.give_talk([:present, :present, :absent], title: "Two")
    _ = club.give_talk([:absent, :absent, :absent], title: "Three")
    _ = club.give_talk([:not_noticed], title: "Four")
    _ = club.give_talk([:absent, :present, :absent], title: "Five")
    wait(48h)
    _ = club.give_talk([:absent, :not_noticed, :not_noticed], title: "Six")

    tab = club.ann.open_tab("/habits")
    expect tab.texts(css(".habit h3")) == ["Staring at notes"]
    expect tab.is_visible("Cured on Mar 3, 2027, after 6 talks")
    tab.click("Rushing")
    expect tab.texts(css(".streak")) == ["Cured!"]
    expect column(tab, 1) == "Six, Five, Four, Three, Two, One"
    expect column(tab, 3) == "Clean, Clean, Not counted, Clean, Slipped, Clean"
    expect column(tab, 4) == "1, 2, 0, 3, 1, 1"
    expect column(tab, 5) == "0, 1, 0, 0, 2, 0"
    expect column(tab, 6) == "2, 0, 1, 0, 0, 0"
    expect column(tab, 7) == "3, 2, 1, 1, 0, 1"

    // The chart runs from the oldest talk, and three marks make its longest bar.
    expect bar_heights(tab, "absent") == "24, 24, 72, 0, 48, 24"
    expect bar_heights(tab, "present") == "0, 48, 0, 0, 24, 0"
    expect tab.texts(css(".marks-chart .absent text")).join(", ") == "1, 1, 3, 0, 2, 1"
    expect tab.texts(css(".marks-chart .present text")).join(", ") == "0, 2, 0, 0, 1, 0"
    expect club.cleo.open_tab(tab.address()).has_text(css("h1"), "You have no such habit.")
  })
}

test "a cure is dated by when its talk was opened, however late that's closed" with test_tabs {
  play(() => {
    club = new_club()
    for _ in 0..2 { _ = club.give_talk([:absent]) }
    talk = club.open()
    wait(72h)
    _ = club.bo.send(club.card(talk, :absent, :present))
    club.close(talk)
    expect club.ann.open_tab("/habits").is_visible("Cured on Mar 1, 2027, after 3 talks")
  })
}

test "a stubborn habit's chart has its last ten talks, and its newest tips come first"
    with test_tabs {
  play(() => {
    club = new_club()
    tab = club.ann.open_tab("/habits/{club.rushing}")
    expect tab.is_visible("No talk has counted toward this habit yet.")
    for number in 1..=11 {
      (talk, mark) = (club.open(), if number == 11 { Mark.absent } else { Mark.present })
      _ = club.bo.send(club.card(talk, mark, :present, tip: "Tip {number}"))
      club.close(talk)
    }

    tab.reload()
    expect bar_heights(tab, "absent") == "0, 0, 0, 0, 0, 0, 0, 0, 0, 72"
    expect tab.texts(css("blockquote")) == List.filled_by(11, i => "Tip {11 - i}")
  })
}

fn bar_heights(tab: BrowserTab, mark: Str) -> Text {
  heights = List.filled_by(tab.count(css(".marks-chart li")), i => {
    tab.attribute(css(".marks-chart li:nth-child({i + 1}) .{mark} rect"), "height") else ""
  })

  heights.join(", ")
}
