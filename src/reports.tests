import test_tabs { css }
import server/scenarios { becomes_true }
import ./main { play }
import ./scenes { new_club }

with scenarios

test "the speaker's screen turns into their report when the talk is closed" with test_tabs {
  play(() => {
    club = new_club()
    talk = club.open()
    _ = club.bo.send(club.card(talk, :absent, :present, tip: "Good pauses.", advice: " "))
    _ = club.di.send(club.card(talk, :absent, :absent, advice: "Open with the story."))
    _ = club.cleo.send(club.card(talk, :present, :not_noticed))
    tab = club.ann.open_tab("/talks/{talk}")
    expect tab.count(css(".tally")) == 0

    club.close(talk)
    expect becomes_true(15s, () => tab.texts(css(".verdict")) == ["Clean", "Tied"])
    expect tab.texts(css("li:first-child .tally span"))
      == ["2 absent", "1 present", "0 not noticed"]
    expect tab.texts(css("li:last-child .tally span")) == ["1 absent", "1 present", "1 not noticed"]
    expect tab.attribute(css("li:first-child .tally-bar"), "viewBox") == "0 0 3 1"
    expect tab.attribute(css("li:first-child rect.absent"), "width") == "2"
    expect tab.attribute(css("li:first-child rect.present"), "x") == "2"
    expect tab.attribute(css("li:first-child rect.present"), "width") == "1"
    expect tab.texts(css(".streak")) == ["1 of 3 clean talks", "0 of 3 clean talks"]
    expect tab.texts(css("li:first-child .quote > *")) == ["Good pauses.", "bo"]
    expect tab.texts(css(".quotes .quote > *")) == ["Open with the story.", "di"]
    expect club.cleo.send(Server.reports.for_talk(talk)) is none
  })
}

test "only the talk that cured a habit says so, and earlier ones keep their streaks"
    with test_tabs {
  play(() => {
    club = new_club()
    given = List.filled_by(3, _ => club.give_talk([:absent]))
    tab = club.ann.open_tab("/talks/{given[1]}")
    expect tab.is_visible("2 of 3 clean talks") and tab.count(css(".celebration")) == 0
    tab.visit("/talks/{given[2]}")
    expect tab.texts(css(".celebration strong")) == ["Rushing: cured!"]
  })
}

test "the advice screen has a speaker's closed talks, newest first and ten at a time"
    with test_tabs {
  play(() => {
    club = new_club()
    for number in 1..=10 { _ = club.give_talk([], title: "Talk {number}") }
    talk = club.open(title: "Talk 11")
    _ = club.bo.send(club.card(talk, :absent, :present, tip: "Good pauses.", advice: "Smile."))
    club.close(talk)
    _ = club.open(title: "Talk 12")

    tab = club.ann.open_tab("/advice")
    expect tab.texts(css("h2")) == List.filled_by(10, i => "Talk {11 - i}")
    expect tab.texts(css(".quote > *")) == ["Smile.", "bo", "Good pauses.", "bo · Rushing"]
    expect tab.texts(css(".verdict"))[..3] == ["Clean", "Slipped", "Not counted"]
    expect tab.is_visible("Mar 1, 2027 · 1 card")
    tab.click("Earlier talks")
    expect tab.texts(css("h2")) == ["Talk 1"]
    expect club.bo.open_tab("/advice").has_text(css(".empty"), "After your first talk")
  })
}
