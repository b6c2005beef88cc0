import test_tabs { css }
import server/scenarios { becomes_true }
import ./main { play }
import ./scenes { new_club }

with scenarios

test "a speaker's streaks move when a talk is closed, and no sooner" with test_tabs {
  play(() => {
    club = new_club()
    _ = club.give_talk([:present])
    _ = club.give_talk([:absent])
    talk = club.open()
    _ = club.bo.send(club.card(talk, :absent, :not_noticed, tip: "Keep those pauses."))
    tab = club.ann.open_tab("/habits")
    expect tab.texts(css(".streak")) == ["1 of 3 clean talks", "0 of 3 clean talks"]
    expect tab.texts(css(".verdict")) == ["Clean", "Slipped"]
    expect tab.count(css(".quote")) == 0

    club.close(talk)
    expect becomes_true(15s, () => tab.count(css(".pip.earned")) == 2)
    expect tab.texts(css(".streak")) == ["2 of 3 clean talks", "0 of 3 clean talks"]
    expect tab.texts(css(".verdict")) == ["Clean", "Not counted"]
    expect tab.texts(css(".quote > *")) == ["Keep those pauses.", "bo"]
  })
}
