// These measure the page, so they run in Chromium.
import calls { Edit }
import test_tabs { css }
import server/scenarios
import ./account
import ./main { play }
import ./scenes { new_club }

with scenarios, test_tabs

test "a listener's long name doesn't push a speaker's advice off their phone" {
  set_time_limit(2m)
  play(() => {
    club = new_club()
    _ = club.bo.send(Server.account.rename(Edit.of("bo", "W".repeat(100))))
    talk = club.open()
    _ = club.bo.send(club.card(talk, :absent, :absent, advice: "Smile."))
    club.close(talk)

    tab = club.ann.open_tab("/advice")
    tab.resize(390, 800)
    expect not tab.overflows_horizontally(css("main"))
  })
}
