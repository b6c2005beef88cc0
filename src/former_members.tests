// Someone who is a newcomer again may take any name, so theirs isn't shown.
import test_tabs { css }
import server/scenarios { becomes_true, kill, start }
import ./chairing
import ./main { play }
import ./people
import ./reports
import ./scene_people { id_of, rename, signed_in }
import ./scenes { new_club }
import ./talks

with scenarios

test "a former member's talks, tips and advice aren't signed until they're let in again"
    with test_tabs {
  play(() => {
    (club, admin) = (new_club(), signed_in("admin"))
    talk = club.open()
    _ = club.bo.send(club.card(talk, :present, :present, tip: "Hopeless.", advice: "Give up."))
    _ = club.di.send(club.card(talk, :absent, :absent, advice: "Go on."))
    club.close(talk)
    _ = club.cleo.send(Server.chairing.open(club.bo_id, "Tides"))

    tab = club.ann.open_tab("/advice")
    admin.send(Server.people.set_role(club.bo_id, :newcomer))
    expect rename(club.bo, "Cleo").status() == 200
    expect becomes_true(1s, () => {
      tab.texts(css("figcaption")) == ["A former member", "di", "A former member · Rushing"]
    })

    kill()
    start([])
    admin.send(Server.people.set_role(club.bo_id, :newcomer))
    for address in ["/", "/talks", "/talks/{talk}", "/habits/{club.rushing}"] {
      tab.visit(address)
      expect tab.screen().contains("A former member") and not tab.screen().contains("Cleo")
    }

    expect rename(club.bo, "Bo").status() == 200
    admin.send(each(Server.people.let_in(club.bo_id), Server.people.set_role(club.bo_id, :chair)))
    tab.visit("/advice")
    expect tab.texts(css("figcaption")) == ["Bo", "di", "Bo · Rushing"]
    expect club.di.send(Server.talks.open_now())[0].speaker == "Bo"
  })
}

test "someone who is only demoted or disabled keeps their name on their advice" {
  play(() => {
    (club, admin) = (new_club(), signed_in("admin"))
    talk = club.open()
    _ = club.cleo.send(club.card(talk, :absent, :absent, advice: "Go on."))
    club.close(talk)
    admin.send(Server.people.set_role(club.cleo_id, :member))
    admin.send(Server.people.set_disabled(club.cleo_id, true))
    expect club.ann.send(Server.reports.mine(none)).reports[0].advice[0].author == "cleo"
  })
}

test "an invitation can still be withdrawn once its guest has been made a newcomer" {
  play(() => {
    admin = signed_in("admin")
    admin.send(Server.people.invite("fay", "fay@example.com", :member))
    id = id_of(admin, "fay")
    admin.send(Server.people.set_role(id, :newcomer))
    admin.send(Server.people.withdraw(id))
    expect admin.send(Server.people.list()).size == 1
  })
}
