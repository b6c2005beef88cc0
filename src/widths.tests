// These measure the page, so they run in Chromium.
import test_tabs { BrowserTab, css }
import server/scenarios { TestClient }
import ./chairing
import ./habits
import ./lineup
import ./main { play }
import ./meetings
import ./people
import ./scene_people { invited, joined, rename, signed_in }
import ./scenes { new_club }

with scenarios, test_tabs

fn word(size: Int) -> Text { "W".repeat(size) }

// Resizes the tab. The page fits if it doesn't scroll sideways, and its five sections and the
// account menu are in view.
fn fits(tab: BrowserTab, width: Int, height: Int) -> Bool {
  tab.resize(width, height)
  controls = tab.bounding_boxes(css(".shell > header :is(nav a, .account)"))
  not tab.overflows_horizontally(css("html, main, .shell > header, .shell > header nav"))
    and controls.size == 6
    and controls.all(box => {
      box.width >= 24.0
        and 0.0 <= box.x
        and box.x + box.width <= F64(width)
        and 0.0 <= box.y
        and box.y + box.height <= F64(height)
    })
}

// Tries each screen at each width. The default is an upright phone.
fn expect_to_fit(reader: TestClient, addresses: [Text], widths: [Int] = [390], height: Int = 800) {
  tab = reader.open_tab("/")
  for address in addresses {
    tab.visit(address)
    expect (address, widths.filter(width => not fits(tab, width, height))) == (address, [])
  }
}

test "each screen fits a phone when every text is one word, as long as its type allows" {
  set_time_limit(2m)
  play(() => {
    var club = new_club()
    for (client, last) in [(copy club.ann, "W"), (copy club.bo, "M"), (joined("mal"), "W")] {
      expect rename(client, word(99) + last).status() == 200
    }

    club.ann.send(Server.habits.remove(club.notes))
    club.notes = club.ann.send(Server.habits.choose(word(50), word(160)))
    var closed = ""
    for _ in 0..3 {
      closed = club.open(title: word(100))
      _ = club.bo.send(club.card(closed, :present, :absent, tip: word(300), advice: word(1_000)))
      club.close(closed)
    }

    _ = club.ann.send(Server.habits.choose(word(50), word(160)))
    club.bo.send(Server.lineup.join(word(100)))
    open = club.open(title: word(100))
    expect_to_fit(club.ann, ["/", "/habits", "/habits/{club.rushing}", "/habits/{club.notes}"])
    expect_to_fit(club.ann, ["/account", "/talks/{closed}", "/advice"])
    expect_to_fit(club.bo, ["/talks/{open}", "/talks/{closed}"])
    expect_to_fit(club.cleo, ["/", "/talks", "/club", "/people"])
  })
}

test "on a phone, both of a member's numbers are in view beside the longest name" {
  set_time_limit(2m)
  play(() => {
    club = new_club()
    expect rename(club.bo, word(100)).status() == 200
    _ = club.give_talk([:absent])

    (tab, width) = (club.ann.open_tab("/club"), each(320, 390))
    expect fits(tab, width, 800) and not tab.overflows_horizontally(css(".profiles > li"))
    expect tab.texts(css(".profiles > :last-child :is(.name, .end)"))
      == [word(100), "0 talks · 1 card given"]
    numbers = tab.bounding_box(css(".profiles > :last-child .end"))
    expect numbers.x >= 0.0 and numbers.x + numbers.width <= F64(width)
  })
}

test "a meeting's screens fit a phone when every name is one word, as long as its type allows" {
  set_time_limit(2m)
  play(() => {
    club = new_club()
    for (client, last) in [(copy club.bo, "M"), (copy club.di, "W")] {
      expect rename(client, word(99) + last).status() == 200
    }

    club.meet([club.bo])
    talk = club.open(title: word(100))
    club.di.send(Server.meetings.check_in())
    for reader in [club.cleo, club.bo, club.di] {
      expect_to_fit(reader, ["/", "/talks", "/talks/{talk}"])
    }

    tab = club.cleo.open_tab("/")
    tab.resize(390, 800)
    tab.click("Close talk: {word(100)}")
    expect not tab.overflows_horizontally(css("dialog"))
  })
}

test "on a phone, with 40 in the room, the card comes before any list of people" {
  set_time_limit(2m)
  play(() => {
    club = new_club()
    club.meet([club.bo, club.di] + List.filled_by(36, i => invited("member{i}").0))
    talk = club.open()
    expect club.room().size == 40
    for reader in [club.bo, club.cleo] {
      tab = reader.open_tab("/")
      tab.resize(390, 800)
      button = tab.bounding_box("Fill in your card")
      expect button.y + button.height < 700.0  // above the bar at the bottom, with no scrolling
      expect tab.bounding_boxes(css(".room, .waiting")).all(list => list.y > button.y)
    }

    chair = club.cleo.open_tab("/talks/{talk}")
    chair.resize(390, 800)
    expect chair.bounding_box(css(".waiting")).y > chair.bounding_box("Hand in my card").y
  })
}

test "a member's own long name doesn't make the page too wide" {
  set_time_limit(2m)
  play(() => {
    club = new_club()
    expect rename(club.cleo, each("María del Carmen Fernández García", word(100))).status() == 200
    widths = [320, 768, 769, 820, 844, 1_024, 1_280]
    expect_to_fit(club.cleo, ["/", "/club", "/talks/{club.open()}"], widths: widths, height: 390)
  })
}

test "the header leaves a name out up to 992 pixels, and from there shortens a long one" {
  set_time_limit(2m)
  play(() => {
    (bo, name) = (new_club().bo, css(".account .name"))
    expect rename(bo, word(100)).status() == 200
    tab = bo.open_tab("/")
    expect fits(tab, 992, 390) and not tab.is_visible(name)
    expect tab.texts(css(".account .avatar")) == ["W"]
    expect fits(tab, 993, 390) and tab.is_visible(name)
    expect tab.overflows_horizontally(name)  // It's longer than its box, which cuts it short.
  })
}

test "every screen fits from 320 to 1,280 pixels, whatever the reader's name" {
  set_time_limit(5m)
  play(() => {
    club = new_club()
    name = each("Al", word(100), "Wm ".repeat(33), "\u{fdfd}".repeat(100))
    expect rename(club.ann, name).status() == 200
    signed_in("admin").send(Server.people.set_role(club.ann_id, :chair))
    _ = joined("mal")
    club.meet([club.bo, club.di])
    (closed, own) = (club.give_talk([:absent]), club.open())
    others = club.cleo.send(Server.chairing.open(club.bo_id, "Tides"))
    club.ann.send(Server.lineup.join("Hives"))

    // The header and the columns change shape at 768.
    widths = List.filled_by(16, i => 320 + 64 * i) + [767, 769]
    screens: List<Text> = ["/", "/habits", "/advice", "/talks", "/club", "/account", "/people"]
    talks = [closed, own, others].map(id => "/talks/{id}")
    addresses = screens + talks + ["/habits/{club.rushing}"]
    expect_to_fit(club.ann, addresses, widths: widths, height: 390)
  })
}
