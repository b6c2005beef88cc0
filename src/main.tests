// Scenes run the real main on a simulated network, disk and clock.
import server/scenarios
import ./old_data { save_old_data, save_unindexed_cards }
import ./scene_people { mailed_code }
import ./scenes { new_club }  // so that stet eval has it

// Starts the server and runs a scene.
pub fn play(scene: fn()) { scenarios.run(main, settings: scene_settings(), scene) }

// The same, on what `save_old_data` saves. The scene is passed the code of each invitation.
pub fn play_on_old_data(
  people: [(Text, Text)],
  has_talks: Bool = false,
  has_unindexed_cards: Bool = false,
  scene: fn([Text]),
) {
  scenarios.run(
    () => upgrade_from(people, has_talks, has_unindexed_cards),
    autostart: false,
    settings: scene_settings(),
    () => {
      since = scenarios.checkpoint()
      scenarios.start([])
      scene(people.map(((address, _)) => mailed_code(address, since)))
    },
  )
}

// To restart without saving the old data again, a scene calls `start(["upgraded"])`.
fn upgrade_from(people: [(Text, Text)], has_talks: Bool, has_unindexed_cards: Bool) -> u8 {
  if not Env.args().has("upgraded") {
    save_old_data(people, has_talks) catch e { panic("{e}") }
    if has_unindexed_cards {
      save_unindexed_cards() catch e { panic("{e}") }
    }
  }

  main()
}

// Put any settings that the server needs here, as in "LIMIT=5".
fn scene_settings() -> List<Text> {
  [
    "ADMIN_EMAIL=admin@example.com",
    "ADMIN_PASSWORD=a-password",
    "SMTP={scenarios.mail_relay_address("smtp")}",
    "MAIL_FROM=app@example.com",
    "SITE_URL=https://app.example",
  ]
}
