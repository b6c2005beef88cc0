// Scenes run the real main on a simulated network, disk and clock.
import server/scenarios
import ./scene_people  // so that stet eval has its helpers
import ./scenes        // the same

// Starts the server and runs a scene.
pub fn play(scene: fn()) { scenarios.run(main, settings: scene_settings(), scene) }

// The same, for a server that's started on what `save_old_data` leaves. The scene begins by calling
// `start([])`. To restart without saving the old data again, it calls `start(["upgraded"])`.
pub fn play_upgrade<E>(save_old_data: concurrent fn() fails E, scene: fn()) {
  scenarios.run(
    () => {
      if not Env.args().has("upgraded") {
        save_old_data() catch e { panic("{e}") }
      }

      main()
    },
    autostart: false,
    settings: scene_settings(),
    scene,
  )
}

// Put any settings that the server needs here, as in "LIMIT=5".
fn scene_settings() -> List<Text> {
  [
    "ADMIN_EMAIL=admin@example.com",
    "ADMIN_PASSWORD=a-password",
    "SMTP={scenarios.mail_relay_address("smtp")}",
    "MAIL_FROM=app@example.com",
    "SITE_URL=https://app.example",
  ]
}
