// Starts the server, which embeds the built page. Its settings are HOST, PORT, HOSTS, DATA,
// STET_BEHIND_PROXY, ADMIN_EMAIL, ADMIN_PASSWORD and those in mail_settings.stet.

import cores
import settings
import system
import server/backend
import server/built_page
import server/compression
import server/config
import server/earlier_pages
import server/http
import server/members
import server/password_reset
import server/private_rows
import server/saved_state
import ./access
import ./chairing
import ./habits
import ./invitations
import ./privacy  // so that it's proved
import ./results
import ./routes
import ./standing
import ./startup
import ./state { database }

// Nothing else can look inside a saved card.
claim never uses private_rows.read_as except [
  access.own_card,
  access.cards_received,
  results.has_earned_cure,
  state.State.rules,
]

// Asked about a made-up list of talks, this would tell how any one of them had gone.
claim never uses results.has_earned_cure except [chairing.close, state.State.rules]

// A member can set aside any number of habits, so only their own list may read them all.
claim never uses state.ever_chosen except [habits.mine]

// Nobody is let in under a name that's taken, or is demoted or disabled without losing their
// invitations, each of which has a sender.
claim never uses members.set_role except [standing.give_role]
claim never uses members.disable except [standing.disable]
claim never uses password_reset.invite except [invitations.Invitation.save]

fn main() {
  system.private_file_modes()  // so that this machine's other users can't read what it saves
  host = settings.host("HOST") else "127.0.0.1"
  port = settings.port("PORT") else 8080
  routes.config().validate(host)  // so that a bad setting stops it before it upgrades the data
  var page = built_page.load()
  with saved_state.Store = database.open(state.store_options) {
    // After a deploy, a returning visitor then downloads only what has changed in the scripts.
    earlier_pages.remember(edit page, database.upload_folder().path)
    startup.add_first_admin()
    startup.record_former_members()

    // Up to four cores serve requests. They share what's provided above, and each has its own
    // copy of anything that's created inside this call (stet doc SERVICE.cores).
    cores.each(config.core_count(port), _ => {
      http.serve(
        host,
        port,
        routes.config(),
        routes.identify,
        backend.error_response,
        store: database.upkeep(),
        router => {
          routes.add(edit router)

          router.public_page("GET /*", page)
          router.health("/healthz", () => true)
        },
        order: compression.Gzipped(),
      )
    })
  }
}
