// Starts the server, which embeds the built page. Its settings are HOST, PORT, HOSTS, DATA,
// STET_BEHIND_PROXY, ADMIN_EMAIL, ADMIN_PASSWORD and those in mail_settings.stet.

import cores
import settings
import system
import server/backend
import server/built_page
import server/compression
import server/config
import server/earlier_pages
import server/http
import server/members
import server/private_rows
import server/saved_state
import ./access
import ./fences
import ./maps
import ./pairs
import ./patterns
import ./people
import ./privacy
import ./review
import ./routes
import ./slips
import ./state { database }

// Only these can look inside a saved estimate or finding, and their claims say for whom they do.
claim never uses private_rows.read_as except [
  access.estimate,
  access.finding,
  access.voided_estimate,
  access.voided_finding,
]

// So every fence lies between two first estimates, and a second look is never compared.
claim never uses fences.find except [access.fences_seen]

// Only these work out pairs, and their claims say that nobody but a supervisor gets any.
claim never uses patterns.pairs_in except [review.of_storm, pairs.across_storms]
claim never uses patterns.Pair.of except [patterns.pairs_in, pairs.detail]

// Slips are only found for a map to show, so no mutation is refused or altered by one.
claim never uses slips.in_storm except [maps.of_storm]

// A change of role changes what a person may see, so one function makes them all.
claim never uses members.set_role except [people.give_role]

fn main() {
  system.private_file_modes()  // so that this machine's other users can't read what it saves
  host = settings.host("HOST") else "127.0.0.1"
  port = settings.port("PORT") else 8080
  routes.config().validate(host)  // so that a bad setting stops it before it upgrades the data
  var page = built_page.load()
  with saved_state.Store = database.open(state.store_options) {
    // After a deploy, a returning visitor then downloads only what has changed in the scripts.
    earlier_pages.remember(edit page, database.upload_folder().path)
    people.add_first_admin()

    // Up to four cores serve requests. They share what's provided above, and each has its own
    // copy of anything that's created inside this call (stet doc SERVICE.cores).
    cores.each(config.core_count(port), _ => {
      http.serve(
        host,
        port,
        routes.config(),
        routes.identify,
        backend.error_response,
        store: database.upkeep(),
        router => {
          routes.add(edit router)

          router.public_page("GET /*", page)
          router.health("/healthz", () => true)
        },
        order: compression.Gzipped(),
      )
    })
  }
}
