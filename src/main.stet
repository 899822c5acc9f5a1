// Starts the server, which embeds the built page. Its settings are HOST, PORT, HOSTS, DATA,
// STET_BEHIND_PROXY, ADMIN_EMAIL, ADMIN_PASSWORD, CALLS_PER_SECOND and those in mail_settings.stet.

import cores
import settings
import system
import server/backend
import server/built_page
import server/compression
import server/config
import server/earlier_pages
import server/http
import server/private_rows
import server/saved_state
import ./access
import ./account
import ./bars
import ./labels
import ./people
import ./routes
import ./secrecy  // Importing it also makes its proofs part of the program.
import ./server_turns
import ./state { database }

// Nothing else can look inside a saved order.
claim never uses private_rows.read_as except [access.order_at, access.own_order]
claim never uses private_rows.Private.read_for_index
claim never uses saved_state.Tx.act_for except [server_turns.take_turn]

// Sealed orders can be compared, and there are only eight, so nothing else may seal a guess.
claim never uses private_rows.Private.new except [state.State.deal, state.State.swap_order]
claim never uses state.State.deal except [bars.Deal.save]
claim never uses state.State.swap_order except [secrecy.swap_if_secret]

// A bare name can't tell namesakes apart, so a workshop's routes have to use its labels.
claim never uses account.name_of except [account.my_name, people.list, labels.in_workshop]

fn main() {
  system.private_file_modes()  // so that this machine's other users can't read what it saves
  host = settings.host("HOST") else "127.0.0.1"
  port = settings.port("PORT") else 8080
  routes.config().validate(host)  // so that a bad setting stops it before it upgrades the data
  var page = built_page.load()
  with saved_state.Store = database.open(state.store_options) {
    // After a deploy, a returning visitor then downloads only what has changed in the scripts.
    earlier_pages.remember(edit page, database.upload_folder().path)
    people.add_first_admin()

    // Up to four cores serve requests. They share what's provided above, and each has its own
    // copy of anything that's created inside this call (stet doc SERVICE.cores).
    cores.each(config.core_count(port), _ => {
      http.serve(
        host,
        port,
        routes.config(),
        routes.identify,
        backend.error_response,
        store: database.upkeep(),
        router => {
          routes.add(edit router)

          router.public_page("GET /*", page)
          router.health("/healthz", () => true)
        },
        order: compression.Gzipped(),
      )
    })
  }
}
