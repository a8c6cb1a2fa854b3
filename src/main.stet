// A coordinator that settles disputed draughts positions. NOTES.md lists what must always hold, and
// README.md says what's proved and what's only tested.

import cores
import settings
import system
import server/config
import server/http
import server/saved_state
import server/slots
import ./access
import ./claims
import ./disputes
import ./positions
import ./proof_pages
import ./reports
import ./state { analyst_role, database }
import ./tallies
import ./workers

fn add_routes(edit router: http.Router<Text>) {
  claims.add_routes(edit router)
  disputes.add_routes(edit router)
  positions.add_routes(edit router)
  proof_pages.add_routes(edit router)
  reports.add_routes(edit router)
  tallies.add_routes(edit router)
  workers.add_routes(edit router)
  router.health("/healthz", () => true)
}

fn main() {
  system.private_file_modes()  // so that this machine's other users can't read what it saves
  host = settings.host("HOST") else "127.0.0.1"
  port = settings.port("PORT") else 8080
  analysts = config.tokens_from_env("ANALYST_TOKENS")
  http_config = http.Config {
    max_body: 65_536,
    memory: 512 << 20,  // A request holds its dispute's whole graph.
    staff_role: analyst_role,
  }

  // Check the settings first, since opening the data may upgrade it, and that can't be undone.
  http_config.validate(host)
  with saved_state.Store = database.open(), slots.Slots = slots.SlotTable.new() {
    cores.each(config.core_count(port), _ => {
      http.serve(
        host,
        port,
        http_config,
        request => access.sign_in(analysts, request),
        http.coded_errors,
        add_routes,
        store: database.upkeep(),
      )
    })
  }
}
