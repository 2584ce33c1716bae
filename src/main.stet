// A blind challenge: teams predict the shapes of molecules whose measurements are withheld.

import cores
import settings
import system
import server/auth
import server/config
import server/http
import server/members
import server/private_rows
import server/saved_state
import ./access
import ./accounts
import ./arrivals { Arrivals }
import ./closing
import ./curators
import ./downloads
import ./entries
import ./proofs/privacy
import ./refusals
import ./results
import ./rounds
import ./state { curator_role, database }
import ./targets

// Sealed rows are opened only by these functions, each of which says for whom. The rules only count
// the positions in a row that's being saved.
claim never uses private_rows.read_as except [
  access.measurement_for_curator,
  access.revealed_measurement,
  access.own,
  access.entries_to_score,
  state.State.rules,
]

fn add_routes(edit router: http.Router<Text>) {
  accounts.add_routes(edit router)
  rounds.add_routes(edit router)
  targets.add_routes(edit router)
  downloads.add_routes(edit router)
  entries.add_routes(edit router)
  results.add_routes(edit router)
  closing.add_jobs(edit router)
  router.health("/healthz", () => true)
}

fn sign_in(request: http.SignInRequest) -> auth.SignIn<Text> {
  members.identify_caller(request, database.members())
}

fn main() {
  system.private_file_modes()  // so that this machine's other users can't read what it saves
  host = settings.host("HOST") else "127.0.0.1"
  port = settings.port("PORT") else 8080
  retiring = settings.text("RETIRE_CURATOR")
  http_config = http.Config { max_body: 65_536, staff_role: curator_role }

  // Check the settings first, since opening the data may upgrade it, and that can't be undone.
  http_config.validate(host)
  with saved_state.Store = database.open(), Arrivals = arrivals.Counter() {
    curators.update(retiring)
    cores.each(config.core_count(port), _ => {
      http.serve(
        host,
        port,
        http_config,
        sign_in,
        refusals.respond,
        add_routes,
        store: database.upkeep(),
      )
    })
  }
}
