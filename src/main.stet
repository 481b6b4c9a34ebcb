// A service that packs beekeepers' voice notes onto field officers' phones, and tracks their
// delivery. NOTES.md lists the rules that must always hold, and README.md says what checks each.

import cores
import settings
import system
import server/attachments
import server/auth
import server/config
import server/http
import server/members
import server/saved_state
import ./access
import ./accounts
import ./groups
import ./notes
import ./receipts
import ./requests
import ./retries
import ./state { database }
import ./stops
import ./trips
import ./villages

const max_audio_per_officer = 20_000_000_000

fn add_routes(edit router: http.Router<Text>) {
  accounts.add_routes(edit router)
  villages.add_routes(edit router)
  groups.add_routes(edit router)
  notes.add_routes(edit router)
  trips.add_routes(edit router)
  stops.add_routes(edit router)
  receipts.add_routes(edit router)
  requests.add_routes(edit router)
  router.health("/healthz", () => true)
}

fn sign_in(request: http.SignInRequest) -> auth.SignIn<Text> {
  members.identify_caller(request, database.members())
}

fn named_account() -> access.NamedAccount {
  name = settings.text("COORDINATOR_NAME") else return access.NamedAccount { id: none }
  access.NamedAccount { id: database.members().by_name(name)?.id }
}

// HOSTS lists the names that the server answers to, and DATA is the folder for its data.
fn main() {
  system.private_file_modes()  // so that this machine's other users can't read what it saves
  host = settings.host("HOST") else "127.0.0.1"
  port = settings.port("PORT") else 8080

  http_config = http.Config {
    max_body: 65_536,
    staff_role: access.coordinator_role,
    logged_params: ["id"],  // The log shows each write's :id, so it mustn't be a secret.
  }

  // Check the settings first, since opening the data may upgrade it, and that can't be undone.
  http_config.validate(host)
  store_options = saved_state.Options {
    ..retries.store_options(),
    files: attachments.Options { max_bytes_per_owner: max_audio_per_officer },
  }

  with saved_state.Store = database.open(store_options) {
    members.add_admin_from_env(
      "COORDINATOR_NAME",
      "COORDINATOR_PASSWORD",
      database,
      role: access.coordinator_role,
    )

    with settings.Given = settings.give(named_account()) {
      cores.each(config.core_count(port), _ => {
        http.serve(
          host,
          port,
          http_config,
          sign_in,
          http.coded_errors,
          add_routes,
          store: database.upkeep(),
        )
      })
    }
  }
}
