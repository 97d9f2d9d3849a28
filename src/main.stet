// A service that runs continuous sampling plans for factories' production lines. NOTES.md lists the
// rules that must always hold, and README.md says what checks each of them.

import cores
import settings
import system
import server/auth
import server/config
import server/http
import server/members
import server/saved_state
import server/saved_state_disk
import server/verbs
import ./accounts
import ./downloads
import ./factories
import ./lines
import ./replay
import ./reports
import ./reruns
import ./state { database }
import ./station_keys
import ./stations

// A stream's CPU limit counts from the last bytes that it sent, and a sheet may have to pass any
// number of units with nothing to send. So under any such limit, some long period would fail.
// Sheets read a batch at a time, so they share their core without one.
claim before verbs.Verbs.stream inside http.Router.any_cpu { true }

fn add_routes(edit router: http.Router<Text>) {
  accounts.add_routes(edit router)
  factories.add_routes(edit router)
  lines.add_routes(edit router)
  station_keys.add_routes(edit router)
  stations.add_routes(edit router)
  downloads.add_routes(edit router)
  reruns.add_routes(edit router)
  reports.add_routes(edit router)
  router.background(() => replay.run())
  router.health("/healthz", () => true)
}

fn sign_in(request: http.SignInRequest) -> auth.SignIn<Text> {
  members.identify_caller(request, database.members())
    .limit_by_tenant(id => station_keys.tenant_of(id))
}

// HOSTS lists the names that the server answers to, and DATA is the folder for its data.
fn main() {
  system.private_file_modes()  // so that this machine's other users can't read what it saves
  host = settings.host("HOST") else "127.0.0.1"
  port = settings.port("PORT") else 8080
  http_config = http.Config { max_body: 65_536 }

  // Check the settings first, since opening the data may upgrade it, and that can't be undone.
  http_config.validate(host)
  with saved_state.Store = saved_state_disk.open(database) {
    cores.each(config.core_count(port), _ => {
      http.serve(
        host,
        port,
        http_config,
        sign_in,
        http.coded_errors,
        add_routes,
        store: database.upkeep(),
      )
    })
  }
}
