// A ride dispatch service that alternates between two matching policies, by zone and time.

import cores
import settings
import system
import server/auth
import server/config
import server/http
import server/members
import server/saved_state
import ./access { Role }
import ./accounts
import ./allowance
import ./clock_watch
import ./dispatch
import ./drivers
import ./privacy
import ./record_list
import ./results
import ./rides
import ./state { database }
import ./trials
import ./zones

fn add_routes(edit router: http.Router<Text>) {
  accounts.add_routes(edit router)
  zones.add_routes(edit router)
  trials.add_routes(edit router)
  results.add_routes(edit router)
  record_list.add_routes(edit router)
  rides.add_routes(edit router)
  drivers.add_routes(edit router)
  dispatch.add_jobs(edit router)
  router.background(clock_watch.run)
  router.health("/healthz", () => true)
}

fn sign_in(request: http.SignInRequest) -> auth.SignIn<Text> {
  members.identify_caller(request, database.members())
}

fn main() {
  system.private_file_modes()  // so that this machine's other users can't read what it saves
  host = settings.host("HOST") else "127.0.0.1"
  port = settings.port("PORT") else 8080
  http_config = http.Config {
    max_body: 65_536,
    logged_params: ["id"],  // The log shows each write's :id, so it mustn't be a secret.
    staff_role: Int(Role.economist),
  }

  // Check the settings first, since opening the data may upgrade it, and that can't be undone.
  http_config.validate(host)
  ride_limit = allowance.limit_from_env()
  with saved_state.Store = database.open(), settings.Given = settings.give(ride_limit) {
    members.add_admin_from_env("ADMIN_NAME", "ADMIN_PASSWORD", database, role: Int(Role.admin))
    cores.each(config.core_count(port), _ => {
      http.serve(
        host,
        port,
        http_config,
        sign_in,
        http.coded_errors,
        add_routes,
        store: database.upkeep(),
      )
    })
  }
}
