// A service that solves press brake depths for sheet-metal shops, and learns their springback.
// NOTES.md lists the rules that must always hold, and README.md says what checks each.

import cores
import settings
import system
import server/account
import server/auth
import server/config
import server/http
import server/members
import server/private_rows
import server/saved_state
import ./access
import ./accounts
import ./bend_jobs
import ./join_code
import ./keys
import ./learned
import ./materials
import ./measurements
import ./shops
import ./springback
import ./state { database }
import ./trials
import ./workers

// A saved row can only be read for its own shop. That takes this claim and those in access.stet.
claim never uses private_rows.read_as except [
  access.viewer_for,
  access.writer_for,
  access.worker_for,
]

// Only `record` learns from a measurement, and it has the claim about slight bends.
claim never uses springback.Material.learn except [measurements.record]

// Only `join` signs shops up, and it has the claim about the join code.
claim never uses account.sign_up_with_rules except [accounts.join]
claim never uses members.add_account except [accounts.join]

fn add_routes(edit router: http.Router<Text>) {
  accounts.add_routes(edit router)
  keys.add_routes(edit router)
  shops.add_routes(edit router)
  materials.add_routes(edit router)
  bend_jobs.add_routes(edit router)
  measurements.add_routes(edit router)
  trials.add_routes(edit router)
  learned.add_routes(edit router)
  workers.start(edit router)
  router.health("/healthz", () => true)
}

fn sign_in(request: http.SignInRequest) -> auth.SignIn<Text> {
  members.identify_caller(request, database.members())
}

// HOSTS lists the names that the server answers to, and DATA is the folder for its data. If there's
// a JOIN_CODE, signing up takes it.
pub fn main() {
  system.private_file_modes()  // so that this machine's other users can't read what it saves
  host = settings.host("HOST") else "127.0.0.1"
  port = settings.port("PORT") else 8080
  admission = join_code.from_settings()

  http_config = http.Config {
    max_body: 65_536,
    logged_params: ["id"],  // The log shows each write's :id, so it mustn't be a secret.
  }

  // Check the settings first, since opening the data may upgrade it, and that can't be undone.
  http_config.validate(host)
  with saved_state.Store = database.open(),
      workers.Solvers = workers.new_solvers(),
      settings.Given = settings.give(admission) {
    cores.each(config.core_count(port), _ => {
      http.serve(
        host,
        port,
        http_config,
        sign_in,
        http.coded_errors,
        add_routes,
        store: database.upkeep(),
      )
    })
  }
}
