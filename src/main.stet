// A desk where teams triage the mutants that survive their tests. Any number of copies can share
// the database. NOTES.md lists the rules that must always hold.
import cores
import settings
import system
import server/account
import server/config
import server/db { Db }
import server/http
import server/session
import server/session_sql
import ./accounts
import ./build_keys
import ./database
import ./queries
import ./results
import ./runs
import ./teams
import ./verdicts

fn add_routes(edit router: http.Router<Text>) {
  accounts.add_routes(edit router)
  teams.add_routes(edit router)
  build_keys.add_routes(edit router)
  runs.add_routes(edit router)
  verdicts.add_routes(edit router)
  queries.add_routes(edit router)
  results.add_routes(edit router)
  router.health("/healthz", () => true)
}

// HOSTS lists the names that the server answers to, and DATABASE_URL names the database.
pub fn main() {
  system.private_file_modes()
  host = settings.host("HOST") else "127.0.0.1"
  port = settings.port("PORT") else 8080
  http_config = http.Config { max_body: 65_536 }
  http_config.validate(host)  // Check the settings first, since a migration can't be undone.

  account.reserve_hash_memory()
  session.bearer_only()

  // At this level, admitting a caller to a team locks the team, so its writes take turns. A large
  // upload then waits for a verdict, where a serializable one would conflict and start again.
  var opened = db.open_from_settings(db.all_read_committed())
  opened.migrate<database.Migrations>()

  cores.each(config.core_count(port), _ => {
    with Db = opened, session.Sessions = session_sql.in_db() {
      http.serve(host, port, http_config, accounts.sign_in, http.json_errors, add_routes)
    }
  })
}
