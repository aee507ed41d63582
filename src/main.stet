// A desk where teams triage the mutants that survive their tests. Any number of servers can share
// the database. NOTES.md lists the rules that must always hold.
import cores
import settings
import system
import server/account
import server/config
import server/db { Db }
import server/http
import server/session
import server/session_sql
import ./access { Member, Owner, Uploader }
import ./accounts
import ./build_keys
import ./database
import ./intake
import ./queries
import ./results
import ./runs
import ./teams
import ./turns
import ./verdicts

// **A team's rows are only changed for a caller who was admitted in the same transaction,** which
// has therefore locked the team. Only these and `start_team` let a statement write to them.
claim before access.team_for_upload(by) inside db.change { is_admitted_uploader(by) }
claim before access.runs_for_upload(by) inside db.change { is_admitted_uploader(by) }
claim before access.mutants_for_upload(by) inside db.change { is_admitted_uploader(by) }
claim before access.editable_mutants(by) inside db.change { is_admitted(by) }
claim before access.editable_marks(by) inside db.change { is_admitted(by) }
claim before access.own_queries(by) inside db.change { is_admitted(by) }
claim before access.delete_query(_, by, _) inside db.change { is_admitted(by) }
claim before access.remove_person(_, by, _) inside db.change { is_admitted(by) }
claim before access.delete_run(_, by, _) inside db.change { is_admitted_owner(by) }
claim before access.editable_seats(by) inside db.change { is_admitted_owner(by) }
claim before access.key_rights(by) inside db.change { is_admitted_owner(by) }
claim before access.revoke_key(_, by, _) inside db.change { is_admitted_owner(by) }

spec fn is_admitted_uploader(uploader: Uploader) -> Bool {
  any Uploader.admit(_, _, _) returned admitted { identical(admitted, uploader) }
}

spec fn is_admitted(member: Member) -> Bool {
  any Member.admit(_, _, _) returned admitted { identical(admitted, member) }
}

spec fn is_admitted_owner(owner: Owner) -> Bool {
  any Owner.admit(_, _, _) returned admitted { identical(admitted, owner) }
}

fn add_routes(edit router: http.Router<Text>) {
  // **All but three routes need a session or a key.**
  claim before http.Router.adds(_, route, _) {
    route.entry is :credential
      or route.text == "POST /accounts"
      or route.text == "POST /login"
      or route.text == "GET /healthz"
  }

  accounts.add_routes(edit router)
  teams.add_routes(edit router)
  build_keys.add_routes(edit router)
  intake.add_routes(edit router)
  runs.add_routes(edit router)
  verdicts.add_routes(edit router)
  queries.add_routes(edit router)
  results.add_routes(edit router)
  router.health("/healthz", () => true)
}

// HOSTS lists the names that the server answers to, and DATABASE_URL names the database.
pub fn main() {
  system.private_file_modes()
  host = settings.host("HOST") else "127.0.0.1"
  port = settings.port("PORT") else 8080
  http_config = http.Config { max_body: 65_536, time_limit: turns.max_wait }
  http_config.validate(host)  // Check the settings first, since a migration can't be undone.

  account.reserve_hash_memory()
  session.bearer_only()

  // At this level, admitting a caller to a team locks the team, so its writes take turns. A large
  // upload then waits for a verdict, where a serializable one would conflict and start again.
  var opened = db.open_from_settings(db.all_read_committed())
  opened.migrate<database.Migrations>()

  // An upload or a page may compute for 5 s between statements, and a busy machine stretches that.
  opened.idle_transaction_timeout = 30s

  cores.each(config.core_count(port), _ => {
    with Db = opened, session.Sessions = session_sql.in_db() {
      http.serve(
        host,
        port,
        http_config,
        accounts.sign_in,
        http.json_errors,
        add_routes,
        order: turns.TakeTurns {},
      )
    }
  })
}
