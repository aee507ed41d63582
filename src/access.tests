import keys { FakeKeys }
import server/access_test { Customer }
import server/scenarios
import server/test_db
import ./helpers { file_of, new_desk, query_of, upload_of, with_server }

with scenarios
with Keys, KeyChecks = FakeKeys.with_keys([("DATABASE_URL", "".bytes)])

fn set_up_team(name: Str) -> Customer {
  desk = new_desk(name)
  team = desk.path.trim_prefix("/teams/")

  // The test can only tell whose an id is if the teams' ids are different.
  helpers.change_database("""
    update team set (last_run_id, last_mutant_id) =
      (select count(*) * 1000, count(*) * 100000 from team)
    where id = {team}
    """) catch _ {
    panic("the ids couldn't be moved")
  }

  (reviewer, spare) = (desk.join("{name}-reviewer"), desk.join("{name}-spare", "owner"))
  (machine, _) = desk.add_key()
  (spare_machine, spare_key) = desk.add_key()

  body = upload_of([file_of(["a < b", "c < d"], "{name}.c")], "{name}-commit")
  _ = spare_machine.post("{desk.path}/runs", body)
  run = machine.post("{desk.path}/runs", body).int_at("id")
  _ = desk.mark(reviewer, desk.mutants(run)[0], :ignored, "{name}'s note")

  shared_query =
    desk.save_query(desk.owner, query_of("line > 0", is_shared: true, name: "{name}'s list"))
  _ = desk.save_query(desk.owner, query_of("line > 1", name: "{name}'s private list"))
  page = reviewer.get("{shared_query}/results?run={run}&limit=1")
  _ = reviewer.get("{shared_query}/results?run={run}&after={page.text_at("next")}")
  _ = reviewer.get("{shared_query}/results.csv?run={run}")

  _ = desk.upload_to("{name}-pr", [], is_partial: true)
  _ = desk.upload_to("{name}-next", [], from: "{name}-pr", is_partial: true)
  for path in ["{desk.path}/runs", "{shared_query}/results", "{shared_query}/results.csv"] {
    _ = reviewer.get("{path}?branch={name}-pr")
  }

  Customer {
    people: [desk.owner, reviewer, machine],
    never_sees: [
      ([reviewer, machine], "select name from saved_query where name like '%private list'"),
    ],
    never_changes: [
      ([reviewer, machine], "select * from st_seat where tenant = {team} and role <> 'reviewer'"),
      ([machine], "select * from mark"),
    ],
    refused: [
      (reviewer, "/teams/:team/keys/*"),
      (reviewer, "DELETE /teams/:team/runs/*"),
      (machine, "GET PUT PATCH DELETE /* except /healthz"),
      (machine, "POST /* except /teams/:team/runs /accounts /login"),
    ],
    leavers: [
      (spare, desk.owner.new_request("DELETE", desk.member_path("{name}-spare"), "")),
      (spare_machine, desk.owner.new_request("DELETE", spare_key, "")),
    ],
  }
}

// This finds each route by itself, including any that's added later.
test "each route keeps teams apart" {
  set_time_limit(10m)

  // An account isn't any one team's, so a team can add someone who's already in another.
  exceptions: List<access_test.Exception> = [:shared_input("POST /teams/:team/members", "name")]
  access_test.run(with_server, set_up_team, exceptions, read_rows: test_db.rows)
}
