import error
import keys { FakeKeys }
import sql
import server/scenarios
import server/test_db
import ./helpers { Desk, change_database, file_of, new_desk, sign_up, with_server }
import ./main

with scenarios
with Keys, KeyChecks = FakeKeys.with_keys([("DATABASE_URL", "".bytes)])

// The proof that a verdict lands on at most one mutant relies on the second of these.
test "the database refuses an identity, or a verdict, on two mutants of one run" {
  with_server(() => {
    desk = new_desk()
    run = desk.upload([file_of(["a < b", "c < d"])])
    expect desk.mark(desk.owner, desk.mutants(run)[0], :ignored).status() == 200

    expect change_database("update mutant set identity = 'same'") fails error.Error {
      code: "23505",
      ..,
    }

    expect change_database("update mutant set mark_id = (select id from mark)") fails error.Error {
      code: "23505",
      ..,
    }

    expect desk.verdicts(run) == [:ignored, :untriaged]
  })
}

// Run 3 and its mutant were deleted.
const old_rows: Sql = """
  insert into team values ('tenant:old', 'Old');
  insert into run (team_id, commit, mutants, survivors)
    select 'tenant:old', 'old', 1, 1 from generate_series(1, 3);
  insert into mark (team_id, verdict, note, reviewer) values ('tenant:old', 'ignored', '', 'ann');
  insert into mutant (
      team_id, run_id, first_run_id, mark_id, identity,
      file, line, operator, original, replacement, outcome)
    select team_id, id, 1, 1, '9222a30aabecca5dac676f4641630a44-0', 'a.c', 1, 'boundary', '<', '<=', 'survived'
    from run order by id;
  delete from run where id = 3
  """

test "a team from before ids were its own keeps them, and its verdicts go on being carried" {
  test_db.run(main.main, Migrations.steps[..11], inserts: [old_rows], scene: () => {
    desk = Desk { owner: sign_up("ann"), path: "/teams/tenant:old" }
    change_database(
      "insert into st_seat (tenant, who, role) select 'tenant:old', id, 'owner' from st_member"
    )

    expect desk.upload([file_of(["a < b"], "a.c")]) == 4
    expect [1, 2, 4].flat_map(run => desk.mutants(run)).map(m => (m.id, m.verdict))
      == [(1, :ignored), (2, :ignored), (4, :ignored)]
  })
}
