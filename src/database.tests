import error
import keys { FakeKeys }
import sql
import server/scenarios
import server/test_db
import ./helpers { Desk, change_database, file_of, new_desk, sign_up, with_server }
import ./main
import ./mutants { Verdict }

with scenarios
with Keys, KeyChecks = FakeKeys.with_keys([("DATABASE_URL", "".bytes)])

test "the database refuses an identity, or a verdict, on two mutants of one run" {
  with_server(() => {
    desk = new_desk()
    run = desk.upload([file_of(["a < b", "c < d"])])
    expect desk.mark(desk.owner, desk.mutants(run)[0], :ignored).status() == 200

    expect change_database("update mutant set identity = 'same'") fails error.Error {
      code: "23505",
      ..,
    }

    expect change_database("update mutant set mark_id = (select id from mark)") fails error.Error {
      code: "23505",
      ..,
    }

    expect desk.verdicts(run) == [:ignored, :untriaged]
  })
}

// How many of the migrations each older build had. New ones only go at the end.
const steps_before_own_ids = 11         // The last is create_saved_query.
const steps_before_counting_twins = 17  // The last is add_team_founder.
const steps_before_branches = 18        // The last is split_trails_where_twins_changed.

// Starts the server on a database that an older build left with those rows.
fn with_old_database(step_count: Size, rows: [Sql], scene: fn()) {
  test_db.run(main.main, Migrations.steps[..step_count], inserts: rows, scene: scene)
}

// Returns the team that a test's old rows are in, with a new owner.
fn old_desk() -> Desk {
  desk = Desk { owner: sign_up("ann"), path: "/teams/tenant:old" }
  change_database(
    "insert into st_seat (tenant, who, role) select 'tenant:old', id, 'owner' from st_member"
  )
  desk
}

// Run 3 and its mutant were deleted.
const old_rows: Sql = """
  insert into team values ('tenant:old', 'Old');
  insert into run (team_id, commit, mutants, survivors)
    select 'tenant:old', 'old', 1, 1 from generate_series(1, 3);
  insert into mark (team_id, verdict, note, reviewer) values ('tenant:old', 'ignored', '', 'ann');
  insert into mutant (
      team_id, run_id, first_run_id, mark_id, identity,
      file, line, operator, original, replacement, outcome)
    select team_id, id, 1, 1, '9222a30aabecca5dac676f4641630a44-0', 'a.c', 1, 'boundary', '<', '<=', 'survived'
    from run order by id;
  delete from run where id = 3
  """

test "a team from before ids were its own keeps them, and its verdicts go on being carried" {
  with_old_database(steps_before_own_ids, [old_rows], () => {
    desk = old_desk()
    expect desk.owner.get("{desk.path}/runs?branch=main").int_at("items.size") == 2
    expect desk.upload([file_of(["a < b"], "a.c")]) == 4
    expect [1, 2, 4].flat_map(run => desk.mutants(run)).map(m => (m.id, m.verdict))
      == [(1, :ignored), (2, :ignored), (4, :ignored)]
  })
}

// Three runs, as a build that didn't count twins stored them. Each file is one group, and its name
// has the group's size in each run. The first run's mutants all have verdicts, which were carried.
const old_twins: Sql = """
  insert into team (id, name, last_run_id, last_mutant_id) values ('tenant:old', 'Old', 3, 9999);
  insert into run (id, team_id, commit, mutants, survivors)
    select generate_series(1, 3), 'tenant:old', 'old', 96, 96;
  insert into mutant (
      id, team_id, run_id, first_run_id, identity, file, line, operator, original, replacement, outcome)
    select row_number() over (), 'tenant:old', run,
      (select coalesce(max(past), 0) + 1 from generate_series(1, run) past where sizes[past] <= twin),
      md5(sizes::text) || '-' || twin, array_to_string(sizes, ''), twin + 1, 'boundary', '<', '<=', 'survived'
    from generate_series(0, 3) a, generate_series(0, 3) b, generate_series(0, 3) c,
      lateral (select array[a, b, c] as sizes) history,
      generate_series(1, 3) run, generate_series(0, sizes[run] - 1) twin;
  insert into mark (team_id, verdict, note, reviewer)
    select team_id, 'ignored', identity, 'ann' from mutant where run_id = 1;
  update mutant set mark_id = mark.id from mark where note = identity and first_run_id = 1
  """

test "stored runs keep their verdicts, and a late one stops where the number of twins changed" {
  is_second_deleted = each(false, true)
  deletion: Sql = if is_second_deleted { "delete from run where id = 2" } else { "select 1" }
  with_old_database(steps_before_counting_twins, [old_twins, deletion], () => {
    desk = old_desk()
    for mutant in desk.mutants(1) {
      expect desk.mark(desk.owner, mutant, :equivalent).status() == 200
    }

    for run in 2..=3 {
      if run == 2 and is_second_deleted { continue }
      stored = desk.mutants(run)
      expect stored.size == 96
      for mutant in stored {
        sizes = mutant.file.bytes[..run].map(digit => Int(digit - '0'))
        had_verdict = sizes.all(size => size >= mutant.line)

        // Twins that were only in a deleted run have left no trace.
        looks_steady = sizes[0] == sizes[run - 1]
          and (sizes[1] == sizes[0] or (is_second_deleted and sizes[1] > sizes[0]))
        expected: Verdict = if looks_steady {
          :equivalent
        } else if had_verdict {
          :ignored
        } else {
          :untriaged
        }

        expect (mutant.file, mutant.line, mutant.verdict) == (mutant.file, mutant.line, expected)
      }
    }
  })
}

// One mutant in seven runs, as a build from before branches stored it. It was marked in runs 3
// and 6.
const old_marks: Sql = """
  insert into team (id, name, last_run_id, last_mutant_id) values ('tenant:old', 'Old', 7, 7);
  insert into run (id, team_id, commit, mutants, survivors)
    select generate_series(1, 7), 'tenant:old', 'old', 1, 1;
  insert into mark (team_id, verdict, note, reviewer)
    values ('tenant:old', 'ignored', '6', 'ann'), ('tenant:old', 'ignored', '3', 'ann');
  insert into mutant (
      id, team_id, run_id, first_run_id, mark_id, identity,
      file, line, operator, original, replacement, outcome)
    select id, team_id, id, 1, case when id >= 6 then 1 when id >= 3 then 2 end,
      '9222a30aabecca5dac676f4641630a44-0', 'a.c', 1, 'boundary', '<', '<=', 'survived'
    from run;
  delete from run where id = 3
  """

test "in stored runs, a late verdict stops where another was given, even in a deleted run" {
  (marked, notes) = each(
    (1, "new new 3 3 6 6 6"),
    (2, " new 3 3 6 6 6"),
    (4, "  new new 6 6 6"),
    (5, "  3 new 6 6 6"),
    (6, "  3 3 new new new"),
  )
  with_old_database(steps_before_branches, [old_marks], () => {
    desk = old_desk()
    expect desk.upload([file_of(["a < b"], "a.c")]) == 8
    expect desk.mark(desk.owner, desk.mutants(marked)[0], :equivalent, "new").status() == 200
    expect [1, 2, 4, 5, 6, 7, 8].map(run => copy desk.mutants(run)[0].note).join(" ") == notes
  })
}
