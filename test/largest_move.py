#!/usr/bin/env python3
"""Moves the most mutants, the most code and the most files, and sends a verdict through the most moves."""
from desk import MAX_BYTES, MAX_MUTANTS, MAX_RUNS, Team, database, file_of, running, sign_up


def count(team, verdict, branch):
    return team.search(f"verdict = '{verdict}'", branch)["total"]


with running():
    ann = sign_up("ann")

    # Every mutant of a full run has a verdict, and moves between the longest paths in both its parents.
    team = Team(ann)
    was, now = "p" * 1000, "q" * 1000
    team.upload([file_of(was, count=MAX_MUTANTS)])
    with database() as sql:
        first = sql(f"""with added as (insert into mark (team_id, verdict, note, reviewer)
            select '{team.id}', 'ignored', '', 'ann' from generate_series(1, {MAX_MUTANTS}) returning id)
          select min(id) from added""")
        sql(f"update mutant set mark_id = id - 1 + {first}")
    team.upload([], branch="pr", is_partial=True)
    moved = team.upload([file_of(now, was, MAX_MUTANTS)], branch="pr", from_branch="main", is_partial=True)
    assert moved["mutants"] == MAX_MUTANTS
    team.mark(MAX_MUTANTS, "equivalent")
    assert (count(team, "equivalent", "pr"), count(team, "ignored", "pr")) == (1, MAX_MUTANTS - 1)
    for run in [3, 2]:
        team.delete_run(run)
    assert f" {MAX_MUTANTS} " in team.delete_run(1, status=409)["error"]

    # One mutant's code fills the body. Then the most files all give the same old path.
    team = Team(ann)
    for path, old_path in [("a", None), ("b", "a")]:
        team.upload([file_of(path, old_path, code="x " * (MAX_BYTES // 2 - 500))], branch="long")
    team.upload([file_of("a")])
    team.upload([file_of(str(n), "a") for n in range(MAX_MUTANTS)])
    for mutant_id, branch in [(1, "long"), (3, "main")]:
        team.mark(mutant_id, "ignored")
        assert count(team, "ignored", branch) == 1

    # Each of a team's runs moved the file, either along one branch or onto a branch of its own.
    for branches, links in [("'main', null", "1, start, null, null"), ("n, nullif(n - 1, 1)", "n, null, n - 1, previous")]:
        team, last = Team(ann), MAX_RUNS - 2
        team.upload([file_of("a.c"), file_of("b.c")])
        with database() as sql:
            # The runs between the first and the last have made-up identities.
            start, end = sql(f"select identity from mutant where team_id = '{team.id}' order by id").split()
            sql(f"""insert into run (team_id, id, commit, branch, from_branch, mutants, survivors)
              select '{team.id}', n, n, {branches}, 1, 1 from generate_series(2, {last}) n""")
            sql(f"""insert into mutant (team_id, id, run_id, first_run_id, first_identity, from_run_id, from_identity,
                identity, file, line, operator, original, replacement, outcome)
              select '{team.id}', n + 1, n, {links}, own, 'b.c', 1, 'boundary', '<', '<=', 'survived'
              from generate_series(2, {last}) n, lateral (select '{start}' as start,
                case n when {last} then '{end}' else md5(n::text) || '-0' end as own,
                case n when 2 then '{start}' else md5((n - 1)::text) || '-0' end as previous) names""")
            sql(f"update team set last_run_id = {last}, last_mutant_id = {last + 1} where id = '{team.id}'")
            from_branch = sql(f"select branch from run where team_id = '{team.id}' and id = {last}")
        team.upload([file_of("c.c", "b.c")], branch="last", from_branch=from_branch)
        team.upload([], branch="last", is_partial=True)
        for verdict in ["ignored", "needs_test"]:
            team.mark(1, verdict)
            assert count(team, verdict, "last") == 1
