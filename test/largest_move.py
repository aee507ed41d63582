#!/usr/bin/env python3
"""Moves the most mutants, the most code and the most files, and sends a verdict through the most moves."""
from desk import call, database, mutant, running, sign_up, start_team

MAX_BYTES, MAX_MUTANTS, MAX_RUNS = 32 << 20, 100_000, 10_000


def file_of(path, old_path=None, count=1, code="<"):
    source = "\n".join(f"a < {n}" for n in range(count))
    return {"path": path, "old_path": old_path, "source": source, "mutants": [mutant(n + 1, code) for n in range(count)]}


def upload(branch, files, **fields):
    return call("POST", team + "/runs", ann, {"commit": "c0ffee", "branch": branch, "files": files, **fields}, 201)


def count(verdict, branch):
    query = call("POST", team + "/queries", ann, {"name": "q", "filter": f"verdict = '{verdict}'"}, 201)
    return call("GET", f"{team}/queries/{query['id']}/results?limit=1&branch={branch}", ann)["total"]


def mark(mutant_id, verdict):
    call("PUT", f"{team}/mutants/{mutant_id}/verdict", ann, {"verdict": verdict})


def team_id():
    return team.removeprefix("/teams/")


with running():
    ann = sign_up("ann")

    # Every mutant of a full run has a verdict, and moves between the longest paths in both its parents.
    team = start_team(ann)
    was, now = "p" * 1000, "q" * 1000
    upload("main", [file_of(was, count=MAX_MUTANTS)])
    with database() as sql:
        first = sql(f"""with added as (insert into mark (team_id, verdict, note, reviewer)
            select '{team_id()}', 'ignored', '', 'ann' from generate_series(1, {MAX_MUTANTS}) returning id)
          select min(id) from added""")
        sql(f"update mutant set mark_id = id - 1 + {first}")
    upload("pr", [], is_partial=True)
    moved = upload("pr", [file_of(now, was, MAX_MUTANTS)], from_branch="main", is_partial=True)
    assert moved["mutants"] == MAX_MUTANTS
    mark(MAX_MUTANTS, "equivalent")
    assert (count("equivalent", "pr"), count("ignored", "pr")) == (1, MAX_MUTANTS - 1)
    for run in [3, 2]:
        call("DELETE", f"{team}/runs/{run}", ann, status=204)
    assert f" {MAX_MUTANTS} " in call("DELETE", team + "/runs/1", ann, status=409)["error"]

    # One mutant's code fills the body. Then the most files all give the same old path.
    team = start_team(ann)
    for path, old_path in [("a", None), ("b", "a")]:
        upload("long", [file_of(path, old_path, code="x " * (MAX_BYTES // 2 - 500))])
    upload("main", [file_of("a")])
    upload("main", [file_of(str(n), "a") for n in range(MAX_MUTANTS)])
    for mutant_id, branch in [(1, "long"), (3, "main")]:
        mark(mutant_id, "ignored")
        assert count("ignored", branch) == 1

    # Each of a team's runs moved the file, either along one branch or onto a branch of its own.
    for branches, links in [("'main', null", "1, start, null, null"), ("n, nullif(n - 1, 1)", "n, null, n - 1, previous")]:
        team, last = start_team(ann), MAX_RUNS - 2
        upload("main", [file_of("a.c"), file_of("b.c")])
        with database() as sql:
            # The runs between the first and the last have made-up identities.
            start, end = sql(f"select identity from mutant where team_id = '{team_id()}' order by id").split()
            sql(f"""insert into run (team_id, id, commit, branch, from_branch, mutants, survivors)
              select '{team_id()}', n, n, {branches}, 1, 1 from generate_series(2, {last}) n""")
            sql(f"""insert into mutant (team_id, id, run_id, first_run_id, first_identity, from_run_id, from_identity,
                identity, file, line, operator, original, replacement, outcome)
              select '{team_id()}', n + 1, n, {links}, own, 'b.c', 1, 'boundary', '<', '<=', 'survived'
              from generate_series(2, {last}) n, lateral (select '{start}' as start,
                case n when {last} then '{end}' else md5(n::text) || '-0' end as own,
                case n when 2 then '{start}' else md5((n - 1)::text) || '-0' end as previous) names""")
            sql(f"update team set last_run_id = {last}, last_mutant_id = {last + 1} where id = '{team_id()}'")
            from_branch = sql(f"select branch from run where team_id = '{team_id()}' and id = {last}")
        upload("last", [file_of("c.c", "b.c")], from_branch=from_branch)
        upload("last", [], is_partial=True)
        for verdict in ["ignored", "needs_test"]:
            mark(1, verdict)
            assert count(verdict, "last") == 1
