#!/usr/bin/env python3
"""Sends partial uploads with the most copies and the most code, and a verdict through the most runs."""
from desk import call, database, mutant, running, sign_up, start_team

MAX_BYTES, MAX_MUTANTS, MAX_RUNS = 32 << 20, 100_000, 10_000


def file_of(path, count=1, code="<"):
    source = "\n".join(f"a < {n}" for n in range(count))
    return {"path": path, "source": source, "mutants": [mutant(n + 1, code) for n in range(count)]}


def upload(branch, files, status=201, **fields):
    return call("POST", team + "/runs", ann, {"commit": "c0ffee", "branch": branch, "files": files, **fields}, status)


def results(condition, branch):
    query = call("POST", team + "/queries", ann, {"name": "q", "filter": condition}, 201)
    return call("GET", f"{team}/queries/{query['id']}/results?limit=1&branch={branch}", ann)


def mark(mutant_id, verdict):
    call("PUT", f"{team}/mutants/{mutant_id}/verdict", ann, {"verdict": verdict})


with running():
    ann = sign_up("ann")
    team = start_team(ann)

    # A run that's full has no room for another file.
    upload("big", [file_of("p" * 1000, MAX_MUTANTS)])
    upload("big", [file_of("c.c")], 413, is_partial=True)
    assert len(call("GET", team + "/runs?branch=big", ann)["items"]) == 1

    # All of it is copied to another branch, and then again with two parents.
    upload("pr", [], from_branch="big", is_partial=True)
    mark(2 * MAX_MUTANTS, "ignored")
    merge = upload("big", [], from_branch="pr", is_partial=True)
    assert merge["mutants"] == merge["survivors"] == MAX_MUTANTS
    mark(MAX_MUTANTS + 1, "ignored")
    assert results("is_copy = true and verdict = 'ignored'", "big")["total"] == 2

    # The body is nothing but files to drop.
    dropped = [file_of(path, 0) for path in ["p" * 1000] + [str(n) for n in range(MAX_BYTES // 44)]]
    assert upload("big", dropped, is_partial=True)["mutants"] == 0

    # Partial uploads add up to more code than one upload can have.
    for path in "abc":
        grown = upload("long", [file_of(path, code=path * (MAX_BYTES - 1000))], is_partial=True)
    assert grown["mutants"] == 3
    assert results("is_copy = true", "long")["items"][0]["original"] == "a" * (MAX_BYTES - 1000)

    # Each of a team's runs is on a branch of its own, and came from the one before.
    team = start_team(ann)
    upload("1", [file_of("a.c")])
    with database() as sql:
        team_id, last = team.removeprefix("/teams/"), MAX_RUNS - 1
        numbers = f"generate_series(2, {last}) n where team_id = '{team_id}'"
        sql(f"""insert into run (team_id, id, commit, branch, from_branch, mutants, survivors)
          select team_id, n, commit, n, n - 1, 1, 1 from run, {numbers}""")
        sql(f"""insert into mutant (team_id, id, run_id, first_run_id, from_run_id,
            identity, file, line, operator, original, replacement, outcome)
          select team_id, n, n, n, n - 1, identity, file, line, operator, original, replacement, outcome
          from mutant, {numbers}""")
        sql(f"update team set last_run_id = {last}, last_mutant_id = {last} where id = '{team_id}'")
    upload("last", [], from_branch=str(last), is_partial=True)
    for verdict in ["ignored", "needs_test"]:
        mark(1, verdict)
        assert results("", "last")["items"][0]["verdict"] == verdict
