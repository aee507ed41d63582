#!/usr/bin/env python3
"""Sends partial uploads with the most copies and the most code, and a verdict through the most runs."""
import fakes
from desk import MAX_BYTES, MAX_MUTANTS, MAX_RUNS, Team, call, file_of, running, sign_up

with running():
    ann = sign_up("ann")
    team = Team(ann)

    # A run that's full has no room for another file.
    team.upload([file_of("p" * 1000, count=MAX_MUTANTS)], branch="big")
    team.upload([file_of("c.c")], branch="big", status=413, is_partial=True)
    assert len(call("GET", team.path + "/runs?branch=big", ann)["items"]) == 1

    # All of it is copied to another branch, and then again with two parents.
    team.upload([], branch="pr", from_branch="big", is_partial=True)
    team.mark(2 * MAX_MUTANTS, "ignored")
    merge = team.upload([], branch="big", from_branch="pr", is_partial=True)
    assert merge["mutants"] == merge["survivors"] == MAX_MUTANTS
    team.mark(MAX_MUTANTS + 1, "ignored")
    assert team.search("is_copy = true and verdict = 'ignored'", "big")["total"] == 2

    # The body is nothing but files to drop.
    dropped = [file_of(path, count=0) for path in ["p" * 1000] + [str(n) for n in range(MAX_BYTES // 44)]]
    assert team.upload(dropped, branch="big", is_partial=True)["mutants"] == 0

    # Partial uploads add up to more code than one upload can have.
    for path in "abc":
        grown = team.upload([file_of(path, code=path * (MAX_BYTES - 1000))], branch="long", is_partial=True)
    assert grown["mutants"] == 3
    assert team.search("is_copy = true", "long")["items"][0]["original"] == "a" * (MAX_BYTES - 1000)

    # Each of a team's runs is on a branch of its own, and came from the one before.
    team = Team(ann)
    team.upload([file_of("a.c")], branch="1")
    last = MAX_RUNS - 1
    fakes.repeat_latest_run(team, last, run={"branch": "n", "from_branch": "n - 1"},
                            mutant={"first_run_id": "n", "from_run_id": "n - 1"})
    team.upload([], branch="last", from_branch=str(last), is_partial=True)
    for verdict in ["ignored", "needs_test"]:
        team.mark(1, verdict)
        assert team.search("", "last")["items"][0]["verdict"] == verdict
