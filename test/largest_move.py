#!/usr/bin/env python3
"""Moves the most mutants, the most code and the most files, and sends a verdict through the most moves."""
import fakes
from desk import MAX_BYTES, MAX_MUTANTS, MAX_RUNS, Team, file_of, running, sign_up


def count(team, verdict, branch):
    return team.search(f"verdict = '{verdict}'", branch)["total"]


def move_in_every_run(team, last, has_many_branches):
    """Takes a mutant from a.c in run 1 to b.c in run `last`. The runs between have made-up identities."""
    team.upload([file_of("a.c"), file_of("b.c")])
    start, end = [each["identity"] for each in team.mutants(1)]

    def identity_in(run):
        return f"case {run} when 1 then '{start}' when {last} then '{end}' else md5(({run})::text) || '-0' end"

    if has_many_branches:
        branches = {"branch": "n", "from_branch": "nullif(n - 1, 1)"}
        links = {"first_run_id": "n", "from_run_id": "n - 1", "from_identity": identity_in("n - 1")}
    else:
        branches, links = {}, {"first_identity": identity_in("1")}
    fakes.repeat_latest_run(team, last, run={"commit": "n", **branches},
                            mutant={"identity": identity_in("n"), **links}, only="file = 'b.c'")


with running():
    ann = sign_up("ann")

    # Every mutant of a full run has a verdict, and moves between the longest paths in both its parents.
    team = Team(ann)
    was, now = "p" * 1000, "q" * 1000
    team.upload([file_of(was, count=MAX_MUTANTS)])
    fakes.add_verdicts(team, range(1, MAX_MUTANTS + 1))
    team.upload([], branch="pr", is_partial=True)
    moved = team.upload([file_of(now, was, MAX_MUTANTS)], branch="pr", from_branch="main", is_partial=True)
    assert moved["mutants"] == MAX_MUTANTS
    team.mark(MAX_MUTANTS, "equivalent")
    assert (count(team, "equivalent", "pr"), count(team, "ignored", "pr")) == (1, MAX_MUTANTS - 1)
    for run in [3, 2]:
        team.delete_run(run)
    assert f" {MAX_MUTANTS} " in team.delete_run(1, status=409)["error"]

    # One mutant's code fills the body. Then the most files all give the same old path.
    team = Team(ann)
    for path, old_path in [("a", None), ("b", "a")]:
        team.upload([file_of(path, old_path, code="x " * (MAX_BYTES // 2 - 500))], branch="long")
    team.upload([file_of("a")])
    team.upload([file_of(str(n), "a") for n in range(MAX_MUTANTS)])
    for mutant_id, branch in [(1, "long"), (3, "main")]:
        team.mark(mutant_id, "ignored")
        assert count(team, "ignored", branch) == 1

    # Each of a team's runs moved the file, either along one branch or onto a branch of its own.
    for has_many_branches in [False, True]:
        team, last = Team(ann), MAX_RUNS - 2
        move_in_every_run(team, last, has_many_branches)
        team.upload([file_of("c.c", "b.c")], branch="last", from_branch=str(last) if has_many_branches else "main")
        team.upload([], branch="last", is_partial=True)
        for verdict in ["ignored", "needs_test"]:
            team.mark(1, verdict)
            assert count(team, verdict, "last") == 1
