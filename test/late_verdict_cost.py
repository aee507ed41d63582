#!/usr/bin/env python3
"""However a team renames and merges its files, a late verdict's work grows with its later runs, and not
with its renames as well. Each team here has one habit, and all of its files have the same mutant."""
import itertools
from concurrent.futures import ThreadPoolExecutor
from desk import call, mutant, rows_read, running, sign_up, sql, start_team

RENAMES, MAX_READS_PER_RUN = 100, 50
HABITS = list(itertools.product(["the first path", "the last path"], ["main", "merge", "merge without old_path"],
                                ["never", "at once", "later"]))


def upload(team, paths, **fields):
    files = [{"path": path, "old_path": old, "source": "a < b", "mutants": [mutant(1)]} for path, old in paths]
    return call("POST", team + "/runs", ann, {"commit": "c0ffee", "is_partial": True, "files": files, **fields}, 201)["id"]


def rename(team, n, renames, reaches_main_by, old_path_returns):
    """Returns the last run's id."""
    was, now = "0.c" if renames == "the first path" else f"{n}.c", f"{n + 1}.c"
    fields = {}
    if reaches_main_by != "main":
        upload(team, [(now, was)], branch=now)
        fields = {"from_branch": now}

    moved = (now, None if reaches_main_by == "merge without old_path" else was)
    run = upload(team, [moved, (was, None)] if old_path_returns == "at once" else [moved], **fields)
    return upload(team, [(was, None)]) if old_path_returns == "later" else run


def play(habit):
    """Returns a new team, and how many runs it has."""
    team = start_team(ann)
    upload(team, [("0.c", None)])
    return team, max(rename(team, n, *habit) for n in range(RENAMES))


with running(), ThreadPoolExecutor(4) as threads:
    sql("alter table mutant set (autovacuum_enabled = off)")
    ann = sign_up("ann")
    teams = list(threads.map(play, HABITS))

reads_per_run = {}
for habit, (team, runs) in zip(HABITS, teams):
    before = rows_read()
    with running():
        call("PUT", team + "/mutants/1/verdict", ann, {"verdict": "ignored"})
    reads_per_run[habit] = (rows_read() - before) // runs

print(reads_per_run)
too_many = {habit: reads for habit, reads in reads_per_run.items() if reads > MAX_READS_PER_RUN}
assert not too_many, too_many
