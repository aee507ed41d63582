#!/usr/bin/env python3
"""However a team renames and merges its files, a late verdict's work grows with its later runs, and not
with its renames as well. Each team here has one habit, and all of its files have the same mutant."""
import itertools
from concurrent.futures import ThreadPoolExecutor
from desk import Team, file_of, rows_read, running, sign_up, sql

RENAMES, MAX_READS_PER_RUN = 100, 50
HABITS = list(itertools.product(["the first path", "the last path"], ["main", "merge", "merge without old_path"],
                                ["never", "at once", "later"]))


def rename(team, n, renames, reaches_main_by, old_path_returns):
    """Returns the last run's id."""
    was, now = "0.c" if renames == "the first path" else f"{n}.c", f"{n + 1}.c"
    fields = {}
    if reaches_main_by != "main":
        team.upload([file_of(now, was)], branch=now, is_partial=True)
        fields = {"from_branch": now}

    moved = file_of(now, None if reaches_main_by == "merge without old_path" else was)
    run = team.upload([moved, file_of(was)] if old_path_returns == "at once" else [moved], is_partial=True, **fields)
    if old_path_returns == "later":
        run = team.upload([file_of(was)], is_partial=True)
    return run["id"]


def play(habit):
    """Returns a new team, and how many runs it has."""
    team = Team(ann)
    team.upload([file_of("0.c")], is_partial=True)
    return team, max(rename(team, n, *habit) for n in range(RENAMES))


with running(), ThreadPoolExecutor(4) as threads:
    sql("alter table mutant set (autovacuum_enabled = off)")
    ann = sign_up("ann")
    teams = list(threads.map(play, HABITS))

reads_per_run = {}
for habit, (team, runs) in zip(HABITS, teams):
    before = rows_read()
    with running():
        team.mark(1, "ignored")
    reads_per_run[habit] = (rows_read() - before) // runs

print(reads_per_run)
too_many = {habit: reads for habit, reads in reads_per_run.items() if reads > MAX_READS_PER_RUN}
assert not too_many, too_many
