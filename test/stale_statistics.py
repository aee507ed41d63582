#!/usr/bin/env python3
"""Postgres plans by statistics that may be from before a team's work, and then expects it to have one
row. A request still has to read only a few times as many rows as there are."""
import fakes
from desk import Team, call, file_of, rows_read, running, sign_up, sql, upload_of


def check_reads(method, path, body=None, status=200):
    stored, before = int(sql("select (select count(*) from mutant) + (select count(*) from mark)")), rows_read()
    with running():
        reply = call(method, path, ann, body, status)
    read = rows_read() - before
    assert 0 < read <= 10 * stored, f"{method} {path[-30:]} read {read} rows, and {stored} are stored"
    return reply


def check_new_team(analyzed_after):
    def reach(stage):
        if stage == analyzed_after:
            sql("analyze")

    print("With statistics from after:", analyzed_after)
    reach("other teams' work")
    with running():
        team = Team(ann)
        results = team.save_query("verdict = 'untriaged'")
        team.upload([file_of("a.c", count=3000)])
    reach("the first run")
    fakes.add_verdicts(team, range(1, 1001))
    reach("the verdicts")

    check_reads("POST", team.path + "/runs", upload_of([file_of("a.c", count=3000)]), 201)
    for ending in ["?after=" + check_reads("GET", results)["next"], "?run=1", ".csv", ".csv?engine=memory"]:
        check_reads("GET", results + ending)
    check_reads("GET", team.path + "/runs/2/mutants")
    check_reads("PUT", team.path + "/mutants/1/verdict", {"verdict": "equivalent"})

    # A pull request is copied from main, and merged into it.
    for fields in [{"branch": "pr"}, {"from_branch": "pr"}]:
        check_reads("POST", team.path + "/runs", upload_of([], is_partial=True, **fields), 201)
    for in_run_1_or_2 in [2, 4001]:
        check_reads("PUT", f"{team.path}/mutants/{in_run_1_or_2}/verdict", {"verdict": "equivalent"})
    for run in [3, 4]:
        check_reads("DELETE", f"{team.path}/runs/{run}", status=204)

    # The file moves in each of many runs, and a late verdict follows it.
    moves, old_path, from_branch = [], "a.c", "main"
    with running():
        for name in map(str, range(30)):
            moves.append(team.upload([file_of(name, old_path, 300)], branch=name, from_branch=from_branch)["id"])
            old_path = from_branch = name
    check_reads("PUT", team.path + "/mutants/3/verdict", {"verdict": "equivalent"})
    with running():
        assert team.mutants(moves[-1])[2]["verdict"] == "equivalent"
        for run in moves:
            team.delete_run(run)

    # Half of the second run's verdicts go with it, and half stay in the first.
    fakes.add_verdicts(team, range(4001, 5001))
    for run in [2, 1]:
        assert " 1000 " in check_reads("DELETE", f"{team.path}/runs/{run}", status=409)["error"]
        check_reads("DELETE", f"{team.path}/runs/{run}?force=true", status=204)


with running():
    sql("alter table mutant set (autovacuum_enabled = off); alter table mark set (autovacuum_enabled = off)")
    ann = sign_up("ann")
    established = Team(ann)
    established.upload([file_of("a.c", count=10_000)])
fakes.add_verdicts(established, range(1, 10_001))

for stage in ["nothing", "other teams' work", "the first run", "the verdicts"]:
    check_new_team(stage)
