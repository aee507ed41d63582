#!/usr/bin/env python3
"""Postgres plans by statistics that may be from before a team's work, and then expects it to have one
row. A request still has to read only a few times as many rows as there are."""
from desk import call, mutant, rows_read, running, sign_up, sql, start_team


def run_of(size, path="a.c", old_path=None):
    source = "\n".join(f"a < {n}" for n in range(size))
    mutants = [mutant(n + 1) for n in range(size)]
    return {"commit": "c0ffee", "files": [{"path": path, "old_path": old_path, "source": source, "mutants": mutants}]}


def mark(team, ids):
    """Gives verdicts to a range of a team's mutants, as thousands of requests would."""
    team_id = team.removeprefix("/teams/")
    first = int(sql(f"""with added as (
        insert into mark (team_id, verdict, note, reviewer)
        select '{team_id}', 'ignored', '', 'ann' from generate_series(1, {len(ids)}) returning id)
      select min(id) from added"""))
    sql(f"""update mutant set mark_id = id - {ids[0]} + {first}
      where team_id = '{team_id}' and id between {ids[0]} and {ids[-1]}""")


def check_reads(method, path, body=None, status=200):
    stored, before = int(sql("select (select count(*) from mutant) + (select count(*) from mark)")), rows_read()
    with running():
        reply = call(method, path, ann, body, status)
    read = rows_read() - before
    assert 0 < read <= 10 * stored, f"{method} {path[-30:]} read {read} rows, and {stored} are stored"
    return reply


def check_new_team(analyzed_after):
    def reach(stage):
        if stage == analyzed_after:
            sql("analyze")

    print("With statistics from after:", analyzed_after)
    reach("other teams' work")
    with running():
        team = start_team(ann)
        query = call("POST", team + "/queries", ann, {"name": "q", "filter": "verdict = 'untriaged'"}, 201)
        call("POST", team + "/runs", ann, run_of(3000), 201)
    reach("the first run")
    mark(team, range(1, 1001))
    reach("the verdicts")

    check_reads("POST", team + "/runs", run_of(3000), 201)
    results = f"{team}/queries/{query['id']}/results"
    for ending in ["?after=" + check_reads("GET", results)["next"], "?run=1", ".csv", ".csv?engine=memory"]:
        check_reads("GET", results + ending)
    check_reads("GET", team + "/runs/2/mutants")
    check_reads("PUT", team + "/mutants/1/verdict", {"verdict": "equivalent"})

    # A pull request is copied from main, and merged into it.
    for fields in [{"branch": "pr"}, {"from_branch": "pr"}]:
        check_reads("POST", team + "/runs", {"commit": "c0ffee", "is_partial": True, "files": [], **fields}, 201)
    for in_run_1_or_2 in [2, 4001]:
        check_reads("PUT", f"{team}/mutants/{in_run_1_or_2}/verdict", {"verdict": "equivalent"})
    for run in [3, 4]:
        check_reads("DELETE", f"{team}/runs/{run}", status=204)

    # The file moves in each of many runs, and a late verdict follows it.
    moves, old_path, from_branch = [], "a.c", "main"
    with running():
        for name in map(str, range(30)):
            moved = {**run_of(300, name, old_path), "branch": name, "from_branch": from_branch}
            moves.append(call("POST", team + "/runs", ann, moved, 201))
            old_path = from_branch = name
    check_reads("PUT", team + "/mutants/3/verdict", {"verdict": "equivalent"})
    with running():
        assert call("GET", f"{team}/runs/{moves[-1]['id']}/mutants?limit=3", ann)["items"][2]["verdict"] == "equivalent"
        for run in moves:
            call("DELETE", f"{team}/runs/{run['id']}", ann, status=204)

    # Half of the second run's verdicts go with it, and half stay in the first.
    mark(team, range(4001, 5001))
    for run in [2, 1]:
        assert " 1000 " in check_reads("DELETE", f"{team}/runs/{run}", status=409)["error"]
        check_reads("DELETE", f"{team}/runs/{run}?force=true", status=204)


with running():
    sql("alter table mutant set (autovacuum_enabled = off); alter table mark set (autovacuum_enabled = off)")
    ann = sign_up("ann")
    established = start_team(ann)
    call("POST", established + "/runs", ann, run_of(10_000), 201)
mark(established, range(1, 10_001))

for stage in ["nothing", "other teams' work", "the first run", "the verdicts"]:
    check_new_team(stage)
