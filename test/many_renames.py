#!/usr/bin/env python3
"""A team starts each file as draft.c, and renames it later. A verdict on an old run reaches the rest."""
from desk import call, database, mutant, running, sign_up, start_team


def a_at(path, old_path=None):
    return {"path": path, "old_path": old_path, "source": "p\nq\na < b\nr\ns", "mutants": [mutant(3)]}


def upload(files, **fields):
    return call("POST", team + "/runs", ann, {"commit": "c0ffee", "is_partial": True, "files": files, **fields}, 201)


def rename_drafts(count):
    upload([a_at("draft.c")], is_partial=False)
    for n in range(count):
        upload([a_at(f"m{n}.c", "draft.c")])
        upload([a_at("draft.c")])


def mutants(run):
    return call("GET", f"{team}/runs/{run}/mutants?limit=1000", ann)["items"]


def mark(run, path):
    [found] = [each for each in mutants(run) if each["file"] == path]
    call("PUT", f"{team}/mutants/{found['id']}/verdict", ann, {"verdict": "ignored"})


def marked(run):
    return [(each["file"], each["verdict"]) for each in mutants(run) if each["verdict"] != "untriaged"]


with running():
    ann = sign_up("ann")

    team = start_team(ann)
    rename_drafts(600)
    mark(1, "draft.c")
    assert marked(2) == marked(1201) == [("m0.c", "ignored")]

    # Runs 102 to 9,990 are stored as partial uploads of no files would be, which would take minutes.
    team = start_team(ann)
    rename_drafts(50)
    with database() as sql:
        team_id = team.removeprefix("/teams/")
        sql(f"""insert into run (team_id, id, commit, is_partial, mutants, survivors)
          select '{team_id}', n, 'c0ffee', true, 51, 51 from generate_series(102, 9990) n""")
        sql(f"""insert into mutant (team_id, id, run_id, first_run_id, first_identity, is_copy,
            identity, file, line, operator, original, replacement, outcome)
          select team_id, id + 51 * (n - 101), n, first_run_id, first_identity, true,
            identity, file, line, operator, original, replacement, outcome
          from mutant, generate_series(102, 9990) n where team_id = '{team_id}' and run_id = 101""")
        sql(f"update team set last_run_id = 9990, last_mutant_id = last_mutant_id + 51 * 9889 where id = '{team_id}'")
    mark(4, "m1.c")
    assert marked(4) == marked(9990) == marked(upload([])["id"]) == [("m1.c", "ignored")]
