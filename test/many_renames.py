#!/usr/bin/env python3
"""A team starts each file as draft.c, and renames it later. A verdict on an old run reaches the rest."""
from desk import Team, database, file_of, running, sign_up


def rename_drafts(team, count):
    team.upload([file_of("draft.c")])
    for n in range(count):
        team.upload([file_of(f"m{n}.c", "draft.c")], is_partial=True)
        team.upload([file_of("draft.c")], is_partial=True)


def ignore(team, run, path):
    [found] = [each for each in team.mutants(run) if each["file"] == path]
    team.mark(found["id"], "ignored")


def marked(team, run):
    return [(each["file"], each["verdict"]) for each in team.mutants(run) if each["verdict"] != "untriaged"]


with running():
    ann = sign_up("ann")

    team = Team(ann)
    rename_drafts(team, 600)
    ignore(team, 1, "draft.c")
    assert marked(team, 2) == marked(team, 1201) == [("m0.c", "ignored")]

    # Runs 102 to 9,990 are stored as partial uploads of no files would be, which would take minutes.
    team = Team(ann)
    rename_drafts(team, 50)
    with database() as sql:
        team_id = team.id
        sql(f"""insert into run (team_id, id, commit, is_partial, mutants, survivors)
          select '{team_id}', n, 'c0ffee', true, 51, 51 from generate_series(102, 9990) n""")
        sql(f"""insert into mutant (team_id, id, run_id, first_run_id, first_identity, is_copy,
            identity, file, line, operator, original, replacement, outcome)
          select team_id, id + 51 * (n - 101), n, first_run_id, first_identity, true,
            identity, file, line, operator, original, replacement, outcome
          from mutant, generate_series(102, 9990) n where team_id = '{team_id}' and run_id = 101""")
        sql(f"update team set last_run_id = 9990, last_mutant_id = last_mutant_id + 51 * 9889 where id = '{team_id}'")
    ignore(team, 4, "m1.c")
    latest = team.upload([], is_partial=True)["id"]
    assert marked(team, 4) == marked(team, 9990) == marked(team, latest) == [("m1.c", "ignored")]
