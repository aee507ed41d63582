#!/usr/bin/env python3
"""A team starts each file as draft.c, and renames it later. A verdict on an old run reaches the rest."""
import fakes
from desk import Team, file_of, running, sign_up


def rename_drafts(team, count):
    team.upload([file_of("draft.c")])
    for n in range(count):
        team.upload([file_of(f"m{n}.c", "draft.c")], is_partial=True)
        team.upload([file_of("draft.c")], is_partial=True)


def ignore(team, run, path):
    [found] = [each for each in team.mutants(run) if each["file"] == path]
    team.mark(found["id"], "ignored")


def marked(team, run):
    return [(each["file"], each["verdict"]) for each in team.mutants(run) if each["verdict"] != "untriaged"]


with running():
    ann = sign_up("ann")

    team = Team(ann)
    rename_drafts(team, 600)
    ignore(team, 1, "draft.c")
    assert marked(team, 2) == marked(team, 1201) == [("m0.c", "ignored")]

    # Runs 102 to 9,990 are stored as partial uploads of no files would be, which would take minutes.
    team = Team(ann)
    rename_drafts(team, 50)
    fakes.repeat_latest_run(team, 9990, run={"is_partial": "true"}, mutant={"is_copy": "true"})
    ignore(team, 4, "m1.c")
    latest = team.upload([], is_partial=True)["id"]
    assert marked(team, 4) == marked(team, 9990) == marked(team, latest) == [("m1.c", "ignored")]
