#!/usr/bin/env python3
"""Sends the largest uploads that the limits allow through the built program, and each route after them."""
import csv, io
from desk import MAX_BYTES, MAX_MUTANTS, MAX_SOURCE, Team, call, mutant, running, sign_up


def ordinary_files(lines_on_top):
    """A thousand files of a hundred mutants, which fill most of the largest body."""
    files = []
    for number in range(1000):
        code = [f"if (count_{at} < {number}) {{ {'step(); ' * 13}}}" for at in range(100)]
        files.append({
            "path": f"src/{'parser' if number % 2 else 'Emit'}/{number}.c",
            "source": "\n".join(["// new"] * lines_on_top + ["{", "{"] + code),
            "mutants": [mutant(lines_on_top + 3 + at, text[:100]) for at, text in enumerate(code)],
        })
    return files


with running():
    ann = sign_up("ann")
    team = Team(ann)
    key = team.add_key()

    def sheet_rows(results):
        sheet = call("GET", results + ".csv", ann)
        assert sheet == call("GET", results + ".csv?engine=memory", ann)
        return list(csv.DictReader(io.StringIO(sheet.decode("utf-8-sig"), newline="")))

    everything = team.save_query("", sort="-file,line")
    first = team.upload(ordinary_files(0), key=key)
    assert first["mutants"] == MAX_MUTANTS
    page = call("GET", everything + "?limit=1000", ann)
    assert page["total"] == MAX_MUTANTS and len(page["items"]) == 1000
    marked = page["items"][7]
    team.mark(marked["id"], "equivalent", note="n" * 2000)

    second = team.upload(ordinary_files(5), key=key)
    [carried] = call("GET", team.save_query("verdict != 'untriaged'"), ann)["items"]
    assert (carried["run_id"], carried["file"], carried["line"]) == (second["id"], marked["file"], marked["line"] + 5)
    assert len(sheet_rows(everything)) == MAX_MUTANTS
    assert len(team.mutants(second["id"])) == 1000
    team.delete_run(first["id"])

    # Every mutant is the same one, on one enormous line, in the file with the longest path.
    team.upload([{"path": "p" * 1000, "source": "x " * (MAX_SOURCE // 2), "mutants": [mutant(1)] * MAX_MUTANTS}], key=key)
    assert len({row["identity"] for row in sheet_rows(everything)}) == MAX_MUTANTS

    # A page ends on code that fills the body, and the mutant is given the longest note before the next.
    for field in ["original", "replacement"]:
        code = ["a" * (MAX_BYTES - 1000), "b", "c"]
        mutants = [mutant(n + 1, **{field: code[n]}) for n in range(3)]
        team.upload([{"path": "a", "source": "x\ny\nz", "mutants": mutants}], key=key)
        for verdict, sort in [("untriaged", field), ("ignored", ",".join(["note"] + [field] * 16))]:
            results, after = team.save_query(f"verdict = '{verdict}'", sort=sort), ""
            for line in [1, 2, 3]:
                page = call("GET", f"{results}?limit=1&after={after}", ann)
                assert [item["line"] for item in page["items"]] == [line]
                new = "ignored" if verdict == "untriaged" else "equivalent"
                team.mark(page["items"][0]["id"], new, note="\x01" * 2000)
                after = page.get("next")
            assert after is None

    # The body is nothing but the shortest lines.
    lines = MAX_BYTES // 3 // 6 - 100
    team.upload([{"path": str(n), "source": "x\n" * lines, "mutants": [mutant(lines)]} for n in range(6)], key=key)

    team.upload([{"path": "a", "source": "x", "mutants": [mutant(1)] * (MAX_MUTANTS + 1)}], 413, key=key)
    team.upload([{"path": "a", "source": "x" * (MAX_SOURCE + 1), "mutants": []}], 400, key=key)
