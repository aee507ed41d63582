#!/usr/bin/env python3
"""Sends the largest uploads that the limits allow through the built program, and each route after them."""
import csv, io
from desk import call, mutant, running

MAX_BYTES, MAX_MUTANTS, MAX_SOURCE = 32 << 20, 100_000, 4 << 20


def ordinary_files(lines_on_top):
    """A thousand files of a hundred mutants, which fill most of the largest body."""
    files = []
    for number in range(1000):
        code = [f"if (count_{at} < {number}) {{ {'step(); ' * 13}}}" for at in range(100)]
        files.append({
            "path": f"src/{'parser' if number % 2 else 'Emit'}/{number}.c",
            "source": "\n".join(["// new"] * lines_on_top + ["{", "{"] + code),
            "mutants": [mutant(lines_on_top + 3 + at, text[:100]) for at, text in enumerate(code)],
        })
    return files


def check():
    login = {"name": "ann", "password": "a long password for ann"}
    ann = call("POST", "/accounts", body=login)["token"]
    team = "/teams/" + call("POST", "/teams", ann, {"name": "Compiler"}, 201)["id"]
    key = call("POST", team + "/keys", ann, {"label": "CI", "password": login["password"]}, 201)["key"]

    def upload(files, status=201):
        return call("POST", team + "/runs", key, {"commit": "c0ffee", "files": files}, status)

    def save_query(condition, sort=""):
        saved = call("POST", team + "/queries", ann, {"name": "q", "filter": condition, "sort": sort}, 201)
        return f"{team}/queries/{saved['id']}/results"

    def sheet_rows(results):
        sheet = call("GET", results + ".csv", ann)
        assert sheet == call("GET", results + ".csv?engine=memory", ann)
        return list(csv.DictReader(io.StringIO(sheet.decode("utf-8-sig"), newline="")))

    everything = save_query("", "-file,line")
    first = upload(ordinary_files(0))
    assert first["mutants"] == MAX_MUTANTS
    page = call("GET", everything + "?limit=1000", ann)
    assert page["total"] == MAX_MUTANTS and len(page["items"]) == 1000
    marked = page["items"][7]
    call("PUT", f"{team}/mutants/{marked['id']}/verdict", ann, {"verdict": "equivalent", "note": "n" * 2000})

    second = upload(ordinary_files(5))
    [carried] = call("GET", save_query("verdict != 'untriaged'"), ann)["items"]
    assert (carried["run_id"], carried["file"], carried["line"]) == (second["id"], marked["file"], marked["line"] + 5)
    assert len(sheet_rows(everything)) == MAX_MUTANTS
    assert len(call("GET", f"{team}/runs/{second['id']}/mutants?limit=1000", ann)["items"]) == 1000
    call("DELETE", f"{team}/runs/{first['id']}", ann, status=204)

    # Every mutant is the same one, on one enormous line, in the file with the longest path.
    upload([{"path": "p" * 1000, "source": "x " * (MAX_SOURCE // 2), "mutants": [mutant(1)] * MAX_MUTANTS}])
    assert len({row["identity"] for row in sheet_rows(everything)}) == MAX_MUTANTS

    # A page ends on code that fills the body, and the mutant is given the longest note before the next.
    for field in ["original", "replacement"]:
        code = ["a" * (MAX_BYTES - 1000), "b", "c"]
        upload([{"path": "a", "source": "x\ny\nz", "mutants": [mutant(n + 1, **{field: code[n]}) for n in range(3)]}])
        for verdict, sort in [("untriaged", field), ("ignored", ",".join(["note"] + [field] * 16))]:
            results, after = save_query(f"verdict = '{verdict}'", sort), ""
            for line in [1, 2, 3]:
                page = call("GET", f"{results}?limit=1&after={after}", ann)
                assert [item["line"] for item in page["items"]] == [line]
                new = {"verdict": "ignored" if verdict == "untriaged" else "equivalent", "note": "\x01" * 2000}
                call("PUT", f"{team}/mutants/{page['items'][0]['id']}/verdict", ann, new)
                after = page.get("next")
            assert after is None

    # The body is nothing but the shortest lines.
    lines = MAX_BYTES // 3 // 6 - 100
    upload([{"path": str(n), "source": "x\n" * lines, "mutants": [mutant(lines)]} for n in range(6)])

    upload([{"path": "a", "source": "x", "mutants": [mutant(1)] * (MAX_MUTANTS + 1)}], 413)
    upload([{"path": "a", "source": "x" * (MAX_SOURCE + 1), "mutants": []}], 400)


with running():
    check()
