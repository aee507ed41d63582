import keys { FakeKeys }
import tasks
import server/scenarios
import ./helpers { a_at, desk_with_a, file_of, new_desk, upload_of, with_server }
import ./upload

with scenarios
with Keys, KeyChecks = FakeKeys.with_keys([("DATABASE_URL", "".bytes)])

test "a run is stored with its commit and its mutants" {
  with_server(() => {
    desk = new_desk()
    files = [file_of(["a < b", "c < d // killed"], "z.c"), file_of(["", "e < f"], "a.c")]
    reply = desk.owner.post("{desk.path}/runs", upload_of(files, "abc123"))
    expect reply.status() == 201 and reply.text_at("commit") == "abc123"
    expect reply.int_at("mutants") == 3 and reply.int_at("survivors") == 2

    stored = desk.mutants(reply.int_at("id"))
    expect stored.map(
      m => "{m.file}:{m.line} {m.operator} {m.original} {m.replacement} {m.outcome.name}"
    )
      == [
        "a.c:2 boundary < <= survived",
        "z.c:1 boundary < <= survived",
        "z.c:2 boundary < <= killed",
      ]

    empty = desk.upload([])
    expect desk.owner.get("{desk.path}/runs").int_at("items.0.id") == empty
    expect desk.mutants(empty).is_empty()
  })
}

test "the list has all runs, or just those of a branch, whose name is compared exactly" {
  with_server(() => {
    (desk, longest) = (new_desk(), "b".repeat(200))
    _ = desk.upload([])
    for branch in ["pr", "PR", "pr ", longest[..], "pr"] { _ = desk.upload_to(branch, []) }

    listed = ["", "main", "pr", "pr%20", longest[..], "p"].map(branch => {
      page = desk.owner.get("{desk.path}/runs?branch={branch}")
      List.filled_by(page.int_at("items.size"), at => page.int_at("items.{at}.id"))
    })

    expect "{listed}" == "[[6, 5, 4, 3, 2, 1], [1], [6, 2], [4], [5], []]"

    path = "{desk.path}/runs?branch=pr&limit=1"
    last = desk.owner.get("{path}&after={desk.owner.get(path).text_at("next")}")
    expect last.int_at("items.0.id") == 2 and last.text_at("items.0.branch") == "pr"
  })
}

test "a bad upload stores nothing" {
  with_server(() => {
    desk = new_desk()
    good = upload_of([file_of(["a < b", "c < d"])])
    for (from, to) in [
      (`"line":2`, `"line":3`),
      (`"line":2`, `"line":0`),
      (`"survived"`, `"alive"`),
      (`"c0ffee"`, `""`),
      (`"<="`, `"\u0000"`),
      (`"files"`, `"branch":"","files"`),
      (`"files"`, `"from_branch":"","files"`),
      (`"files"`, `"from_branch":"\u0000","files"`),
      (`"files"`, `"from_branch":"main","files"`),
      (`"files"`, `"branch":"pr","from_branch":"pr","files"`),
      (`"files"`, `"branch":"\u0000","files"`),
      (`"files"`, "\"branch\":\"{"é".repeat(100)}a\",\"files\""),
    ] {
      expect desk.owner.post("{desk.path}/runs", good.replace(from, to)).status() == 400
    }

    expect desk.owner.get("{desk.path}/runs").int_at("items.size") == 0
  })
}

test "a retried upload makes one run, even if a reply is lost" {
  set_time_limit(120s)
  with_server(() => {
    desk = new_desk()
    (build, body) =
      (desk.owner.with_header("idempotency-key", "build 7"), upload_of([file_of(["a < b"])]))
    _ = simulate(only: [:lost_reply], () => build.post("{desk.path}/runs", body))
    run = build.post("{desk.path}/runs", body).int_at("id")
    expect desk.owner.get("{desk.path}/runs").int_at("items.size") == 1
    expect desk.mutants(run).size == 1
  })
}

test "a retried upload doesn't bring back a run that was deleted" {
  with_server(() => {
    desk = new_desk()
    build = desk.owner.with_header("idempotency-key", "build 7")
    run = build.post("{desk.path}/runs", upload_of([])).int_at("id")
    expect desk.owner.delete("{desk.path}/runs/{run}").status() == 204
    expect build.post("{desk.path}/runs", upload_of([])).int_at("id") == run
    expect desk.owner.get("{desk.path}/runs").int_at("items.size") == 0
  })
}

test "each team numbers its own runs and mutants, and never uses an id again" {
  with_server(() => {
    (desk, other, files) = (new_desk("ann"), new_desk("bo"), [file_of(["a < b", "c < d"])])
    expect (desk.upload(files), other.upload(files), desk.upload(files)) == (1, 1, 2)
    expect desk.owner.delete("{desk.path}/runs/2").status() == 204
    expect desk.mutants(desk.upload(files)).map(m => (m.run_id, m.id)) == [(3, 5), (3, 6)]

    expect desk.owner.delete("{desk.path}/runs/1").status() == 204
    expect other.mutants(1).map(m => (m.run_id, m.id)) == [(1, 1), (1, 2)]
  })
}

test "uploads that arrive together get ids of their own, and one verdict reaches them all" {
  set_time_limit(120s)
  with_server(() => {
    (desk, files) = (new_desk(), [file_of(["a < b", "c < d"])])
    runs = simulate(only: [], () => tasks.map_index(3, _ => desk.upload(files))).sorted()
    expect runs == [1, 2, 3]

    expect desk.mark(desk.owner, desk.mutants(1)[0], :ignored).status() == 200
    expect runs.flat_map(run => desk.mutants(run)).map(m => (m.id, m.verdict == :ignored))
      == [(1, true), (2, false), (3, true), (4, false), (5, true), (6, false)]
  })
}

test "only an owner deletes a run" {
  with_server(() => {
    desk = new_desk()
    path = "{desk.path}/runs/{desk.upload([file_of(["a < b"])])}"
    expect desk.join("bo").delete(path).status() == 403
    expect desk.owner.delete(path).status() == 204
    expect desk.owner.get("{path}/mutants").status() == 404
    expect desk.owner.delete(path).status() == 404
  })
}

test "a team with 10,000 runs has to delete one before it uploads another" {
  with_server(() => {
    desk = new_desk()
    helpers.change_database("""
      insert into run (id, team_id, commit, mutants, survivors)
      select n, team.id, 'old', 0, 0 from team, generate_series(1, 9999) n
      """)
    helpers.change_database("update team set last_run_id = 9999")
    last = desk.upload([])
    expect desk.owner.post("{desk.path}/runs", upload_of([])).status() == 409
    expect desk.owner.delete("{desk.path}/runs/{last}").status() == 204
    expect desk.owner.post("{desk.path}/runs", upload_of([])).status() == 201
  })
}

test "a line may end with CR LF, but not with a CR alone" {
  with_server(() => {
    desk = desk_with_a()
    with_cr = upload.File { ..a_at("a.c"), source: "p\rq\ra < b\rr\rs\r" }
    refused = desk.owner.post("{desk.path}/runs", upload_of([with_cr]))
    expect refused.status() == 400 and refused.text_at("code") == "line_out_of_range"

    with_cr_lf = upload.File { ..with_cr, source: with_cr.source.replace("\r", "\r\n") }
    expect desk.upload([with_cr_lf]) == 2 and desk.summary(2) == "a.c equivalent"
  })
}
