import keys { FakeKeys }
import tasks
import server/scenarios { kill, start }
import server/test_db
import ./helpers { Desk, block, desk_with_a, file_of, new_desk, upload_of, with_server }
import ./upload { Outcome }

with scenarios
with Keys, KeyChecks = FakeKeys.with_keys([("DATABASE_URL", "".bytes)])

fn upload_lines(desk: Desk, lines: [Text]) -> Int { desk.upload([file_of(lines)]) }

test "a verdict and its note follow a mutant that moves, and a new mutant starts untriaged" {
  with_server(() => {
    desk = new_desk()
    was = desk.mutants(upload_lines(desk, block))[0]
    expect was.verdict == :untriaged and was.reviewer is none
    expect desk.mark(desk.join("bo"), was, :equivalent, "b is never a").text_at("note")
      == "b is never a"

    kill()
    start([])
    now = desk.mutants(upload_lines(desk, ["x < y", "", "p", "  q", "", "\ta  < b", "r", "s", "t"]))
    expect now.map(mutant => (mutant.line, mutant.verdict)) == [(1, :untriaged), (6, :equivalent)]
    expect now[1].identity == was.identity
    expect now[1].note == "b is never a" and now[1].reviewer == "bo"
  })
}

test "a verdict outlasts a run in which its mutant didn't survive, even if it's given late" {
  outcome = each(Outcome.killed, :timeout, :error)
  is_late = each(false, true)
  with_server(() => {
    desk = new_desk()
    first = upload_lines(desk, block)
    if not is_late { desk.mark_at(first, "a.c", :equivalent) }

    var caught = file_of(block)
    caught.mutants[0].outcome = outcome
    (second, third) = (desk.upload([caught]), upload_lines(desk, block))
    if is_late { desk.mark_at(first, "a.c", :equivalent) }

    expect desk.mutants(second).map(m => (m.outcome, m.verdict)) == [(outcome, :equivalent)]
    expect desk.mutants(third).map(m => (m.outcome, m.verdict)) == [(:survived, :equivalent)]
  })
}

test "a verdict lands on one of several identical mutants" {
  with_server(() => {
    desk = new_desk()
    desk.mark_at(upload_lines(desk, block + block), "a.c:3", :ignored)
    expect desk.verdicts(upload_lines(desk, block + block)) == [:ignored, :untriaged]
  })
}

// README.md gives this limit.
test "when one twin goes and another comes in the same upload, verdicts go by their order" {
  with_server(() => {
    desk = new_desk()
    twins = desk.mutants(upload_lines(desk, block + block))
    _ = desk.mark(desk.owner, twins[0], :equivalent)
    _ = desk.mark(desk.owner, twins[1], :needs_test)

    commented: List<Text> = ["p", "q", "// A comment", "a < b", "r", "s"]
    expect desk.verdicts(upload_lines(desk, commented + block + block))
      == [:untriaged, :equivalent, :needs_test]
  })
}

test "a mutant starts untriaged if a line next to it changed, or if it missed a run" {
  with_server(() => {
    desk = new_desk()
    first = upload_lines(desk, block)
    desk.mark_at(first, "a.c", :ignored)
    expect desk.verdicts(upload_lines(desk, ["p", "Q", "a < b", "r", "s"])) == [:untriaged]
    expect desk.verdicts(upload_lines(desk, block)) == [:untriaged]
  })
}

// Returns the mutants of a new run, which has one on each of those lines, even if it's blank.
fn upload_on(desk: Desk, source: upload.SourceText, lines: [upload.LineNumber]) -> List<Mutant> {
  file = file_of(block)
  mutants = lines.map(line => upload.Reported { ..file.mutants[0], line })
  desk.mutants(desk.upload([upload.File { ..file, source, mutants }]))
}

test "a mutant on a blank line keeps its verdict, unless its two lines of code on a side change" {
  with_server(() => {
    desk = new_desk()
    was = upload_on(desk, "p\nq\n\nr\ns\nt\n", [3])[0]
    desk.mark_at(was.run_id, "a.c", :equivalent)
    for source in ["p\nq\n\nr\ns\nx\nt\n", "p\nq\n  \nr\ns\nx\nt\n"] {
      now = upload_on(desk, source, [3])[0]
      expect now.identity == was.identity and now.verdict == :equivalent
    }

    expect upload_on(desk, "p\nq\n\nr\nz\nt\n", [3])[0].verdict == :untriaged
  })
}

test "a mutant on a blank line isn't a twin of the same one on the next line of code" {
  source = each("p\nq\n\nr\ns\nt\n", "p\nq\n\nr\ns\n")
  with_server(() => {
    desk = new_desk()
    was = upload_on(desk, source, [4])[0]
    desk.mark_at(was.run_id, "a.c", :ignored)
    now = upload_on(desk, source, [3, 4])
    expect now.map(mutant => mutant.verdict) == [:untriaged, :ignored]
    expect now[1].identity == was.identity
  })
}

test "a late verdict goes forward, but not back, and not past a later one" {
  with_server(() => {
    desk = new_desk()
    runs = List.filled_by(5, _ => upload_lines(desk, block))
    desk.mark_at(runs[3], "a.c", :needs_test)
    desk.mark_at(runs[1], "a.c", :equivalent)
    expect runs.flat_map(run => desk.verdicts(run))
      == [:untriaged, :equivalent, :equivalent, :needs_test, :needs_test]

    desk.mark_at(runs[2], "a.c", :untriaged)
    desk.mark_at(runs[3], "a.c", :ignored)
    expect runs.flat_map(run => desk.verdicts(run))
      == [:untriaged, :equivalent, :untriaged, :ignored, :ignored]
    expect test_db.rows("select id from mark").size == 3
  })
}

test "deleting a bad run lets the next one inherit from the run before" {
  with_server(() => {
    desk = new_desk()
    first = upload_lines(desk, block)
    desk.mark_at(first, "a.c", :equivalent)
    expect desk.owner.delete("{desk.path}/runs/{desk.upload([])}").status() == 204

    second = upload_lines(desk, block)
    expect desk.owner.delete("{desk.path}/runs/{first}").status() == 204
    expect desk.verdicts(second) == [:equivalent]
    expect desk.owner.delete("{desk.path}/runs/{second}?force=true").status() == 204
    expect test_db.rows("select id from mark").is_empty()
  })
}

test "deleting a run doesn't change how far a late verdict goes" {
  with_server(() => {
    desk = new_desk()
    (both, one) = (block + block.map(line => "{line};"), copy block)
    runs = [both, one, both, both, both].map(lines => upload_lines(desk, lines))
    desk.mark_at(runs[3], "a.c:3", :needs_test)
    for at in [1, 3] {
      expect desk.owner.delete("{desk.path}/runs/{runs[at]}").status() == 204
    }

    // The second mutant missed one deleted run, and the first was marked in the other.
    for mutant in desk.mutants(runs[0]) {
      expect desk.mark(desk.owner, mutant, :ignored).status() == 200
    }

    expect desk.verdicts(runs[2]) == [:ignored, :untriaged]
    expect desk.verdicts(runs[4]) == [:needs_test, :untriaged]
  })
}

test "another team's verdicts aren't inherited" {
  with_server(() => {
    (desk, other) = (new_desk("ann"), new_desk("bo"))
    (ours, theirs) = (upload_lines(desk, block + block), upload_lines(other, block))
    desk.mark_at(ours, "a.c:3", :ignored)

    // The first mutant's id is also one of theirs, and the second's isn't.
    expect other.mark(other.owner, desk.mutants(ours)[1], :equivalent).status() == 404
    expect desk.mark(other.owner, desk.mutants(ours)[0], :equivalent).status() == 404
    expect other.verdicts(theirs) == [:untriaged]
    expect other.verdicts(upload_lines(other, block)) == [:untriaged]
    expect other.verdicts(upload_lines(other, block + block)) == [:untriaged, :untriaged]
    expect other.mark(other.owner, desk.mutants(ours)[0], :equivalent).status() == 200
    expect desk.verdicts(upload_lines(desk, block + block)) == [:ignored, :untriaged]
  })
}

test "a repeated request doesn't undo a verdict that was given since" {
  with_server(() => {
    desk = new_desk()
    run = upload_lines(desk, block)
    (ann, mutant) = (desk.owner.with_header("idempotency-key", "click 1"), desk.mutants(run)[0])
    expect desk.mark(ann, mutant, :ignored).text_at("verdict") == "ignored"
    desk.mark_at(run, "a.c", :needs_test)
    expect desk.mark(ann, mutant, :ignored).text_at("verdict") == "needs_test"

    expect desk.owner.delete("{desk.path}/runs/{run}?force=true").status() == 204
    expect desk.mark(ann, mutant, :ignored).status() == 409
  })
}

test "verdicts that are given during uploads reach every one of them" {
  set_time_limit(120s)
  with_server(() => {
    desk = new_desk()
    (bo, lines) = (desk.join("bo"), block + block)
    found = desk.mutants(upload_lines(desk, lines))
    _ = simulate(only: [], () => tasks.map_index(4, i => match i {
      0 => desk.mark(desk.owner, found[0], :equivalent).status()
      1 => desk.mark(bo, found[1], :needs_test).status()
      else => upload_lines(desk, lines)
    }))

    runs = desk.owner.get("{desk.path}/runs")
    expect runs.int_at("items.size") == 3
    for at in 0..3 {
      expect desk.verdicts(runs.int_at("items.{at}.id")) == [:equivalent, :needs_test]
    }
  })
}

test "a late verdict reaches a run that's uploaded while the one between them is deleted" {
  set_time_limit(120s)
  with_server(() => {
    desk = new_desk()
    (first, second) = (upload_lines(desk, block), upload_lines(desk, block))
    mutant = desk.mutants(first)[0]
    desk.mark_at(first, "a.c", :ignored)
    statuses = simulate(only: [], () => tasks.map_index(3, i => match i {
      0 => desk.mark(desk.owner, mutant, :equivalent).status()
      1 => desk.owner.delete("{desk.path}/runs/{second}").status()
      else => desk.owner.post("{desk.path}/runs", upload_of([file_of(block)])).status()
    }))

    expect statuses == [200, 204, 201]
    latest = desk.owner.get("{desk.path}/runs").int_at("items.0.id")
    expect latest != first and desk.verdicts(latest) == [:equivalent]
    expect test_db.rows("select id from mark").size == 1
  })
}

test "a note can have 2,000 bytes, and a verdict with a longer one changes nothing" {
  with_server(() => {
    (desk, longest) = (desk_with_a(), "é".repeat(1_000))
    desk.mark_at(1, "a.c", :ignored, longest)
    expect desk.mark(desk.owner, desk.mutants(1)[0], :needs_test, "{longest}a").status() == 400
    kept = desk.mutants(1)[0]
    expect kept.verdict == :ignored and kept.note == longest
  })
}
