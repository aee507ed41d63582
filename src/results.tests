import keys { FakeKeys }
import server/scenarios { Reply }
import ./helpers {
  Desk, a_at, desk_with_a, desk_with_a_and_b, file_of, lettered, mutants_in, new_desk, query_of,
  rows_in, with_server,
}
import ./mutants { Verdict }

with scenarios
with Keys, KeyChecks = FakeKeys.with_keys([("DATABASE_URL", "".bytes)])

fn places(reply: Reply) -> List<Text> { mutants_in(reply).map(each => "{each.file}:{each.line}") }

test "the untriaged survivors of the boundary operator under the parser" {
  with_server(() => {
    desk = new_desk()
    bo = desk.join("bo")
    var parser = file_of(
      ["a < 1", "b < 2", "c < 3 // killed", "d < 4", "e < 5", "f < 6", "g < 7"],
      "src/parser/lex.c",
    )
    parser.mutants[3].operator = "negate"
    parser.mutants[4].outcome = :no_coverage
    parser.mutants[5].outcome = :timeout
    parser.mutants[6].outcome = :error
    files = [parser, file_of(["h < 8"], "src/emit.c")]
    run = desk.upload(files)

    filter = `verdict = "untriaged" and operator = "boundary" and file starts_with "src/parser/"`
    path = "{desk.save_query(bo, query_of(filter, "-line", is_shared: true))}/results"
    found = desk.owner.get(path)
    expect places(found) == ["src/parser/lex.c:5", "src/parser/lex.c:2", "src/parser/lex.c:1"]
    expect found.int_at("total") == 3 and found.int_at("run.id") == run

    _ = desk.mark(bo, mutants_in(found)[1], :needs_test)
    _ = desk.upload(files)
    expect places(bo.get(path)) == ["src/parser/lex.c:5", "src/parser/lex.c:1"]
  })
}

test "a query reads the latest run, unless it's given another of the team's" {
  with_server(() => {
    (desk, other) = (new_desk("ann"), new_desk("bo"))
    path = "{desk.save_query(desk.owner, query_of(""))}/results"
    expect desk.owner.get(path).status() == 404

    first = desk.upload([file_of(["a < b"], "old.c")])
    _ = desk.upload([file_of(["a < b"], "new.c")])

    // Their first two runs have the same ids as ours.
    theirs = List.filled_by(3, _ => other.upload([file_of(["a < b"], "theirs.c")]))[2]
    expect places(desk.owner.get(path)) == ["new.c:1"]
    expect places(desk.owner.get("{path}?run={first}")) == ["old.c:1"]
    expect desk.owner.get("{path}?run={theirs}").status() == 404
    expect desk.join("cy").get(path).status() == 404
  })
}

test "triaging one page doesn't make the next one skip anything" {
  with_server(() => {
    desk = new_desk()
    _ = desk.upload([file_of(["a < 1", "b < 2", "c < 3"], "a.c")])
    path =
      "{desk.save_query(desk.owner, query_of("verdict = 'untriaged'", "file"))}/results?limit=2"
    page = desk.owner.get(path)
    expect page.int_at("total") == 3
    for mutant in mutants_in(page) { _ = desk.mark(desk.owner, mutant, :ignored) }
    expect places(desk.owner.get("{path}&after={page.text_at("next")}")) == ["a.c:3"]
  })
}

test "a sheet has the query's mutants in its order, and no cell runs as a formula" {
  with_server(() => {
    desk = new_desk()
    var file = file_of(["a < 1", "b < 2 // killed", "c < 3"], "a.c")
    file.mutants[2].replacement = "== 3"
    found = desk.mutants(desk.upload([file]))
    _ = desk.mark(desk.owner, found[2], :needs_test, "Ask \"Zoë\",\nthen add one")

    path = "{desk.save_query(desk.owner, query_of("", "-line"))}/results.csv"
    reply = desk.owner.get(path)
    expect reply.header("content-type") == "text/csv; charset=utf-8"
    expect reply.header("content-disposition").starts_with("attachment")

    rows = rows_in(reply)
    expect rows.size == 3
    expect rows[0].join(" ")
      == "id commit file line operator original replacement outcome verdict note reviewer marked_at identity is_copy"
    expect rows[1][..11].join("|")
      == "{found[2].id}|c0ffee|a.c|3|boundary|<|'== 3|survived|needs_test|Ask \"Zoë\",\nthen add one|ann"
    expect rows[1][11].starts_with("2027-03-01T09:")
    expect rows[2].join("|")
      == "{found[0].id}|c0ffee|a.c|1|boundary|<|<=|survived|untriaged||||{found[0].identity}|false"
    expect desk.join("bo").get(path).status() == 404
  })
}

test "a search that would keep the database busy with one mutant is refused" {
  with_server(() => {
    desk = new_desk()
    var file = file_of(["a < b"])
    file.mutants[0].original = "a".repeat(60_000)
    file.mutants[0].replacement = "%{"a".repeat(30_000)}b"
    _ = desk.upload([file])

    path = "{desk.save_query(desk.owner, query_of("original like replacement"))}/results"
    for ending in ["", ".csv", ".csv?engine=memory"] {
      expect desk.owner.get("{path}{ending}").status() == 422
    }
  })
}

test "an upload between two pages doesn't cut the results short" {
  with_server(() => {
    (desk, files) = (new_desk(), [file_of(["a < 1", "b < 2", "c < 3"], "a.c")])
    _ = desk.upload(files)
    path = "{desk.save_query(desk.owner, query_of("", "-id"))}/results?limit=2"
    page = desk.owner.get(path)
    _ = desk.upload(files)
    expect places(desk.owner.get("{path}&after={page.text_at("next")}")) == ["a.c:1"]
  })
}

test "in any order, the pages add up to the list that was begun, whatever is uploaded meanwhile" {
  sort = each("", "-id", "file,line", "-line", "identity", "verdict,-file", "run_id")
  with_server(() => {
    (desk, lines) = (new_desk(), List.filled_by(3, n => "a < {n}"))
    _ = desk.upload([file_of(lines, "a.c"), file_of(lines, "b.c")])
    path = "{desk.save_query(desk.owner, query_of("", sort))}/results"
    whole = mutants_in(desk.owner.get(path))

    var after = ""
    for at in 0..6 by 2 {
      page = desk.owner.get("{path}?limit=2&after={after}")
      expect mutants_in(page) == whole[at..at + 2] and page.int_at("total") == 6
      expect page.contains(`"next"`) == (at < 4)
      if at < 4 { after = page.text_at("next") }
      _ = desk.upload([file_of(["moved"] + lines, "b.c")])
    }
  })
}

test "a page's next only works for its own run, while that's there" {
  with_server(() => {
    (desk, files) = (new_desk(), [file_of(["a < 1", "b < 2"], "a.c")])
    (first, second) = (desk.upload(files), desk.upload(files))
    path = "{desk.save_query(desk.owner, query_of(""))}/results?limit=1"
    next = desk.owner.get("{path}&run={first}").text_at("next")
    expect places(desk.owner.get("{path}&run={first}&after={next}")) == ["a.c:2"]
    expect desk.owner.get("{path}&run={second}&after={next}").status() == 400
    for wrong in ["1", "1.x", ".", next.trim_prefix("1.")] {
      expect desk.owner.get("{path}&after={wrong}").status() == 400
    }

    expect desk.owner.delete("{desk.path}/runs/{first}").status() == 204
    expect desk.owner.get("{path}&after={next}").status() == 404
  })
}

// Reads a query one mutant to a page, and marks each before it asks for the next. Returns their
// lines.
fn mark_while_paging(
  desk: Desk,
  query: Str,
  verdict: Verdict,
  note_for: fn(Mutant) -> Text,
) -> List<Int> {
  path = "{desk.save_query(desk.owner, query)}/results?limit=1"
  var lines = List<Int>(), after = ""
  loop {
    page = desk.owner.get("{path}&after={after}")
    expect page.status() == 200
    mutant = mutants_in(page)[0]
    lines.push(mutant.line)
    expect desk.mark(desk.owner, mutant, verdict, note_for(mutant)).status() == 200
    if not page.contains(`"next"`) { return lines }
    after = page.text_at("next")
  }
}

test "marking a mutant with long code, or replacing a long note, doesn't get the next page refused" {
  with_server(() => {
    desk = new_desk()
    var file = file_of(["a < 1", "b < 2", "c < 3"])
    for at, letter in ["a", "b", "c"] { file.mutants[at].original = letter.repeat(1_500) }
    _ = desk.upload([file])

    by_code = query_of(`verdict = "untriaged"`, "original")
    expect mark_while_paging(desk, by_code, :needs_test, m => m.original[..1].repeat(2_000))
      == [1, 2, 3]

    by_note = query_of(`verdict = "needs_test"`, "note")
    expect mark_while_paging(desk, by_note, :equivalent, _ => "done") == [1, 2, 3]
  })
}

test "results and sheets are of main, or of the latest run of the branch that's asked for" {
  with_server(() => {
    desk = desk_with_a_and_b()
    _ = desk.upload_to("pr", lettered("C"))
    path = "{desk.save_query(desk.owner, query_of(""))}/results"
    on_main = desk.owner.get(path)
    expect places(on_main) == ["a.c:3", "b.c:3"]
    expect ["id", "branch", "from_branch", "is_partial"].map(
      field => on_main.json_at("run.{field}")
    ) == ["1", `"main"`, "null", "false"]
    listed = desk.owner.get("{desk.path}/runs?branch=pr")
    expect listed.int_at("items.size") == 1 and listed.int_at("items.0.id") == 2

    for choice in ["?branch=pr", "?run=2"] {
      found = desk.owner.get("{path}{choice}")
      expect places(found) == ["c.c:3"] and found.int_at("run.id") == 2
      expect desk.owner.get("{path}.csv{choice}").body.contains("c.c")
    }

    for ending in ["", ".csv"] {
      expect desk.owner.get("{path}{ending}?branch=").body.contains("a.c")
      expect desk.owner.get("{path}{ending}?branch=PR").status() == 404
      expect desk.owner.get("{path}{ending}?branch=pr&run=2").status() == 400
    }

    expect desk.summary(desk.upload_to("main", lettered("AB"))) == "a.c equivalent, b.c untriaged"
    for run in [1, 3] {
      expect desk.owner.delete("{desk.path}/runs/{run}?force=true").status() == 204
    }

    expect desk.owner.get(path).status() == 404
  })
}

test "later pages of a branch stay on their first page's run" {
  with_server(() => {
    desk = desk_with_a_and_b()
    _ = desk.upload_to("pr", lettered("CD"))
    path = "{desk.save_query(desk.owner, query_of(""))}/results?limit=1"
    later = "{path}&after={desk.owner.get("{path}&branch=pr").text_at("next")}"
    _ = desk.upload_to("pr", lettered("EF"))
    for choice in ["", "&branch=pr", "&run=2"] {
      expect places(desk.owner.get("{later}{choice}")) == ["d.c:3"]
    }

    for choice in ["&branch=main", "&branch=pr&run=2"] {
      expect desk.owner.get("{later}{choice}").status() == 400
    }
  })
}

test "a query can tell copies from the mutants that were sent, in both engines" {
  with_server(() => {
    desk = desk_with_a_and_b()
    _ = desk.upload_to("pr", lettered("C"), is_partial: true)
    for (filter, sort, expected) in [
      ("is_copy = false", "", "c.c false"),
      ("is_copy = true", "", "a.c true, b.c true"),
      ("", "is_copy", "c.c false, a.c true, b.c true"),
      ("", "-is_copy,-file", "b.c true, a.c true, c.c false"),
    ] {
      path = "{desk.save_query(desk.owner, query_of(filter, sort))}/results"
      found = mutants_in(desk.owner.get("{path}?branch=pr"))
      expect found.map(mutant => "{mutant.file} {mutant.is_copy}").join(", ") == expected
      for engine in ["database", "memory"] {
        reply = desk.owner.get("{path}.csv?branch=pr&engine={engine}")
        rows = rows_in(reply)[1..]
        expect rows.map(row => "{row[2]} {row[row.size - 1]}").join(", ") == expected
      }
    }
  })
}

// README.md warns of this, and of the next two.
test "a sheet may have a quote inside a cell, where the JSON has the code as it was sent" {
  with_server(() => {
    desk = new_desk()
    var file = a_at("a.c")
    file.mutants[0].original = "for(i=0;i<n;++i)"
    file.mutants[0].replacement = "f(a,-b)"
    desk.mark_at(desk.upload([file]), "a.c", :equivalent)

    path = "{desk.save_query(desk.owner, query_of(""))}/results"
    for engine in ["database", "memory"] {
      expect rows_in(desk.owner.get("{path}.csv?engine={engine}"))[1][5..7].join(" ")
        == "for(i=0;i<n;'++i) f(a,'-b)"
    }

    found = mutants_in(desk.owner.get(path))[0]
    expect (found.original, found.replacement) == ("for(i=0;i<n;++i)", "f(a,-b)")
  })
}

test "a date in a filter means midnight in UTC" {
  with_server(() => {
    desk = desk_with_a()
    for (filter, expected) in [
      ("marked_at = 2027-03-01", ""),
      ("marked_at <= 2027-03-01", ""),
      ("marked_at >= 2027-03-01 and marked_at < 2027-03-02", "a.c:3"),
    ] {
      found = desk.owner.get("{desk.save_query(desk.owner, query_of(filter))}/results")
      expect places(found).join(" ") == expected
    }
  })
}

test "an unknown parameter is ignored, so the results are main's" {
  with_server(() => {
    desk = desk_with_a()
    _ = desk.upload_to("pr", lettered("B"))
    path = "{desk.save_query(desk.owner, query_of(""))}/results"
    expect places(desk.owner.get("{path}?branch=pr")) == ["b.c:3"]
    for slip in ["Branch=pr", "run_id=2"] {
      found = desk.owner.get("{path}?{slip}")
      expect found.status() == 200 and places(found) == ["a.c:3"]
    }
  })
}
