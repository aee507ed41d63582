import keys { FakeKeys }
import server/scenarios
import server/test_db
import ./helpers { file_of, new_desk, query_of, with_server }
import ./mutants { Verdict }

with scenarios
with Keys, KeyChecks = FakeKeys.with_keys([("DATABASE_URL", "".bytes)])

test "a query is hidden, even from an owner, except while it's shared" {
  with_server(() => {
    desk = new_desk()
    bo = desk.join("bo")
    path = desk.save_query(bo, query_of("line > 3"))
    expect bo.get(path).text_at("filter") == "line > 3"
    expect desk.owner.get("{desk.path}/queries").int_at("items.size") == 0
    expect desk.owner.get(path).status() == 404 and desk.owner.delete(path).status() == 404

    expect bo.put(path, query_of("line > 4", "-line", is_shared: true)).status() == 200
    expect desk.owner.get("{desk.path}/queries").text_at("items.0.filter") == "line > 4"
    expect desk.owner.get(path).text_at("sort") == "-line"

    expect bo.put(path, query_of("line > 4")).status() == 200
    expect desk.owner.get(path).status() == 404
    expect bo.delete(path).status() == 204 and bo.get(path).status() == 404
  })
}

test "queries are listed oldest first, a page at a time, even after a change" {
  with_server(() => {
    desk = new_desk()
    names: List<Text> = ["e", "b", "d", "a", "c"]
    paths = names.map(name => desk.save_query(desk.owner, query_of("", name: name)))
    expect desk.owner.put(paths[0], query_of("line > 1", name: "e")).status() == 200

    first = desk.owner.get("{desk.path}/queries?limit=3")
    rest = desk.owner.get("{desk.path}/queries?after={first.text_at("next")}")
    expect [0, 1, 2].map(at => first.text_at("items.{at}.name")) == names[..3]
    expect [0, 1].map(at => rest.text_at("items.{at}.name")) == names[3..]
  })
}

test "only its author changes a shared query, and an owner may delete it too" {
  with_server(() => {
    desk = new_desk()
    (bo, cy) = (desk.join("bo"), desk.join("cy"))
    path = desk.save_query(bo, query_of("", is_shared: true))
    expect cy.put(path, query_of("")).status() == 403 and cy.delete(path).status() == 403
    expect desk.owner.put(path, query_of("")).status() == 403
    expect desk.owner.delete(path).status() == 204
  })
}

test "someone who leaves takes their private queries with them" {
  with_server(() => {
    desk = new_desk()
    bo = desk.join("bo")
    _ = desk.save_query(bo, query_of("", name: "Mine"))
    _ = desk.save_query(bo, query_of("", is_shared: true, name: "Ours"))
    expect bo.delete(desk.member_path("bo")).status() == 204
    expect test_db.rows("select name from saved_query") == [[some("Ours")]]
  })
}

test "a query that's wrong isn't saved" {
  with_server(() => {
    desk = new_desk()
    path = desk.save_query(desk.owner, query_of(""))
    for (filter, sort) in [
      ("line >", ""),
      ("team_id = 'x'", ""),
      ("line = 'three'", ""),
      ("line contains 3", ""),
      ("run.commit = 'x'", ""),
      ("file = $me", ""),
      ("marked_at > 0000-01-01", ""),
      ("null = null", ""),
      ("line < null", ""),
      ("reviewer in (null)", ""),
      ("verdict = 'untriage'", ""),
      ("verdict = null", ""),
      ("verdict like 'needs test'", ""),
      ("line = 1 or not ('done' != verdict)", ""),
      ("outcome in ('survived', 'killed')", ""),
      ("", "size"),
      ("", "line,,file"),
    ] {
      expect desk.owner.post("{desk.path}/queries", query_of(filter, sort)).status() == 400
      expect desk.owner.put(path, query_of(filter, sort)).status() == 400
    }
  })
}

test "each member can save 1,000 queries" {
  with_server(() => {
    desk = new_desk()
    _ = desk.save_query(desk.owner, query_of(""))
    helpers.change_database("""
      insert into saved_query (team_id, author_id, name, filter, sort, is_shared)
      select team_id, author_id, name, filter, sort, is_shared from saved_query, generate_series(1, 998)
      """)
    expect desk.owner.post("{desk.path}/queries", query_of("")).status() == 201
    expect desk.owner.post("{desk.path}/queries", query_of("")).status() == 409
    expect desk.join("bo").post("{desk.path}/queries", query_of("")).status() == 201
  })
}

test "a test for a verdict or an outcome is only saved if it can find a survivor" {
  with_server(() => {
    desk = new_desk()
    var file = file_of(Verdict.all.map(verdict => "a < {verdict.name}"))
    file.mutants[0].outcome = :no_coverage
    for at, mutant in desk.mutants(desk.upload([file])) {
      expect desk.mark(desk.owner, mutant, Verdict.all[at]).status() == 200
    }

    var saved = 0
    for field in ["verdict", "outcome"] {
      for value in [
        "null", "'ignored'", "'survived'", "'killed'", "'Ignored'", "'NEEDS%'", "'no_'", "''",
      ] {
        var filters: List<Text> = ["{field} in ({value})"]
        for operator in ["=", "contains", "starts_with", "like"] {
          filters.extend(["{field} {operator} {value}", "{value} {operator} {field}"])
        }

        for filter in filters {
          reply = desk.owner.post("{desk.path}/queries", query_of(filter))
          if reply.status() == 400 { continue }
          found = desk.owner.get("{desk.path}/queries/{reply.int_at("id")}/results")
          expect (filter, found.int_at("total") > 0) == (filter, true)
          saved += 1
        }
      }
    }

    // Each whole word works in 9 ways, 'Ignored' in 6, 'NEEDS%' in 1, 'no_' in 2 and each '' in 2.
    expect saved == 31
  })
}

test "a query that an earlier build saved still runs, even if it couldn't be saved now" {
  with_server(() => {
    desk = new_desk()
    _ = desk.upload([file_of(["a < b"])])
    path = desk.save_query(desk.owner, query_of(""))
    helpers.change_database("update saved_query set filter = 'verdict = null or line = 1'")
    expect desk.owner.get("{path}/results").int_at("total") == 1
  })
}

test "a query's name can have 100 characters, whatever their bytes" {
  with_server(() => {
    desk = new_desk()
    for (name, status) in [("é".repeat(100), 201), ("a".repeat(101), 400)] {
      expect desk.owner.post("{desk.path}/queries", query_of("", name: name)).status() == status
    }
  })
}
