// How verdicts go from one branch to another.
import keys { FakeKeys }
import tasks
import server/scenarios { wait }
import server/test_db
import ./helpers { Desk, blocks, desk_with_a_and_b, lettered, with_server }
import ./mutants { Verdict }

with scenarios
with Keys, KeyChecks = FakeKeys.with_keys([("DATABASE_URL", "".bytes)])

test "a new branch starts from main, which only gets its verdicts by a merge" {
  with_server(() => {
    (desk, files) = (desk_with_a_and_b(), lettered("ABC"))
    pr = desk.upload_to("pr", files)
    expect desk.summary(pr) == "a.c equivalent, b.c untriaged, c.c untriaged"

    desk.mark_at(pr, "a.c", :ignored)
    desk.mark_at(pr, "c.c", :needs_test)
    expect desk.summary(desk.upload_to("main", files))
      == "a.c equivalent, b.c untriaged, c.c untriaged"
    expect desk.summary(desk.upload_to("main", files, from: "pr"))
      == "a.c ignored, b.c untriaged, c.c needs_test"

    runs = desk.owner.get("{desk.path}/runs")
    expect [0, 1, 2].map(at => runs.json_at("items.{at}.from_branch")) == [`"pr"`, "null", "null"]
  })
}

test "a branch that has runs only takes from main when it says so" {
  with_server(() => {
    desk = desk_with_a_and_b()
    _ = desk.upload_to("pr", lettered("B"))
    expect desk.summary(desk.upload_to("pr", lettered("A"))) == "a.c untriaged"
    expect desk.summary(desk.upload_to("pr", lettered("A"), from: "main")) == "a.c equivalent"
  })
}

test "a branch without runs supplies no parent, and main doesn't stand in for it" {
  with_server(() => {
    (desk, files) = (desk_with_a_and_b(), lettered("A"))
    expect desk.summary(desk.upload_to("main", files, from: "nowhere")) == "a.c equivalent"
    expect desk.summary(desk.upload_to("new", files, from: "nowhere")) == "a.c untriaged"
  })
}

test "of two parents' verdicts, the one that was given last wins, with its note, reviewer and time" {
  (is_main_last, verdict) = (each(false, true), each(Verdict.needs_test, :untriaged))
  with_server(() => {
    (desk, files) = (desk_with_a_and_b(), lettered("A"))
    (bo, pr) = (desk.join("bo"), desk.upload_to("pr", files))
    desk.mark_at(pr, "a.c", :ignored, "earlier")
    wait(1m)
    last = if is_main_last { 1 } else { pr }
    expect desk.mark(bo, desk.mutants(last)[0], verdict, "later").status() == 200
    wait(1m)

    merged = desk.mutants(desk.upload_to("main", files, from: "pr"))[0]
    expect (merged.verdict, merged.note, merged.reviewer) == (verdict, "later", "bo")
    expect merged.marked_at == desk.mutants(last)[0].marked_at
  })
}

test "twins are counted in each parent separately" {
  with_server(() => {
    desk = desk_with_a_and_b()
    for mutant in desk.mutants(desk.upload([blocks(2)])) {
      expect desk.mark(desk.owner, mutant, :equivalent).status() == 200
    }

    pr = desk.upload_to("pr", [blocks(3)])
    expect desk.verdicts(pr) == [:untriaged, :untriaged, :untriaged]
    expect desk.mark(desk.owner, desk.mutants(pr)[1], :needs_test).status() == 200
    expect desk.verdicts(desk.upload([blocks(2)])) == [:equivalent, :equivalent]
    expect desk.verdicts(desk.upload_to("main", [blocks(3)], from: "pr"))
      == [:untriaged, :needs_test, :untriaged]
  })
}

// README.md gives this limit.
test "a parent that missed a change in the number of twins still gives them its old verdicts" {
  with_server(() => {
    desk = desk_with_a_and_b()
    first = desk.mutants(desk.upload([blocks(2)]))[0]
    expect desk.mark(desk.owner, first, :equivalent).status() == 200
    _ = desk.upload_to("pr", [blocks(2)])
    _ = desk.upload([blocks(1)])
    expect desk.verdicts(desk.upload([blocks(2)])) == [:untriaged, :untriaged]
    expect desk.verdicts(desk.upload_to("main", [blocks(2)], from: "pr"))
      == [:equivalent, :untriaged]
  })
}

test "a late verdict replaces what a merge inherited, from either parent" {
  with_server(() => {
    (desk, files) = (desk_with_a_and_b(), lettered("AB"))
    desk.mark_at(desk.upload_to("pr", files), "a.c", :ignored)
    desk.mark_at(1, "a.c", :needs_test)
    _ = desk.upload_to("main", files, from: "pr")
    expect desk.across([1, 2, 3], "a.c") == [:needs_test, :ignored, :needs_test]

    desk.mark_at(2, "a.c", :untriaged, "look again")
    expect desk.across([1, 2, 3], "a.c") == [:needs_test, :untriaged, :untriaged]
    expect desk.mutants(3)[0].note == "look again"

    // That one was only inherited, so it doesn't stop the next.
    desk.mark_at(1, "a.c", :equivalent)
    expect desk.across([1, 2, 3], "a.c") == [:equivalent, :untriaged, :equivalent]
    expect test_db.rows("select id from mark").size == 2
  })
}

test "a late verdict goes through a merge and onto other branches, until it meets one's own" {
  with_server(() => {
    (desk, files) = (desk_with_a_and_b(), lettered("ABC"))
    _ = desk.upload_to("pr", files)
    _ = desk.upload_to("main", files, from: "pr")
    for branch in ["main", "next"] { _ = desk.upload_to(branch, files) }

    desk.mark_at(4, "c.c", :ignored)
    for path in ["b.c", "c.c"] { desk.mark_at(2, path, :needs_test) }
    expect desk.across([1, 2, 3, 4, 5], "b.c")
      == [:untriaged, :needs_test, :needs_test, :needs_test, :needs_test]
    expect desk.across([2, 3, 4, 5], "c.c") == [:needs_test, :needs_test, :ignored, :ignored]
  })
}

test "a late verdict gets round one that was given on main, by way of a branch" {
  with_server(() => {
    (desk, files) = (desk_with_a_and_b(), lettered("AB"))
    _ = desk.upload_to("pr", files)
    desk.mark_at(desk.upload(files), "b.c", :ignored)
    _ = (desk.upload(files), desk.upload_to("main", files, from: "pr"), desk.upload(files))
    desk.mark_at(1, "b.c", :needs_test)
    expect desk.across([2, 3, 4, 5, 6], "b.c")
      == [:needs_test, :ignored, :ignored, :needs_test, :needs_test]
  })
}

test "a late verdict passes a deleted run within its branch, but doesn't leave the branch from it" {
  with_server(() => {
    (desk, files) = (desk_with_a_and_b(), lettered("AB"))
    for _ in 2..=4 { _ = desk.upload_to("pr", files) }
    _ = (desk.upload_to("main", files, from: "pr"), desk.upload_to("pr", files))
    expect desk.owner.delete("{desk.path}/runs/4").status() == 204

    desk.mark_at(2, "b.c", :ignored)
    expect desk.across([2, 3, 6, 1, 5], "b.c")
      == [:ignored, :ignored, :ignored, :untriaged, :untriaged]
  })
}

test "a late verdict doesn't enter a branch through a deleted run" {
  with_server(() => {
    (desk, files) = (desk_with_a_and_b(), lettered("AB"))
    for _ in 2..=3 { _ = desk.upload_to("pr", files) }
    expect desk.owner.delete("{desk.path}/runs/2").status() == 204
    desk.mark_at(1, "a.c", :ignored)
    expect desk.summary(3) == "a.c equivalent, b.c untriaged"
  })
}

test "verdicts that are given on both branches during a merge reach it" {
  set_time_limit(120s)
  with_server(() => {
    (desk, files) = (desk_with_a_and_b(), lettered("AB"))
    (bo, pr) = (desk.join("bo"), desk.upload_to("pr", files))
    (on_main, on_pr) = (desk.mutants(1), desk.mutants(pr))
    _ = simulate(only: [], () => tasks.map_index(4, i => match i {
      0 => desk.mark(desk.owner, on_main[0], :ignored).status()
      1 => desk.mark(bo, on_pr[1], :needs_test).status()
      2 => desk.upload_to("main", files, from: "pr")
      else => desk.upload_to("next", files, from: "pr")
    }))

    for run in 2..=4 { expect desk.summary(run) == "a.c ignored, b.c needs_test" }
    expect desk.summary(1) == "a.c ignored, b.c untriaged"
  })
}
