// Files that say where they were before.
import keys { FakeKeys }
import tasks
import server/scenarios { wait }
import ./helpers {
  a_at, b_block, block, desk_with_a, desk_with_a_and_b, file_of, new_desk, upload_of, with_server,
}
import ./upload { File }

with scenarios
with Keys, KeyChecks = FakeKeys.with_keys([("DATABASE_URL", "".bytes)])

fn a_moved() -> File { a_at("lib/a.c", "a.c") }
fn b() -> File { file_of(b_block, "b.c") }

fn body_with(old_path_json: Str) -> Text {
  upload_of([a_at("a.c")]).replace(`"source"`, "\"old_path\":{old_path_json},\"source\"")
}

test "an old path has a path's limits, and may be null, the path itself or one that no parent has" {
  with_server(() => {
    desk = desk_with_a_and_b()
    longest = "é".repeat(500)
    for bad in [`""`, "\"{longest}a\"", `"a\u0000"`, "7"] {
      expect desk.owner.post("{desk.path}/runs", body_with(bad)).status() == 400
    }

    for good in ["null", `"a.c"`, `"nowhere.c"`, "\"{longest}\""] {
      run = desk.owner.post("{desk.path}/runs", body_with(good)).int_at("id")
      expect desk.summary(run) == "a.c equivalent"
    }

    expect desk.summary(desk.upload([a_at("lib/a.c", "A.c")])) == "lib/a.c untriaged"
  })
}

test "a partial upload doesn't fill in an old path, even for a file that has no mutants now" {
  with_server(() => {
    desk = desk_with_a_and_b()
    run = desk.upload_to("pr", [a_moved()], is_partial: true)
    expect desk.mutants(run).map(mutant => (copy mutant.file, mutant.is_copy))
      == [("b.c", true), ("lib/a.c", false)]

    emptied = File { ..a_moved(), mutants: [] }
    expect desk.summary(desk.upload_to("main", [emptied], is_partial: true)) == "b.c untriaged"
  })
}

test "a file that has only moved keeps its verdict, and its identity comes from its new path" {
  with_server(() => {
    (desk, other) = (desk_with_a_and_b(), new_desk("bo"))
    wait(1m)
    (was, now) = (desk.mutants(1)[0], desk.mutants(desk.upload([a_moved(), b()]))[1])
    expect (now.file, now.verdict, now.note, now.reviewer)
      == ("lib/a.c", :equivalent, "safe", "ann")
    expect now.marked_at == was.marked_at
    expect now.identity == other.mutants(other.upload([a_at("lib/a.c")]))[0].identity
    expect desk.summary(desk.upload([a_at("lib/a.c")])) == "lib/a.c equivalent"
  })
}

test "in a file that moves, lines elsewhere may change, but not those around the mutant" {
  with_server(() => {
    desk = desk_with_a_and_b()
    shifted = File { ..file_of(List.filled(10, "new") + block, "lib/a.c"), old_path: "a.c" }
    expect desk.mutants(desk.upload([shifted])).map(mutant => (mutant.line, mutant.verdict))
      == [(13, :equivalent)]

    changed = File { ..file_of(["p", "z", "a < b", "r", "s"], "src/a.c"), old_path: "lib/a.c" }
    expect desk.summary(desk.upload([changed])) == "src/a.c untriaged"
  })
}

test "twins that move keep their verdicts by order, unless their number changes" {
  with_server(() => {
    desk = desk_with_a_and_b()
    twins = desk.mutants(desk.upload([a_at("t.c", times: 2)]))
    expect desk.mark(desk.owner, twins[0], :equivalent).status() == 200
    expect desk.mark(desk.owner, twins[1], :ignored).status() == 200
    expect desk.verdicts(desk.upload([a_at("u.c", "t.c", 2)])) == [:equivalent, :ignored]
    expect desk.verdicts(desk.upload([a_at("v.c", "u.c", 3)]))
      == [:untriaged, :untriaged, :untriaged]
  })
}

// The swap is rule 12's exception.
test "a match at a mutant's own path comes first, unless its twins rule that out" {
  with_server(() => {
    desk = desk_with_a_and_b()
    _ = desk.upload([a_at("a.c"), a_at("z.c")])
    expect desk.summary(desk.upload([a_at("a.c", "z.c"), a_at("z.c", "a.c")]))
      == "a.c equivalent, z.c untriaged"

    _ = desk.upload([a_at("a.c"), a_at("z.c", times: 2)])
    expect desk.summary(desk.upload([a_at("z.c", "a.c")])) == "z.c equivalent"
  })
}

test "files that swap names, or are split in two, keep the verdicts of their different mutants" {
  with_server(() => {
    desk = desk_with_a_and_b()
    desk.mark_at(1, "b.c", :ignored)
    swapped = [a_at("b.c", "a.c"), File { ..b(), path: "a.c", old_path: "b.c" }]
    for _ in 2..=3 {
      expect desk.summary(desk.upload(swapped)) == "a.c ignored, b.c equivalent"
    }

    for mutant in desk.mutants(desk.upload([file_of(block + b_block, "ab.c")])) {
      expect desk.mark(desk.owner, mutant, :needs_test).status() == 200
    }

    expect desk.summary(desk.upload([a_at("a.c", "ab.c"), File { ..b(), old_path: "ab.c" }]))
      == "a.c needs_test, b.c needs_test"
  })
}

test "of files that come from one path, the one that stayed keeps the verdict, or else the first by path" {
  with_server(() => {
    desk = desk_with_a_and_b()
    expect desk.summary(desk.upload([a_at("A.c", "a.c"), a_at("a.c"), a_moved()]))
      == "A.c untriaged, a.c equivalent, lib/a.c untriaged"
    expect desk.summary(desk.upload([a_at("y.c", "a.c"), a_at("Z.c", "a.c")]))
      == "Z.c equivalent, y.c untriaged"

    // What stayed has gained a twin, so it has no match.
    expect desk.summary(desk.upload([a_at("Z.c", times: 2), a_at("z.c", "Z.c")]))
      == "Z.c untriaged, Z.c untriaged, z.c equivalent"
  })
}

test "a merge with a file at both its paths gives the verdict to its own branch's, unless that's a copy" {
  (is_partial, expected) = each(
    (false, "A.c untriaged, a.c equivalent, b.c untriaged"),
    (true, "A.c equivalent, a.c untriaged, b.c untriaged"),
  )
  with_server(() => {
    desk = desk_with_a_and_b()
    _ = desk.upload_to("pr", [a_at("A.c", "a.c")])
    sent: List<File> = if is_partial { [a_at("A.c")] } else { [a_at("A.c"), a_at("a.c"), b()] }
    expect desk.summary(desk.upload_to("main", sent, from: "pr", is_partial: is_partial))
      == expected
  })
}

test "two branches that move a file to different places can both be merged" {
  with_server(() => {
    desk = desk_with_a_and_b()
    moves = [("one", a_at("y.c", "a.c")), ("two", a_at("x.c", "a.c"))]
    for (branch, file) in moves { _ = desk.upload_to(branch, [file], is_partial: true) }
    for (from, file) in moves { _ = desk.upload_to("main", [file], from, is_partial: true) }
    expect desk.summary(5) == "b.c untriaged, x.c equivalent, y.c untriaged"
  })
}

test "a moved file keeps its verdict in a merge if the mutant at its old path takes a later one" {
  with_server(() => {
    desk = desk_with_a_and_b()
    _ = desk.upload_to("pr", [a_moved()])
    both = [a_at("a.c"), a_at("lib/a.c")]
    desk.mark_at(desk.upload_to("pr", both), "a.c", :ignored)
    expect desk.summary(desk.upload_to("main", both, from: "pr"))
      == "a.c ignored, lib/a.c equivalent"
  })
}

test "a mutant that loses a later verdict to another keeps the one from its own branch" {
  with_server(() => {
    desk = desk_with_a_and_b()
    both = [a_at("a.c"), a_at("z.c")]
    desk.mark_at(desk.upload(both), "z.c", :ignored)
    _ = desk.upload_to("pr", [a_at("z.c")])
    _ = desk.upload_to("pr", [a_at("a.c", "z.c")])
    expect desk.summary(4) == "a.c ignored"
    expect desk.summary(desk.upload_to("main", both, from: "pr")) == "a.c equivalent, z.c ignored"
  })
}

test "a rebased pull request's file keeps its verdict, and the copy at its old path doesn't take it" {
  with_server(() => {
    desk = desk_with_a()
    _ = (desk.upload_to("pr", [a_at("a.c")], from: "main"), desk.upload([a_moved()]))
    _ = desk.upload_to("pr", [a_at("lib/a.c")], from: "main", is_partial: true)
    expect desk.summary(4) == "a.c untriaged, lib/a.c equivalent"
    expect desk.mutants(4).map(mutant => mutant.is_copy) == [true, false]

    desk.mark_at(4, "a.c", :ignored)
    _ = desk.upload_to("pr", [a_at("lib/a.c")], from: "main", is_partial: true)
    expect desk.summary(5) == "a.c ignored, lib/a.c equivalent"
  })
}

test "a partial merge that doesn't repeat an old path keeps the verdict, and so does a late one" {
  with_server(() => {
    desk = desk_with_a()
    _ = desk.upload_to("pr", [a_moved()], is_partial: true)
    _ = desk.upload_to("main", [a_at("lib/a.c")], from: "pr", is_partial: true)
    _ = desk.upload_to("main", [], is_partial: true)
    for run in 3..=4 {
      expect desk.summary(run) == "a.c untriaged, lib/a.c equivalent"
        and desk.mutants(run)[0].is_copy
    }

    desk.mark_at(1, "a.c", :ignored)
    expect desk.summary(2) == "lib/a.c ignored"
    for run in 3..=4 { expect desk.summary(run) == "a.c untriaged, lib/a.c ignored" }
    expect desk.summary(desk.upload([a_at("lib/a.c")])) == "lib/a.c ignored"
  })
}

test "a copy that loses a verdict gets its other parent's, and keeps one that the sent file passes up" {
  with_server(() => {
    desk = desk_with_a()
    _ = desk.upload_to("pr", [a_moved()])
    desk.mark_at(desk.upload_to("pr", [a_at("a.c"), a_at("lib/a.c")]), "a.c", :ignored)
    desk.mark_at(1, "a.c", :needs_test)
    _ = desk.upload_to("main", [a_at("lib/a.c")], from: "pr", is_partial: true)
    expect desk.summary(4) == "a.c ignored, lib/a.c needs_test"

    _ = desk.upload_to("next", [a_at("z.c", "a.c")])
    _ = desk.upload([a_at("a.c"), a_at("z.c")])
    desk.mark_at(6, "z.c", :equivalent)
    _ = desk.upload_to("main", [a_at("z.c")], from: "next", is_partial: true)
    expect desk.summary(7) == "a.c ignored, z.c equivalent"
  })
}

test "a late verdict stops at one's own, even on the way to a copy that didn't get that one" {
  with_server(() => {
    desk = desk_with_a()
    _ = (desk.upload([a_at("a.c")]), desk.upload_to("pr", [a_moved()]))
    _ = desk.upload_to("main", [a_at("lib/a.c")], from: "pr", is_partial: true)
    desk.mark_at(2, "a.c", :ignored)
    desk.mark_at(1, "a.c", :needs_test)
    expect desk.summary(4) == "a.c untriaged, lib/a.c ignored"

    // Once the file that was sent has its own, only the copy is offered a late one.
    desk.mark_at(4, "lib/a.c", :equivalent)
    desk.mark_at(2, "a.c", :needs_test)
    expect desk.summary(4) == "a.c needs_test, lib/a.c equivalent"
  })
}

// README.md gives this limit.
test "a verdict that's given at a pull request's old path only follows if its upload names that path" {
  (old_path, expected) =
    each((none, "a.c ignored, lib/a.c equivalent"), (some("a.c"), "lib/a.c ignored"))
  with_server(() => {
    desk = desk_with_a()
    desk.mark_at(desk.upload_to("pr", [a_at("a.c")]), "a.c", :ignored)
    _ = desk.upload([a_moved()])
    _ = desk.upload_to("pr", [a_at("lib/a.c", old_path)], from: "main", is_partial: true)
    expect desk.summary(4) == expected
  })
}

test "if a merge sends a file at both its paths, the one on its own branch keeps the verdict" {
  with_server(() => {
    desk = desk_with_a()
    _ = desk.upload_to("pr", [a_moved()])
    expect desk.summary(desk.upload_to("main", [a_at("a.c"), a_at("lib/a.c")], from: "pr"))
      == "a.c equivalent, lib/a.c untriaged"
  })
}

test "a late verdict follows a file through its moves, until it meets one's own" {
  with_server(() => {
    desk = desk_with_a_and_b()
    _ = (desk.upload([a_moved()]), desk.upload([a_at("src/a.c", "lib/a.c")]))
    desk.mark_at(1, "a.c", :ignored)
    expect desk.across([2, 3], "a.c") == [:ignored, :ignored]

    desk.mark_at(2, "lib/a.c", :needs_test)
    expect desk.across([3], "a.c") == [:needs_test]
      and desk.summary(1) == "a.c ignored, b.c untriaged"

    desk.mark_at(1, "a.c", :equivalent)
    expect desk.across([2, 3], "a.c") == [:needs_test, :needs_test]
  })
}

test "a pull request moves a file, repeats its old path, and is merged" {
  with_server(() => {
    desk = desk_with_a_and_b()
    _ = desk.upload_to("pr", [a_moved()], from: "main", is_partial: true)
    expect desk.summary(2) == "b.c untriaged, lib/a.c equivalent"
    expect desk.summary(1) == "a.c equivalent, b.c untriaged"

    desk.mark_at(2, "lib/a.c", :ignored)
    _ = desk.upload_to("pr", [a_moved()], from: "main", is_partial: true)
    _ = desk.upload_to("main", [a_moved()], from: "pr", is_partial: true)
    for run in 2..=4 {
      expect desk.summary(run) == "b.c untriaged, lib/a.c ignored"
      expect desk.mutants(run).map(mutant => mutant.is_copy) == [true, false]
    }

    desk.mark_at(1, "a.c", :needs_test)
    expect desk.across([2, 3, 4], "a.c") == [:ignored, :needs_test, :needs_test]
  })
}

test "a late verdict passes moves in deleted runs, to a copy and to a file that has moved back" {
  with_server(() => {
    desk = desk_with_a_and_b()
    _ = (desk.upload([a_moved()]), desk.upload([a_at("src/a.c", "lib/a.c")]))
    _ = (desk.upload_to("main", [], is_partial: true), desk.upload([a_at("a.c", "src/a.c")]))
    for run in 2..=3 {
      expect desk.owner.delete("{desk.path}/runs/{run}").status() == 204
    }

    desk.mark_at(1, "a.c", :ignored)
    expect desk.across([4, 5], "a.c") == [:ignored, :ignored]
    desk.mark_at(4, "src/a.c", :needs_test)
    desk.mark_at(1, "a.c", :equivalent)
    expect desk.across([4, 5], "a.c") == [:needs_test, :needs_test]
  })
}

test "a late verdict goes with the file that moved, and not to a new one at its old path" {
  with_server(() => {
    desk = desk_with_a_and_b()
    _ = desk.upload([a_moved()])
    for _ in 3..=4 { _ = desk.upload([a_at("a.c"), a_at("lib/a.c")]) }

    desk.mark_at(1, "a.c", :ignored)
    expect desk.summary(4) == "a.c untriaged, lib/a.c ignored"
    desk.mark_at(3, "lib/a.c", :needs_test)
    desk.mark_at(3, "a.c", :equivalent)
    expect desk.summary(4) == "a.c equivalent, lib/a.c needs_test"
  })
}

test "a late verdict lands on one mutant of a run that has a file at both its paths" {
  is_merge = each(false, true)
  with_server(() => {
    desk = desk_with_a_and_b()
    _ = desk.upload_to("pr", [a_at("A.c", "a.c")])
    from: upload.Branch? = if is_merge { "pr" } else { none }
    _ = desk.upload_to("main", [a_at("A.c", "a.c"), a_at("a.c")], from)
    _ = desk.upload([a_at("A.c")])
    desk.mark_at(1, "a.c", :ignored)
    expect [2, 3, 4].map(run => desk.summary(run))
      == ["A.c ignored", "A.c untriaged, a.c ignored", "A.c untriaged"]
  })
}

test "a verdict that's given while its file is moved on two branches reaches both" {
  set_time_limit(120s)
  with_server(() => {
    desk = desk_with_a_and_b()
    (mutant, pr) = (desk.mutants(1)[0], desk.upload_to("pr", [a_at("a.c")]))
    _ = simulate(only: [], () => tasks.map_index(3, i => match i {
      0 => desk.mark(desk.owner, mutant, :ignored).status()
      1 => desk.upload([a_moved()])
      else => desk.upload_to("pr", [a_at("src/a.c", "a.c")])
    }))

    expect desk.across([pr, 3, 4], "a.c") == [:ignored, :ignored, :ignored]
  })
}
