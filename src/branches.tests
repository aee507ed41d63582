// How verdicts go from one branch to another.
import keys { FakeKeys }
import server/scenarios { wait }
import ./helpers { desk_with_a_and_b, file_of, lettered, with_server }
import ./upload
import ./mutants

with scenarios
with Keys, KeyChecks = FakeKeys.with_keys([("DATABASE_URL", "".bytes)])

test "a new branch starts from main, which only gets its verdicts by a merge" {
  with_server(() => {
    (desk, files) = (desk_with_a_and_b(), lettered("ABC"))
    pr = desk.upload_to("pr", files)
    expect desk.summary(pr) == "A equivalent, B untriaged, C untriaged"

    desk.mark_file(pr, "A", :ignored)
    desk.mark_file(pr, "C", :needs_test)
    expect desk.summary(desk.upload_to("main", files)) == "A equivalent, B untriaged, C untriaged"
    expect desk.summary(desk.upload_to("main", files, from: "pr"))
      == "A ignored, B untriaged, C needs_test"

    runs = desk.owner.get("{desk.path}/runs")
    expect [0, 1, 2].map(at => runs.json_at("items.{at}.from_branch")) == [`"pr"`, "null", "null"]
  })
}

test "a branch that has runs only takes from main when it says so" {
  with_server(() => {
    desk = desk_with_a_and_b()
    _ = desk.upload_to("pr", lettered("B"))
    expect desk.summary(desk.upload_to("pr", lettered("A"))) == "A untriaged"
    expect desk.summary(desk.upload_to("pr", lettered("A"), from: "main")) == "A equivalent"
  })
}

test "a branch without runs supplies no parent, and main doesn't stand in for it" {
  with_server(() => {
    (desk, files) = (desk_with_a_and_b(), lettered("A"))
    expect desk.summary(desk.upload_to("main", files, from: "nowhere")) == "A equivalent"
    expect desk.summary(desk.upload_to("new", files, from: "nowhere")) == "A untriaged"
  })
}

test "of two parents' verdicts, the one that was given last wins, with its note, reviewer and time" {
  (is_main_last, verdict) = (each(false, true), each(mutants.Verdict.needs_test, :untriaged))
  with_server(() => {
    (desk, files) = (desk_with_a_and_b(), lettered("A"))
    (bo, pr) = (desk.join("bo"), desk.upload_to("pr", files))
    desk.mark_file(pr, "A", :ignored, "earlier")
    wait(1m)
    last = if is_main_last { 1 } else { pr }
    expect desk.mark(bo, desk.mutants(last)[0], verdict, "later").status() == 200
    wait(1m)

    merged = desk.mutants(desk.upload_to("main", files, from: "pr"))[0]
    expect (merged.verdict, merged.note, merged.reviewer) == (verdict, "later", "bo")
    expect merged.marked_at == desk.mutants(last)[0].marked_at
  })
}

fn blocks(count: Size) -> List<upload.File> {
  block: List<Text> = ["p", "q", "a < b", "r", "s"]
  [file_of(List.filled(count, block).flat_map(lines => lines))]
}

test "twins are counted in each parent separately" {
  with_server(() => {
    desk = desk_with_a_and_b()
    for mutant in desk.mutants(desk.upload(blocks(2))) {
      expect desk.mark(desk.owner, mutant, :equivalent).status() == 200
    }

    pr = desk.upload_to("pr", blocks(3))
    expect desk.verdicts(pr) == [:untriaged, :untriaged, :untriaged]
    expect desk.mark(desk.owner, desk.mutants(pr)[1], :needs_test).status() == 200
    expect desk.verdicts(desk.upload(blocks(2))) == [:equivalent, :equivalent]
    expect desk.verdicts(desk.upload_to("main", blocks(3), from: "pr"))
      == [:untriaged, :needs_test, :untriaged]
  })
}

// README.md gives this limit.
test "a parent that missed a change in the number of twins still gives them its old verdicts" {
  with_server(() => {
    desk = desk_with_a_and_b()
    first = desk.mutants(desk.upload(blocks(2)))[0]
    expect desk.mark(desk.owner, first, :equivalent).status() == 200
    _ = desk.upload_to("pr", blocks(2))
    _ = desk.upload(blocks(1))
    expect desk.verdicts(desk.upload(blocks(2))) == [:untriaged, :untriaged]
    expect desk.verdicts(desk.upload_to("main", blocks(2), from: "pr")) == [:equivalent, :untriaged]
  })
}
