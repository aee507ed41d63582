// Files that say where they were before.
import keys { FakeKeys }
import server/scenarios
import ./helpers { Desk, file_of, new_desk, upload_of, with_server }
import ./mutants { Verdict }
import ./upload { File, FilePath, OldPath }

with scenarios
with Keys, KeyChecks = FakeKeys.with_keys([("DATABASE_URL", "".bytes)])

const block: List<Text> = ["p", "q", "a < b", "r", "s"]

fn a_at(path: FilePath, old_path: OldPath? = none, times: Size = 1) -> File {
  File { ..file_of(List.filled(times, block).flat_map(lines => lines), path), old_path }
}

fn a_moved() -> File { a_at("lib/a.c", "a.c") }
fn b() -> File { file_of(["p", "q", "c < d", "r", "s"], "b.c") }

// Returns a new team, whose run 1 is A at a.c, and B. Its A is marked equivalent.
fn desk_with_a() -> Desk {
  desk = new_desk()
  mark(desk, desk.upload([a_at("a.c"), b()]), "a.c", :equivalent, "safe")
  desk
}

fn mark(desk: Desk, run: Int, path: Str, verdict: Verdict, note: Str = "") {
  found = desk.mutants(run).filter(mutant => mutant.file == path)
  expect found.size == 1 and desk.mark(desk.owner, found[0], verdict, note).status() == 200
}

// Returns, say, "a.c equivalent, b.c untriaged".
fn shown(desk: Desk, run: Int) -> Text {
  desk.mutants(run).map(mutant => "{mutant.file} {mutant.verdict.name}").join(", ")
}

fn body_with(old_path_json: Str) -> Text {
  upload_of([a_at("a.c")]).replace(`"source"`, "\"old_path\":{old_path_json},\"source\"")
}

test "an old path has a path's limits, and may be null, the path itself or one that no parent has" {
  with_server(() => {
    desk = desk_with_a()
    longest = "é".repeat(500)
    for bad in [`""`, "\"{longest}a\"", `"a\u0000"`, "7"] {
      expect desk.owner.post("{desk.path}/runs", body_with(bad)).status() == 400
    }

    for good in ["null", `"a.c"`, `"nowhere.c"`, "\"{longest}\""] {
      run = desk.owner.post("{desk.path}/runs", body_with(good)).int_at("id")
      expect shown(desk, run) == "a.c equivalent"
    }

    expect shown(desk, desk.upload([a_at("lib/a.c", "A.c")])) == "lib/a.c untriaged"
  })
}

test "a partial upload doesn't fill in an old path, even for a file that has no mutants now" {
  with_server(() => {
    desk = desk_with_a()
    run = desk.upload_to("pr", [a_moved()], is_partial: true)
    expect desk.mutants(run).map(mutant => (copy mutant.file, mutant.is_copy))
      == [("b.c", true), ("lib/a.c", false)]

    emptied = File { ..a_moved(), mutants: [] }
    expect shown(desk, desk.upload_to("main", [emptied], is_partial: true)) == "b.c untriaged"
  })
}
