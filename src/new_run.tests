import error
import ./helpers { lettered }

test "a partial run may have 100,000 mutants with its copies, and no more" {
  new = NewRun(Upload { commit: "abc", is_partial: true, files: lettered("C") })
  in_file = Original { id: 1, identity: "", file: "big.c", outcome: :survived }
  replaced = Original { ..in_file, file: "c.c" }
  expect new.left_out(List.filled(99_999, in_file) + [replaced]).size == 99_999
  expect new.left_out(List.filled(100_000, in_file)) fails error.Error { status: 413, .. }
}
