import keys { FakeKeys }
import random { Rng }
import tasks
import server/scenarios { kill, start }
import server/test_db
import ./helpers { Desk, file_of, new_desk, with_server }

with scenarios
with Keys, KeyChecks = FakeKeys.with_keys([("DATABASE_URL", "".bytes)])

const block: List<Text> = ["p", "q", "if (a < b)", "r", "s"]

fn upload_lines(desk: Desk, lines: [Text]) -> Int { desk.upload([file_of(lines)]) }

fn mark_first(desk: Desk, run: Int, verdict: Verdict) {
  expect desk.mark(desk.owner, desk.mutants(run)[0], verdict).status() == 200
}

test "a verdict and its note follow a mutant that moves, and a new mutant starts untriaged" {
  with_server(() => {
    desk = new_desk()
    was = desk.mutants(upload_lines(desk, block))[0]
    expect was.verdict == :untriaged and was.reviewer is none
    expect desk.mark(desk.join("bo"), was, :equivalent, "b is never a").text_at("note")
      == "b is never a"

    kill()
    start([])
    now = desk.mutants(upload_lines(desk, [
      "x < y", "", "p", "  q", "", "\tif (a  < b)", "r", "s", "t",
    ]))
    expect now.map(mutant => (mutant.line, mutant.verdict)) == [(1, :untriaged), (6, :equivalent)]
    expect now[1].identity == was.identity
    expect now[1].note == "b is never a" and now[1].reviewer == "bo"
  })
}

test "a verdict lands on one of several identical mutants" {
  with_server(() => {
    desk = new_desk()
    mark_first(desk, upload_lines(desk, block), :ignored)
    expect desk.verdicts(upload_lines(desk, block + block)) == [:ignored, :untriaged]
  })
}

test "a mutant starts untriaged if a line next to it changed, or if it missed a run" {
  with_server(() => {
    desk = new_desk()
    first = upload_lines(desk, block)
    mark_first(desk, first, :ignored)
    expect desk.verdicts(upload_lines(desk, ["p", "Q", "if (a < b)", "r", "s"])) == [:untriaged]
    expect desk.verdicts(upload_lines(desk, block)) == [:untriaged]
  })
}

test "a late verdict goes forward, but not back, and not past a later one" {
  with_server(() => {
    desk = new_desk()
    runs = List.filled_by(5, _ => upload_lines(desk, block))
    mark_first(desk, runs[3], :needs_test)
    mark_first(desk, runs[1], :equivalent)
    expect runs.flat_map(run => desk.verdicts(run))
      == [:untriaged, :equivalent, :equivalent, :needs_test, :needs_test]

    mark_first(desk, runs[2], :untriaged)
    mark_first(desk, runs[3], :ignored)
    expect runs.flat_map(run => desk.verdicts(run))
      == [:untriaged, :equivalent, :untriaged, :ignored, :ignored]
    expect test_db.rows("select id from mark").size == 3
  })
}

test "deleting a bad run lets the next one inherit from the run before" {
  with_server(() => {
    desk = new_desk()
    first = upload_lines(desk, block)
    mark_first(desk, first, :equivalent)
    expect desk.owner.delete("{desk.path}/runs/{desk.upload([])}").status() == 204

    second = upload_lines(desk, block)
    expect desk.owner.delete("{desk.path}/runs/{first}").status() == 204
    expect desk.verdicts(second) == [:equivalent]
    expect desk.owner.delete("{desk.path}/runs/{second}").status() == 204
    expect test_db.rows("select id from mark").is_empty()
  })
}

test "another team's verdicts aren't inherited" {
  with_server(() => {
    (desk, other) = (new_desk("ann"), new_desk("bo"))
    (ours, theirs) = (upload_lines(desk, block), upload_lines(other, block))
    mark_first(desk, ours, :ignored)
    expect other.mark(other.owner, desk.mutants(ours)[0], :equivalent).status() == 404
    expect other.verdicts(theirs) == [:untriaged]
    expect other.verdicts(upload_lines(other, block)) == [:untriaged]
    expect desk.verdicts(upload_lines(desk, block)) == [:ignored]
  })
}

test "verdicts that are given during uploads reach every one of them" {
  set_time_limit(120s)
  with_server(() => {
    desk = new_desk()
    (bo, lines) = (desk.join("bo"), block + block)
    found = desk.mutants(upload_lines(desk, lines))
    _ = simulate(only: [], () => tasks.map_index(4, i => match i {
      0 => desk.mark(desk.owner, found[0], :equivalent).status()
      1 => desk.mark(bo, found[1], :needs_test).status()
      else => upload_lines(desk, lines)
    }))

    runs = desk.owner.get("{desk.path}/runs")
    expect runs.int_at("items.size") == 3
    for at in 0..3 {
      expect desk.verdicts(runs.int_at("items.{at}.id")) == [:equivalent, :needs_test]
    }
  })
}

// ## A model of a team's history
// It keeps only what was uploaded and what was given, and looks back through the runs for a
// verdict.
data ModelRun { id: Int, blocks: List<Int>, given: Map<Int, (Verdict, Text)> }

fn modeled_verdict(runs: [ModelRun], block_number: Int) -> (Verdict, Text) {
  for run in reverse runs {
    if not run.blocks.has(block_number) { break }
    if run.given.get(block_number) is some(given) { return given }
  }

  (:untriaged, "")
}

// Each block has one mutant. They're in any order, with any number of other lines between them.
fn random_file(edit rng: Rng) -> (List<Int>, List<Text>) {
  var blocks = List.filled_by(4, number => number), lines = List<Text>()
  blocks.retain(_ => rng.below(5) > 0)
  rng.shuffle(edit blocks)
  for number in blocks {
    lines.grow_by(rng.below(3), "filler {rng.below(3)}")
    lines.extend(["p", "q", "{" ".repeat(rng.below(3))}a < {number}", "r", "s"])
  }

  (blocks, lines)
}

test "after any uploads and verdicts, each mutant has the nearest verdict in its past" {
  set_time_limit(120s)
  var rng = random.new(each(0..4))
  with_server(() => {
    desk = new_desk()
    var runs = List<ModelRun>()
    for step in 0..30 {
      if runs.is_empty() or rng.below(3) == 0 {
        (blocks, lines) = random_file(edit rng)
        runs.push(ModelRun { id: upload_lines(desk, lines), blocks, given: Map() })
      } else {
        edit run = runs[rng.below(runs.size)]
        if run.blocks.is_empty() { continue }
        (at, verdict) = (rng.below(run.blocks.size), Verdict.all[rng.below(Verdict.all.size)])
        _ = desk.mark(desk.owner, desk.mutants(run.id)[at], verdict, "step {step}")
        run.given[run.blocks[at]] = (verdict, "step {step}")
      }

      for at, run in runs {
        expect desk.mutants(run.id).map(mutant => (mutant.verdict, copy mutant.note))
          == run.blocks.map(number => modeled_verdict(runs[..at + 1], number))
      }
    }
  })
}
