// What happens to twins' verdicts when their number changes, and when it doesn't.
import keys { FakeKeys }
import server/scenarios
import ./helpers { Desk, block, blocks, file_of, new_desk, with_server }
import ./mutants { Verdict }
import ./upload

with scenarios
with Keys, KeyChecks = FakeKeys.with_keys([("DATABASE_URL", "".bytes)])

// Returns a new team, and its first run. That has two blocks, and each has a verdict.
fn marked_twins() -> (Desk, Int) {
  desk = new_desk()
  run = desk.upload([blocks(2)])
  desk.mark_at(run, "a.c:3", :equivalent, "upper")
  desk.mark_at(run, "a.c:8", :needs_test, "lower")
  (desk, run)
}

// Returns each mutant's line, verdict and note. An untriaged one has no reviewer or time either.
fn by_line(desk: Desk, run: Int) -> List<Text> {
  desk.mutants(run).map(mutant => {
    expect (mutant.reviewer is none) == (mutant.verdict == :untriaged)
    expect (mutant.marked_at is none) == (mutant.verdict == :untriaged)
    "{mutant.line} {mutant.verdict.name} {mutant.note}".trim()
  })
}

test "when one of two twins is deleted, the other starts untriaged" {
  with_server(() => {
    (desk, first) = marked_twins()
    expect by_line(desk, desk.upload([blocks(1)])) == ["3 untriaged"]
    expect by_line(desk, first) == ["3 equivalent upper", "8 needs_test lower"]
  })
}

test "when a comment sets one of two twins apart, both start untriaged" {
  with_server(() => {
    (desk, _) = marked_twins()
    commented: List<Text> = ["p", "q", "// why", "a < b", "r", "s"]
    expect by_line(desk, desk.upload([file_of(commented + block)]))
      == ["4 untriaged", "9 untriaged"]
  })
}

test "when a twin is added, all start untriaged, and their new verdicts are carried" {
  with_server(() => {
    (desk, _) = marked_twins()
    second = desk.upload([blocks(3)])
    expect by_line(desk, second) == ["3 untriaged", "8 untriaged", "13 untriaged"]

    desk.mark_at(second, "a.c:8", :ignored)
    expect by_line(desk, desk.upload([blocks(3)])) == ["3 untriaged", "8 ignored", "13 untriaged"]
  })
}

test "twins that move keep their verdicts, and one that's killed still counts" {
  with_server(() => {
    (desk, _) = marked_twins()
    on_top: List<Text> = ["x", "y"]
    var moved = file_of(on_top + block + block)
    moved.mutants[0].outcome = :killed
    expect by_line(desk, desk.upload([moved])) == ["5 equivalent upper", "10 needs_test lower"]
  })
}

test "no verdict, old or late, gets past a run with another number of twins" {
  with_server(() => {
    (desk, first) = marked_twins()
    (second, third) = (desk.upload([blocks(1)]), desk.upload([blocks(2)]))
    desk.mark_at(first, "a.c:3", :ignored)
    expect by_line(desk, second) == ["3 untriaged"]
    expect by_line(desk, third) == ["3 untriaged", "8 untriaged"]
  })
}

test "deleting the run that changed the number of twins lets the next one have their verdicts" {
  with_server(() => {
    (desk, _) = marked_twins()
    expect desk.owner.delete("{desk.path}/runs/{desk.upload([blocks(1)])}").status() == 204
    expect by_line(desk, desk.upload([blocks(2)])) == ["3 equivalent upper", "8 needs_test lower"]
  })
}

test "a twin that's left out doesn't disturb the other mutants of its line" {
  with_server(() => {
    var file = blocks(2)
    file.mutants.append(file.mutants.map(each => upload.Reported { ..each, replacement: ">=" }))
    desk = new_desk()
    given = [(Verdict.equivalent, "upper"), (:ignored, ""), (:needs_test, "lower"), (:ignored, "")]
    for at, mutant in desk.mutants(desk.upload([file])) {
      expect desk.mark(desk.owner, mutant, given[at].0, given[at].1).status() == 200
    }

    _ = file.mutants.remove(0)
    second = desk.upload([file])
    expect desk.mutants(second).map(mutant => copy mutant.replacement) == [">=", "<=", ">="]
    expect by_line(desk, second) == ["3 ignored", "8 untriaged", "8 ignored"]
  })
}

// The ways that a commit or a build can add or remove one twin.
type Edit = delete | put_comment_in | leave_out | add_above | add_below

// Returns the edited file, and which of the old blocks each of its mutants is in, if it isn't new.
fn Edit.applied(self, count: Size, at: Size) -> (upload.File, List<Int?>) {
  var lines = blocks(count).source.lines().map(line => copy line)
  var origins = List.filled_by(count, number => some(number))
  match self {
    :delete => lines.remove_range(5 * at, 5 * at + 5)
    :put_comment_in => lines.insert(5 * at + 2, "// why")
    :leave_out => {}
    :add_above | :add_below => {
      lines.extend(block)
      origins.insert(if self == :add_above { at } else { at + 1 }, none)
    }
  }

  var file = file_of(lines)
  if self == :leave_out { _ = file.mutants.remove(at) }
  if self is :delete | :leave_out { _ = origins.remove(at) }

  (file, origins)
}

// This knows which twin is which, as the desk can't, and doesn't count twins.
test "whichever twin comes or goes, no mutant shows a verdict that was given to another" {
  (change, is_late) = (each(Edit.all), each(false, true))
  with_server(() => {
    desk = new_desk()
    for count in 1..=3 {
      for at in 0..count {
        _ = desk.upload([])
        first = desk.mutants(desk.upload([blocks(count)]))
        (file, origins) = change.applied(count, at)
        second = if is_late { some(desk.upload([file])) } else { none }
        for number, mutant in first {
          expect desk.mark(desk.owner, mutant, :equivalent, "{number}").status() == 200
        }

        now = desk.mutants(second else desk.upload([file]))
        expect now.size == origins.size
        for place, mutant in now {
          expect mutant.verdict == :untriaged or origins[place].map(n => "{n}") == mutant.note
        }
      }
    }
  })
}
