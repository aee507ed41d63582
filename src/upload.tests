import ./helpers { block }

fn mutant_on(line: LineNumber, replacement: Str = "<=", outcome: Outcome = :survived) -> Reported {
  Reported { line, operator: "boundary", original: "<", replacement, outcome }
}

fn file_with(lines: [Text], mutants: [Reported], path: FilePath = "a.c") -> File {
  File { path, source: lines.join("\n"), mutants }
}

fn identities_of(files: [File]) -> List<Identity> {
  Upload { commit: "abc", files }.identify().map(mutant => mutant.identity)
}

test "the order of an upload's files and lines doesn't matter" {
  (first, second) = (mutant_on(3), mutant_on(8, outcome: :killed))
  other = file_with(block, [first], "b.c")
  sorted = Upload { commit: "abc", files: [file_with(block + block, [first, second]), other] }
  shuffled = Upload { commit: "abc", files: [other, file_with(block + block, [second, first])] }
  expect shuffled.identify() == sorted.identify()
  expect sorted.identify().map(mutant => (mutant.reported.line, mutant.identity.order))
    == [(3, 0), (8, 1), (3, 0)]
}

test "identical mutants of one line are told apart by the order that they were sent in" {
  files = [file_with(block, [mutant_on(3, outcome: :killed), mutant_on(3)])]
  mutants = Upload { commit: "abc", files }.identify()
  expect mutants.map(mutant => (mutant.reported.outcome, mutant.identity.order))
    == [(:killed, 0), (:survived, 1)]
}

test "a mutant doesn't take the identity of a different one that's gone" {
  both = identities_of([file_with(block, [mutant_on(3, "<="), mutant_on(3, ">=")])])
  expect identities_of([file_with(block, [mutant_on(3, ">=")])]) == [both[1]]
}

test "of two twins, the first has the identity that one alone has" {
  alone = identities_of([file_with(block, [mutant_on(3)])])
  twins = identities_of([file_with(block + block, [mutant_on(3), mutant_on(8)])])
  expect twins[0] == alone[0] and twins[1] != alone[0]
}

// With so few kinds of line, the filler often repeats a mutant's surroundings.
type Filler = blank | p | q | test_line | r | s

fn Filler.line(self) -> Text {
  match self {
    :blank => " "
    :test_line => "a < b"
    :p | :q | :r | :s => @name
  }
}

test "twins keep their identities whatever lines are put around and between them" (
  top: List<Filler>,
  middle: List<Filler>,
  bottom: List<Filler>,
) {
  before = file_with(block + block, [mutant_on(3), mutant_on(8)])
  lines =
    top.map(f => f.line()) + block + middle.map(f => f.line()) + block + bottom.map(f => f.line())
  after = file_with(lines, [mutant_on(top.size + 3), mutant_on(top.size + middle.size + 8)])
  expect identities_of([after]) == identities_of([before])
}

test "every line can have the same mutant twice, and no identity's text repeats" (
  fillers: List<Filler>,
) {
  var mutants = List<Reported>()
  for line in 1..=fillers.size { mutants.extend([mutant_on(line), mutant_on(line)]) }

  texts = identities_of([file_with(fillers.map(f => f.line()), mutants)]).map(each => each.text())
  expect Set.of(texts).size == 2 * fillers.size
}

test "a line past the end, a repeated file and too many mutants are refused" {
  expect identities_of([file_with(block, [mutant_on(5)])]).size == 1
  expect identities_of([file_with(block, [mutant_on(6)])]) fails error.Error { status: 400, .. }
  expect identities_of([file_with([], [mutant_on(1)])]) fails error.Error { status: 400, .. }
  expect identities_of([file_with(block, []), file_with(block, [])]) fails error.Error {
    status: 400,
    ..,
  }

  expect identities_of([file_with(block, List.filled(100_001, mutant_on(1)))]) fails error.Error {
    status: 413,
    ..,
  }
}
