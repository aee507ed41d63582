import ./source { lines_of }

const boundary = Mutation { operator: "boundary", original: "a < b", replacement: "a <= b" }
const sample: Str = "one\nx = a < b\ntwo"

fn print_of(
  text: Str,
  at: Size,
  mutation: Mutation = boundary,
  path: Str = "src/a.c",
) -> Fingerprint {
  fingerprint(path, Source(lines_of(text)), at, mutation)
}

// The hashes were worked out apart from this code. If one changes, saved verdicts stop being
// carried.
test "an identity is the same in every build" {
  print = print_of(sample, 1)
  expect number_twins([print, print]).map(identity => identity.text())
    == ["360a2240665cdb730b9f54f2cb0c34b8-0", "360a2240665cdb730b9f54f2cb0c34b8-1"]
  expect codec.hex(print_of("one\n\ntwo", 1)) == "7e0817ef1e8c91a1171260a6749e6831"
}

test "each part of a fingerprint counts" {
  prints = [
    print_of(sample, 1),
    print_of(sample, 0),
    print_of(sample, 1, path: "src/b.c"),
    print_of("uno\nx = a < b\ntwo", 1),
    print_of("one\ny = a < b\ntwo", 1),
    print_of("one\nx = a < b\ndos", 1),
    print_of(sample, 1, Mutation { ..boundary, operator: "negate" }),
    print_of(sample, 1, Mutation { ..boundary, original: "<" }),
    print_of(sample, 1, Mutation { ..boundary, replacement: "a >= b" }),
    print_of(sample, 1, Mutation { ..boundary, original: "a < ba", replacement: " <= b" }),
  ]
  expect Set.of(prints).size == prints.size
}

test "the whitespace in a mutation's code doesn't count" {
  spaced = Mutation { ..boundary, original: " a  <\n b", replacement: "a\t<= b " }
  expect print_of(sample, 1, spaced) == print_of(sample, 1)
}

test "twins are numbered apart from the other mutants" {
  (a, b) = (print_of(sample, 0), print_of(sample, 1))
  expect number_twins([a, b, a, a, b]).map(identity => identity.order) == [0, 0, 1, 2, 1]
}

test "any text above and below leaves a fingerprint alone" (top: Text, bottom: Text) {
  middle = "p\n\nq\nx = a < b\nr\n \ns"
  lines_on_top = top.count("\n") + 1
  expect print_of("{top}\n{middle}\n{bottom}", lines_on_top + 3) == print_of(middle, 3)
}

// This tries each line of every file of seven lines that are blank, `a` or `b`.
test "two lines have one fingerprint just if they, and their two lines of code on each side, agree" {
  var views = Set<Text>(), prints = Set<Fingerprint>(), pairs = Set<(Text, Fingerprint)>()
  for number in 0..3.pow(7) {
    lines = List.filled_by(7, at => copy ["", "a", "b"][number / 3.pow(at) % 3])
    for at, own in lines {
      (above, below) = (lines[..at].join(""), lines[at + 1..].join(""))
      view = "{above.last_bytes(2)}[{own}]{below.first_bytes(2)}"
      print = print_of(lines.join("\n") + "\n", at)
      views.add(view)
      prints.add(print)
      pairs.add((view, print))
    }
  }

  expect (views.size, prints.size, pairs.size) == (7 * 3 * 7, 7 * 3 * 7, 7 * 3 * 7)
}
