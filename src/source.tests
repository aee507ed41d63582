fn around(text: Str, at: Size) -> Surroundings { Source(lines_of(text)).surroundings(at) }

expect normalize("\t if  a <\u{a0}b \r") == "if a < b"
expect normalize(" \t") == ""

test "a line's surroundings are the two lines of code on each side" {
  expect around("a\nb\n\nc\nd\n\n\ne\nf\ng", 4)
    == Surroundings { above: lines_of("b\nc"), from_here: lines_of("d\ne\nf") }
}

test "there are fewer at the ends of a file" {
  expect around("a\nb", 0) == Surroundings { above: [], from_here: lines_of("a\nb") }
  expect around("a\nb", 1) == Surroundings { above: lines_of("a"), from_here: lines_of("b") }
  expect around("a\n\n", 1) == Surroundings { above: lines_of("a"), from_here: [:blank] }
}

test "indentation, line endings, blank lines and a byte order mark don't count" {
  expect around("if a \{\n  b(1, 2)\n}", 1)
    == around("\u{feff}if  a \{\r\n \r\n\tb(1,\t2) \r\n}\r\n\r\n", 2)
}

test "words that are joined or split do count" {
  expect around("return x", 0) != around("returnx", 0)
}
