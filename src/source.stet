// The lines around a mutant, in a form that doesn't depend on where in the file they are.
import sha256
import unicode

pub type Digest = [u8; 32]

// Trims the text, and turns each run of whitespace inside it into one space.
pub fn normalize(text: Str) -> Text { unicode.words(text).join(" ") }

// A line is hashed just once, so a very long one with many mutants costs no more than its size.
pub type Line = blank | code(Digest)

fn line_of(text: Str) -> Line {
  words = normalize(text)
  if words.is_empty() { :blank } else { :code(sha256.sha256(words)) }
}

pub fn lines_of(text: Str) -> List<Line> {
  // Each line keeps its number, and depends on no other.
  claim result.size == text.lines().size
  claim every at, line in text.lines() { result[at] == line_of(line) }

  text.lines().map(line => line_of(line))
}

// `above` is the two lines of code above a line. `from_here` is that line, even if it's blank, and
// the two below it. There are fewer at the ends of a file. Saved identities depend on these
// numbers, so changing one would lose every verdict.
pub data Surroundings { above: List<Line>, from_here: List<Line> }

// A file, whose lines are counted from 0. `code_before` has how many lines of code are above each
// line, so that a lookup doesn't have to step over blank ones.
pub type Source { pub readonly lines: List<Line>, code: List<Line>, code_before: List<Size> }
  claim @code == code_in(@lines)
  claim @code_before.size == @lines.size
  claim every at, count in @code_before { count == code_in(@lines[..at]).size }

pub fn Source.new(take lines: List<Line>) -> Source {
  claim result.lines == old lines

  var code = List<Line>(), code_before = List<Size>()
  for line in lines {
    code_before.push(code.size)
    if line is :code(_) { code.push(line) }
  }

  Source { lines, code, code_before }
}

pub fn Source.surroundings(self, at: Size) -> Surroundings {
  require at < @lines.size
  claim result.above == last_two(code_in(@lines[..at]))
  claim result.from_here == @lines[at..at + 1] + first_two(code_in(@lines[at + 1..]))

  here = @code_before[at]
  below = if @lines[at] is :blank { here } else { here + 1 }
  Surroundings {
    above: @code[..here].last_items(2),
    from_here: @lines[at..at + 1] + @code[below..].first_items(2),
  }
}

pub spec fn code_in(lines: [Line]) -> [Line] { lines.filter(line => line is :code(_)) }
spec fn last_two(lines: [Line]) -> [Line] { lines[max(lines.size - 2, 0)..] }
spec fn first_two(lines: [Line]) -> [Line] { lines[..min(lines.size, 2)] }

// Says that two versions of a file differ only outside the surroundings of one line, which is at
// `was_at` in the first and `now_at` in the second. They agree on `up` lines above it and `down`
// from it on, and on each side that either has two lines of code or goes to the end of both files.
pub spec fn differs_elsewhere(
  was: [Line],
  was_at: Int,
  now: [Line],
  now_at: Int,
  up: Int,
  down: Int,
) -> Bool {
  0 <= up <= min(was_at, now_at)
    and 1 <= down <= min(was.size - was_at, now.size - now_at)
    and was[was_at - up..was_at] == now[now_at - up..now_at]
    and was[was_at..was_at + down] == now[now_at..now_at + down]
    and (code_in(was[was_at - up..was_at]).size >= 2 or (up == was_at and up == now_at))
    and (code_in(was[was_at + 1..was_at + down]).size >= 2
      or (was_at + down == was.size and now_at + down == now.size))
}

// **Lines elsewhere don't matter,** however many are inserted, deleted or changed.
pub proof fn surroundings_stay(
  was: Source,
  was_at: Size,
  now: Source,
  now_at: Size,
  up: Size,
  down: Size,
) {
  require differs_elsewhere(was.lines, was_at, now.lines, now_at, up, down)
  claim was.surroundings(was_at) == now.surroundings(now_at)

  // In each version, the code that's nearest the line is in the part that they agree on.
  nearest_code_decides(was.lines, was_at, up, down)
  nearest_code_decides(now.lines, now_at, up, down)
}

// **A mutant's own line always matters,** even if it's blank.
pub proof fn own_line_counts(was: Source, was_at: Size, now: Source, now_at: Size) {
  require was_at < was.lines.size and now_at < now.lines.size
  require was.lines[was_at] != now.lines[now_at]
  claim was.surroundings(was_at) != now.surroundings(now_at)
}

proof fn nearest_code_decides(lines: [Line], at: Int, up: Int, down: Int) {
  require 0 <= up <= at and 1 <= down <= lines.size - at
  claim code_in(lines[..at]) == code_in(lines[..at - up]) + code_in(lines[at - up..at])
  claim code_in(lines[at + 1..]) == code_in(lines[at + 1..at + down]) + code_in(lines[at + down..])
}
