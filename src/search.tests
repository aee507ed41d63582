// The database and memory have to agree on every query, which these compare through its sheet.
import keys { FakeKeys }
import random { Rng }
import server/scenarios { TestClient, wait }
import ./helpers { Desk, mutants_in, new_desk, query_of, rows_in, with_server }

with scenarios
with Keys, KeyChecks = FakeKeys.with_keys([("DATABASE_URL", "".bytes)])

// These differ by case, by script and by the characters that SQL treats specially.
const texts: List<Text> = [
  "a",
  "A",
  "ab",
  "a b",
  "a ",
  "a_b",
  "a%b",
  "a\\b",
  "a'b",
  "a\nb",
  "B",
  "é",
  "É",
  "ß",
  "\u{212a}",
  "k",
  "😀",
  "\u{ffee}",
  "%",
  "_",
  "\\",
  "10",
  "9",
]

const patterns: List<Text> = ["", "%", "_", "__", "a%", "%B", "a_b", "%\\%", "\\", "_%_", "%é"]

const text_fields: List<Text> = [
  "file", "operator", "original", "replacement", "note", "reviewer", "identity",
]

const number_fields: List<Text> = ["id", "line", "run_id"]

const sort_fields: List<Text> =
  text_fields + number_fields + ["marked_at", "verdict", "outcome", "is_copy"]

const numbers: List<Text> = [
  "0", "1", "2", "3", "-1", "2.0", "2.5", "30", "70", "4294967298", "99999999999999999999",
]

const times: List<Text> = [
  "2027-03-01", "2027-03-02", "2027-03-01T09:10:00Z", "2027-03-01T10:20:00+01:00",
]

const orders: List<Text> = ["=", "!=", "<", "<=", ">", ">="]
const searches: List<Text> = ["contains", "starts_with", "like", "not contains", "not like"]

fn pick(edit rng: Rng, choices: [Text]) -> Text { rng.choice(choices) else panic("no choices") }

fn quoted(text: Str) -> Text { "\"{text.replace("\\", "\\\\")}\"" }

fn random_condition(edit rng: Rng) -> Text {
  (text_field, order) = (pick(edit rng, text_fields), pick(edit rng, orders))
  (text, search) = (quoted(pick(edit rng, texts)), pick(edit rng, searches))
  match rng.below(13) {
    0 => "{text_field} {order} {text}"
    1 => "{text_field} {order} {pick(edit rng, text_fields)}"
    2 => "{text_field} {search} {text}"
    3 => "{text_field} {search} {quoted(pick(edit rng, patterns))}"
    4 => "{text_field} {search} {pick(edit rng, text_fields)}"
    5 => "{text} {search} {text_field}"
    6 => "{text_field} {pick(edit rng, ["in", "not in"])} ({text}, 'bo')"
    7 => "{pick(edit rng, number_fields)} {order} {pick(edit rng, numbers + number_fields)}"
    8 => "marked_at {order} {pick(edit rng, times)}"
    9 => "{pick(edit rng, ["reviewer", "marked_at", "note"])} {pick(edit rng, ["=", "!="])} null"
    10 => "verdict {order} '{pick(edit rng, Verdict.all.map(verdict => copy verdict.name))}'"
    11 => "is_copy {order} {pick(edit rng, ["true", "false", "is_copy"])}"
    else => "outcome {order} '{pick(edit rng, ["survived", "no_coverage"])}'"
  }
}

fn random_filter(edit rng: Rng, depth: Int) -> Text {
  if depth == 0 { return random_condition(edit rng) }
  (left, right) = (random_filter(edit rng, depth - 1), random_filter(edit rng, rng.below(depth)))
  "{pick(edit rng, ["", "not "])}({left} {pick(edit rng, ["and", "or"])} {right})"
}

fn random_sort(edit rng: Rng) -> Text {
  List
    .filled_by(rng.below(4), _ => pick(edit rng, ["", "-"]) + pick(edit rng, sort_fields))
    .join(",")
}

fn mark_at_random(edit rng: Rng, desk: Desk, by: TestClient, mutant: Mutant, padding: Str) {
  verdict = Verdict.all[rng.below(Verdict.all.size)]
  expect desk.mark(by, mutant, verdict, padding + pick(edit rng, texts)).status() == 200
}

// Returns a desk whose latest run has a file for each of the texts, with some verdicts and some
// copies. Its code and its notes begin with `padding`.
fn varied_desk(edit rng: Rng, padding: Str = "") -> Desk {
  desk = new_desk()
  reviewers = [copy desk.owner, desk.join("bo"), desk.join("Zed")]
  files = texts.map(path => upload.File {
    path,
    source: "x\ny\nz",
    mutants: List.filled_by(3, _ => upload.Reported {
      line: rng.below(3) + 1,
      operator: pick(edit rng, texts),
      original: padding + pick(edit rng, texts + patterns),
      replacement: padding + pick(edit rng, texts + patterns),
      outcome: [Outcome.survived, :survived, :no_coverage, :killed][rng.below(4)],
    }),
  })

  _ = desk.upload(files[..10])
  for mutant in desk.mutants(desk.upload_to("main", files[10..], is_partial: true)) {
    if rng.below(2) == 0 { continue }
    mark_at_random(edit rng, desk, reviewers[rng.below(3)], mutant, padding)
    wait(1m)
  }

  desk
}

// Returns how many mutants the query found.
fn expect_agreement(desk: Desk, filter: Str, sort: Str = "") -> Int {
  saved = desk.owner.post("{desk.path}/queries", query_of(filter, sort))
  expect (filter, sort, saved.status()) == (filter, sort, 201)

  path = "{desk.path}/queries/{saved.int_at("id")}/results"
  (in_database, in_memory) =
    (desk.owner.get("{path}.csv"), desk.owner.get("{path}.csv?engine=memory"))
  expect (filter, in_database.status(), in_memory.status()) == (filter, 200, 200)
  expect (filter, sort, in_memory.body) == (filter, sort, in_database.body)

  ids = rows_in(in_memory)[1..].map(row => copy row[0])
  expect mutants_in(desk.owner.get("{path}?limit=1000")).map(mutant => "{mutant.id}") == ids
  ids.size
}

test "random queries find the same mutants, in the same order, in the database and in memory" {
  set_time_limit(120s)
  var rng = random.new(each(1, 2))
  with_server(() => {
    desk = varied_desk(edit rng)
    survivors = expect_agreement(desk, "")
    var telling = 0
    for _ in 0..200 {
      (depth, sort) = (rng.below(3), random_sort(edit rng))
      if 0 < expect_agreement(desk, random_filter(edit rng, depth), sort) < survivors {
        telling += 1
      }
    }

    // A query that finds everything or nothing shows little.
    expect telling >= 100
  })
}

test "they agree on odd queries too" {
  var rng = random.new(3)
  with_server(() => {
    desk = varied_desk(edit rng)
    for filter in [
      "true",
      "false",
      "1 = 1.0",
      "'a' < 'B'",
      "reviewer = reviewer",
      "marked_at = marked_at",
      "is_copy in (true, false)",
      "is_copy != null",
      "true > is_copy",
      "line in ()",
      "line in (1, 2.0, 2.5)",
      "line > -9223372036854775808",
      "line < 2.0000000000000000000000000000000000000001",
      "line < 1{"0".repeat(1_000)}",
      "marked_at > 0001-01-01",
      "marked_at < 9999-12-31T23:59:59.999999Z",
      "{"not ".repeat(31)}line = 1",
      "{"line = 1 or ".repeat(300)}line = 2",
      "file like '{"%_".repeat(500)}'",
    ] {
      _ = expect_agreement(desk, filter)
    }
  })
}

// The test database sorts text by its bytes, and most others by a language's rules.
test "they agree on a database that sorts text as English does" {
  var rng = random.new(4)
  with_server(() => {
    desk = varied_desk(edit rng)
    helpers.change_database("""
      alter table mutant
        alter column file type text collate "en-US-x-icu",
        alter column operator type text collate "en-US-x-icu",
        alter column original type text collate "en-US-x-icu",
        alter column replacement type text collate "en-US-x-icu",
        alter column outcome type text collate "en-US-x-icu"
      """)
    helpers.change_database("""
      alter table mark
        alter column verdict type text collate "en-US-x-icu",
        alter column note type text collate "en-US-x-icu",
        alter column reviewer type text collate "en-US-x-icu"
      """)

    for field in text_fields { _ = expect_agreement(desk, "{field} > 'B'", field) }
    for field in ["verdict", "outcome"] { _ = expect_agreement(desk, "{field} > 'Z'", field) }
  })
}

test "a query at the edge of what can run is either refused, or runs in both" {
  set_time_limit(120s)
  var rng = random.new(5)
  with_server(() => {
    desk = varied_desk(edit rng)
    var edges = ["1e131071", "1e131073", "1e-16383", "1e-16385"].map(number => "line < {number}")
    for depth in [20, 24, 25, 49, 50, 51, 99, 100, 150, 250] {
      for opening in ["(", "not (", "line=1 or (", "id>0 and not ("] {
        edges.push("{opening.repeat(depth)}line = 2{")".repeat(depth)}")
      }
    }

    for filter in edges {
      if desk.owner.post("{desk.path}/queries", query_of(filter)).status() == 400 { continue }
      _ = expect_agreement(desk, filter)
    }
  })
}

test "the largest filter that can be saved still has a second page, when it's sorted by every field" {
  var rng = random.new(6)
  with_server(() => {
    desk = varied_desk(edit rng)
    sort = sort_fields.join(",")
    for (opening, closing) in [("id>0 or ", ""), ("id<0 or (id>0 and (", "))")] {
      for size in reverse 1..500 {
        query = query_of("{opening.repeat(size)}id>0{closing.repeat(size)}", sort)
        if query.size > 4_500 { continue }
        saved = desk.owner.post("{desk.path}/queries", query)
        if saved.status() == 400 { continue }
        results = "{desk.path}/queries/{saved.int_at("id")}/results"
        next = desk.owner.get("{results}?limit=1").text_at("next")
        expect mutants_in(desk.owner.get("{results}?after={next}"))
          == mutants_in(desk.owner.get(results))[1..]
        break
      }
    }
  })
}

// Reads a query in pages of any size, and gives verdicts between them to mutants that it has shown.
// Returns the ids in the order that they were first shown.
fn page_and_mark(edit rng: Rng, desk: Desk, results: Str, padding: Str) -> List<Int> {
  var shown = List<Mutant>(), marked_since = Set<Int>(), after = ""
  for _ in 0..200 {
    page = desk.owner.get("{results}?limit={rng.below(12) + 1}&after={after}")
    expect page.status() == 200
    items = mutants_in(page)
    for mutant in items {
      // Only a verdict that moves a mutant further on can bring it up again.
      is_repeat = shown.any(other => other.id == mutant.id)
      expect not is_repeat or marked_since.has(mutant.id)
      marked_since.retain(id => id != mutant.id)
      if not is_repeat { shown.push(mutant) }
    }

    if not page.contains(`"next"`) { return shown.map(mutant => mutant.id) }
    after = page.text_at("next")
    for mutant in [items[items.size - 1], shown[rng.below(shown.size)]] {
      // Some are never marked, so that there are always nulls to page through.
      if mutant.id % 3 == 0 { continue }
      mark_at_random(edit rng, desk, desk.owner, mutant, padding)
      marked_since.add(mutant.id)
    }
  }

  panic("the pages never end")
}

test "whatever is marked between pages, they show all that any query found, in its order" {
  set_time_limit(120s)
  padding = each("", "x".repeat(1_996))
  var rng = random.new(padding.size)
  with_server(() => {
    desk = varied_desk(edit rng, padding)
    for first_key in sort_fields.flat_map(field => [copy field, "-{field}"]) {
      filter = pick(edit rng, ["", "verdict != 'ignored'", random_condition(edit rng)])
      sort = "{first_key},{random_sort(edit rng)}".trim_suffix(",")
      results = "{desk.save_query(desk.owner, query_of(filter, sort))}/results"
      whole = mutants_in(desk.owner.get("{results}?limit=1000")).map(mutant => mutant.id)
      expect (filter, sort, page_and_mark(edit rng, desk, results, padding))
        == (filter, sort, whole)
    }
  })
}
