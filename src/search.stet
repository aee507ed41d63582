// A filter and a sort order over a run's survivors.
import error
import filters { Filter, Operand, Sort, Value }
import sql
import server/db_query { column }
import ./mutants { Mutant, Verdict }
import ./upload { Outcome }

pub type Search { filter: Filter, sort: List<Sort> }

// A blank filter passes every survivor. This doesn't look at the fields' names, as `over` does.
pub fn Search.parse(filter_text: Str, sort_text: Str) -> Search {
  filter = if filter_text.is_blank() { filters.everything() } else { filters.parse(filter_text) }

  // Left to itself, db_query breaks ties in the direction of the last key.
  Search { filter, sort: filters.parse_sort(sort_text) + [Sort { path: ["id"] }] }
}

pub fn Search.sort_text(self) -> Text {
  @sort.map(key => "{if key.descending { "-" } else { "" }}{key.path.join(".")}").join(",")
}

pub fn Search.sorts_by(self, field: Str) -> Bool { @sort.any(key => key.path[0] == field) }

// A misspelled verdict would match nothing, and so look like a desk with no work left.
pub fn Search.check_words(self) { check_words_in(@filter) }

fn check_words_in(filter: Filter) {
  match filter {
    :all_of(parts) | :any_of(parts) | :none_of(parts) => for part in parts { check_words_in(part) }
    :compare(_, :equal | :contains | :starts_with | :like, _) | :is_null(_) =>
      check_can_pass(filter)
    :one_of(operand, values) => for value in values { check_can_pass(:one_of(operand, [value])) }
    :compare(_, _, _) | :exists(_, _) => {}
  }
}

fn check_can_pass(condition: Filter) {
  if rules_out(condition, "verdict", Verdict.all.map(verdict => verdict.name)) {
    fail error.bad_request("a verdict is untriaged, equivalent, ignored or needs_test")
  }

  if rules_out(condition, "outcome", upload.surviving.map(outcome => outcome.name)) {
    fail error.bad_request("a survivor's outcome is survived or no_coverage")
  }
}

// Says whether the condition is about this field alone, and is false for each of the words.
fn rules_out(condition: Filter, field: Str, words: [Str]) -> Bool {
  condition.paths() is some([[name]])
    and name == field
    and words.all(word => condition.evaluate(_ => Value.text(word), (_, _) => none) == false)
}

// Returns the SQL query for the survivors among `rows` that pass, or just for those that sort after
// a given mutant. Ties are in the order of their ids. Fails with 400 if the search names an unknown
// field or compares values of different kinds.
pub fn Search.over(self, rows: sql.Rows<Mutant>, after: read Mutant? = none) -> db_query.Query {
  db_query.build(
    "survivors",
    @filter,
    @sort,
    _ => db_query.table(
      copy rows,
      fields: [
        column("id", :int),
        column("run_id", :int),
        column("identity", :text),
        column("file", :text),
        column("line", :int),
        column("operator", :text),
        column("original", :text),
        column("replacement", :text),
        column("outcome", :text),
        column("verdict", :text),
        column("note", :text),
        column("reviewer", :text),
        column("marked_at", :time),
        column("is_copy", :bool),
      ],
      // The page's start goes in `rule`, which the limits on a filter's size don't apply to.
      rule: if after is some(last) {
        :all_of([is_survivor(), sorts_after(last, @sort)])
      } else {
        is_survivor()
      },
    ),
  )
}

// A mutant is after `last` if it's past it by one key, and level with it by all that come before.
fn sorts_after(last: Mutant, sort: [Sort]) -> Filter {
  var after = filters.no_rows()
  for at, key in reverse sort {
    // A repeated key decides nothing, and its value may be large.
    if sort[..at].any(earlier => earlier.path == key.path) { continue }
    field = key.path[0]
    value = field_of(last, field) else panic("the order was checked when it was saved")
    (past, level) = past_and_level(field, value, key.descending)
    after = :any_of([past, :all_of([level, after])])
  }

  after
}

// A null is the largest, as in SQL.
fn past_and_level(field: Str, take value: Value, is_descending: Bool) -> (Filter, Filter) {
  is_null = Filter.is_null(:field(filters.Name { text: field }))
  if value is :null {
    return (if is_descending { :none_of([copy is_null]) } else { filters.no_rows() }, is_null)
  }

  past: Filter = if is_descending {
    filters.compare(field, :less, value)
  } else {
    :any_of([filters.compare(field, :greater, value), is_null])
  }

  (past, filters.compare(field, :equal, value))
}

// The sizes of a run's longest code, in bytes.
pub data Longest is sql.Row { original: Int, replacement: Int }

const max_steps = 1_000_000_000  // That takes about two seconds.

// Postgres can't be stopped in the middle of a row, even once its caller has gone. So this fails if
// testing just one mutant might take long.
pub fn Search.check_cost(self, longest: Longest) {
  if steps(@filter, longest) > max_steps {
    fail error.new(
      422,
      "this run's code is too long for that search, so search it for less text",
      code: "too_costly",
    )
  }
}

// Returns about how many bytes may be compared to test one mutant.
fn steps(filter: Filter, longest: Longest) -> Int {
  match filter {
    :all_of(parts) | :any_of(parts) | :none_of(parts) => parts.sum(part => steps(part, longest))
    :compare(text, :contains | :like, pattern) =>
      (size_of(text, longest) + 1) * (size_of(pattern, longest) + 1)
    :compare(left, _, right) => size_of(left, longest) + size_of(right, longest)
    :one_of(operand, values) => size_of(operand, longest) * values.size
    :is_null(_) | :exists(_, _) => 0
  }
}

fn size_of(operand: Operand, longest: Longest) -> Int {
  match operand {
    :field(name) if name.text == "original" => longest.original
    :field(name) if name.text == "replacement" => longest.replacement
    :field(_) => mutants.max_note_bytes  // No other field can be longer than a note.
    :value(:text(text)) => text.size
    :value(_) => 0
  }
}

fn is_survivor() -> Filter {
  outcomes = upload.surviving.map(outcome => Value.text(outcome.name))
  :one_of(:field(filters.Name { text: "outcome" }), outcomes)
}

// Returns what `over`'s query does, from rows in memory. The search has to be one that `over`
// accepts.
pub fn Search.among(self, rows: [Mutant]) -> List<Mutant> {
  survives = is_survivor()
  var found = rows.filter(mutant => passes(mutant, survives) and passes(mutant, @filter))

  // Sorts are stable, so the key that matters most goes last.
  for key in reverse @sort { found = sorted_by_key(found, key) }

  found
}

fn passes(mutant: Mutant, filter: Filter) -> Bool {
  filter.evaluate(name => field_of(mutant, name.text), (_, _) => none)
    else panic("the filter was checked when it was saved")
}

fn sorted_by_key(take rows: List<Mutant>, key: Sort) -> List<Mutant> {
  var ranked = List<(Rank, Mutant)>()
  for mutant in take rows {
    value = field_of(mutant, key.path[0]) else panic("the order was checked when it was saved")
    ranked.push((rank_of(value), mutant))
  }

  ranked.sort_with((a, b) => if key.descending { b.0 < a.0 } else { a.0 < b.0 })
  var sorted = List<Mutant>()
  for (_, mutant) in take ranked { sorted.push(mutant) }

  sorted
}

// Orders the values of one field. A null is the largest, as in SQL.
data Rank is Ordered { is_null: Bool = false, number: Int = 0, text: Text = "" }

fn rank_of(value: Value) -> Rank {
  match value {
    :null => Rank { is_null: true }
    :int(number) => Rank { number }
    :time(moment) => Rank { number: moment.micros() }
    :text(text) => Rank { text }
    :bool(is_true) => Rank { number: if is_true { 1 } else { 0 } }
    :float(_) | :decimal(_) | :date(_) => panic("no field is of this kind")
  }
}

// These are the fields that `over` lists.
fn field_of(mutant: Mutant, name: Str) -> Value? {
  match name {
    "id" => :int(mutant.id)
    "run_id" => :int(mutant.run_id)
    "identity" => :text(mutant.identity)
    "file" => :text(mutant.file)
    "line" => :int(mutant.line)
    "operator" => :text(mutant.operator)
    "original" => :text(mutant.original)
    "replacement" => :text(mutant.replacement)
    "outcome" => :text(mutant.outcome.name)
    "verdict" => :text(mutant.verdict.name)
    "note" => :text(mutant.note)
    "reviewer" => if mutant.reviewer is some(who) { Value.text(who) } else { Value.null }
    "marked_at" => if mutant.marked_at is some(at) { Value.time(at) } else { Value.null }
    "is_copy" => :bool(mutant.is_copy)
    else => none
  }
}
