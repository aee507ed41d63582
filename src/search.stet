// A filter and a sort order over a run's survivors.
import error
import filters { Filter, Sort }
import sql
import server/db_query { column }
import ./mutants { Mutant, Verdict }
import ./upload { Outcome }

pub type Search { filter: Filter, sort: List<Sort> }

// A blank filter passes every survivor. This doesn't look at the fields' names, as `over` does.
pub fn Search.parse(filter_text: Str, sort_text: Str) -> Search {
  filter = if filter_text.is_blank() { filters.everything() } else { filters.parse(filter_text) }
  check_words(filter)
  Search { filter, sort: filters.parse_sort(sort_text) }
}

// A misspelled verdict would match nothing, and so look like a desk with no work left.
fn check_words(filter: Filter) {
  match filter {
    :all_of(parts) | :any_of(parts) | :none_of(parts) => for part in parts { check_words(part) }
    :compare(:field(name), :equal, :value(value)) | :compare(:value(value), :equal, :field(name)) =>
      check_word(name.text, value)
    :one_of(:field(name), values) => for value in values { check_word(name.text, value) }
    :compare(_, _, _) | :one_of(_, _) | :is_null(_) | :exists(_, _) => {}
  }
}

fn check_word(field: Str, value: filters.Value) {
  :text(word) = value else return
  if field == "verdict" and Verdict.from_name(word) is none {
    fail error.bad_request("a verdict is untriaged, equivalent, ignored or needs_test")
  }

  if field == "outcome" and not upload.surviving.any(outcome => outcome.name == word) {
    fail error.bad_request("a survivor's outcome is survived or no_coverage")
  }
}

// Returns the SQL query for the survivors among `rows` that pass. Ties are in the order of their
// ids. Fails with 400 if the search names an unknown field or compares values of different kinds.
pub fn Search.over(self, rows: sql.Rows<Mutant>) -> db_query.Query {
  db_query.build(
    "survivors",
    @filter,
    @sort,
    _ => db_query.table(
      copy rows,
      fields: [
        column("id", :int),
        column("run_id", :int),
        column("identity", :text),
        column("file", :text),
        column("line", :int),
        column("operator", :text),
        column("original", :text),
        column("replacement", :text),
        column("outcome", :text),
        column("verdict", :text),
        column("note", :text),
        column("reviewer", :text),
        column("marked_at", :time),
      ],
      rule: is_survivor(),
    ),
  )
}

fn is_survivor() -> Filter {
  outcomes = upload.surviving.map(outcome => filters.Value.text(outcome.name))
  :one_of(:field(filters.Name { text: "outcome" }), outcomes)
}
