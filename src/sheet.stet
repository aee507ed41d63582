// Mutants as a sheet for planning. No cell will run as a formula, though code often looks like one.
import csv
import ./mutants { Mutant }

table Column  | format: csv.ColumnFormat {
  id          | :general
  commit      | :words
  file        | :words
  line        | :general
  operator    | :words
  original    | :words
  replacement | :words
  outcome     | :general
  verdict     | :general
  note        | :words
  reviewer    | :words
  marked_at   | :general
  identity    | :words
  is_copy     | :general
}

fn Column.cell(self, commit: Str, mutant: Mutant) -> Text {
  match self {
    :id => "{mutant.id}"
    :commit => commit
    :file => mutant.file
    :line => "{mutant.line}"
    :operator => mutant.operator
    :original => mutant.original
    :replacement => mutant.replacement
    :outcome => mutant.outcome.name
    :verdict => mutant.verdict.name
    :note => mutant.note
    :reviewer => mutant.reviewer else ""
    :marked_at => if mutant.marked_at is some(moment) { "{moment}" } else { "" }
    :identity => mutant.identity
    :is_copy => "{mutant.is_copy}"
  }
}

pub fn of(commit: Str, found: [Mutant]) -> csv.Writer {
  var sheet = csv.Writer.for_people(',', Column.all.map(column => column.format))
  for column in Column.all { sheet.write_cell(column.name) }
  sheet.end_row()

  for mutant in found {
    sheet.write_row(Column.all.map(column => column.cell(commit, mutant)))
  }

  sheet
}
