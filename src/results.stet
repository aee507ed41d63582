// The survivors that a saved query finds in a run.
import error
import json { Json }
import sql
import server/db { Tx }
import server/http
import server/owned
import server/row
import server/sheets
import server/verbs { Verbs }
import ./access { Member }
import ./bookmark { Bookmark }
import ./mutants { Mutant }
import ./queries
import ./runs { Run }
import ./search { Longest, Search }
import ./sheet
import ./upload

// A sheet is built in memory, and may have all of the largest run.
const whole_run = http.Options { memory: 2 << 30, cpu: 5s, time_limit: 120s, priority: :low }

// A page may start after code that fills the largest upload, and its query has several copies of
// that.
const one_page = http.Options { memory: 1 << 30, cpu: 5s }

pub fn add_routes(edit router: http.Router<Text>) {
  router.with(one_page, group => group.query("GET /teams/:team/queries/:id/results", list_results))
  router.with(
    whole_run,
    group => group.read("GET /teams/:team/queries/:id/results.csv", export_results),
  )
}

data RunChoice is http.Query { run: Int? = none, branch: Text? = none }
  where run is none or branch is none, "can't have both a run and a branch"

// Returns the run that was asked for, or else the branch's latest.
fn chosen_run(member: Member, edit tx: Tx, choice: RunChoice) -> Run {
  if choice.run is some(id) { return error.found(tx.find<Run>(access.runs(member), id)) }
  runs.latest_run(edit tx, access.runs(member), choice.branch else upload.default_branch)
    else fail error.not_found("that branch has no runs")
}

// Returns a saved query's search, and a run that it's safe to try it on.
fn search_and_run(member: Member, edit tx: Tx, id: Int, choice: RunChoice) -> (Search, Run) {
  saved = queries.find_query(member, edit tx, id)
  wanted = Search.parse(saved.filter, saved.sort)
  run = chosen_run(member, edit tx, choice)
  wanted.check_cost(row.required(tx.one<Longest>("""
    select
      coalesce(max(octet_length(original)), 0) as original,
      coalesce(max(octet_length(replacement)), 0) as replacement
    from {access.mutants(member)} where run_id = {run.id}
    """)))

  (wanted, run)
}

// A page's `next` is its run's id, a dot and a bookmark, so an upload can't change the run between
// pages.
fn resume(choice: RunChoice, next: Str?) -> (RunChoice, Str?) {
  (head, bookmark) = (next else return (choice, none)).cut('.')
  run = head.to_int()
  if run is none or bookmark is none or (choice.run is not none and choice.run != run) {
    fail bad_next()
  }

  (RunChoice { run }, bookmark)
}

// Returns the mutant that the page before ended on, as it was then.
fn last_shown(edit tx: Tx, in_run: sql.Rows<Mutant>, wanted: Search, text: Str) -> Mutant {
  bookmark = Bookmark.parse(text, wanted) else fail bad_next()
  bookmark.as_shown(tx.find<Mutant>(in_run, bookmark.mutant_id) else fail bad_next())
}

fn bad_next() -> error.Error {
  error.bad_request("after has to be the value of next from an earlier page of this run")
}

data Results is Json { run: Run, total: Int, items: List<Mutant>, next: Text? }

fn list_results(
  member: Member,
  edit tx: Tx,
  id: Int,
  choice: RunChoice,
  paging: owned.Wanted<1000>,
) -> Results {
  asked = paging.page()
  (same_run, bookmark) = resume(choice, asked.after)
  (wanted, run) = search_and_run(member, edit tx, id, same_run)
  if choice.branch is some(branch) and branch != run.branch { fail bad_next() }

  in_run = mutants.of_run(member, run.id)
  after = bookmark.map(text => last_shown(edit tx, in_run, wanted, text))
  page = wanted.over(in_run, after).page_in<Mutant>(edit tx, db.PageRequest { limit: asked.limit })
  next = if page.next is not none and page.items.last() is some(last) {
    some("{run.id}.{Bookmark(wanted, last).text()}")
  } else {
    none
  }

  total = row.required(tx.one<Int>(wanted.over(in_run).select_count()))
  Results { run, total, items: page.items, next }
}

// Where a query runs. Both give the same sheet, so one can be used to check the other.
type Engine = database | memory
data EngineChoice is http.Query { engine: Engine = :database }

fn export_results(
  member: Member,
  request: http.Request,
  id: Int,
  choice: RunChoice,
  how: EngineChoice,
) -> http.Response {
  (wanted, run, rows) = db.snapshot(tx => {
    (saved, chosen) = search_and_run(member, edit tx, id, choice)
    in_run = mutants.of_run(member, chosen.id)
    loaded = match how.engine {
      :database => tx.all<Mutant>(saved.over(in_run).select<Mutant>())
      :memory => tx.all<Mutant>("select * from {in_run} mutant")
    }

    (saved, chosen, loaded)
  })

  written = request.compute(() => match how.engine {
    :database => sheet.of(run.commit, rows)
    :memory => sheet.of(run.commit, wanted.among(rows))
  })

  sheets.download("query-{id}-run-{run.id}.csv", written)
}
