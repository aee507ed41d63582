// The survivors that a saved query finds in a run.
import error
import json { Json }
import server/db { Tx }
import server/http
import server/owned
import server/row
import server/sheets
import server/verbs { Verbs }
import ./access { Member }
import ./mutants { Mutant }
import ./queries
import ./runs { Run }
import ./search { Longest, Search }
import ./sheet

// A sheet is built in memory, and may have all of the largest run.
const whole_run = http.Options { memory: 2 << 30, cpu: 5s, time_limit: 120s, priority: :low }

pub fn add_routes(edit router: http.Router<Text>) {
  router.query("GET /teams/:team/queries/:id/results", list_results)
  router.with(
    whole_run,
    group => group.read("GET /teams/:team/queries/:id/results.csv", export_results),
  )
}

data RunChoice is http.Query { run: Int? = none }

// Returns the run that was asked for, or else the latest.
fn chosen_run(member: Member, edit tx: Tx, choice: RunChoice) -> Run {
  if choice.run is some(id) { return error.found(tx.find<Run>(access.runs(member), id)) }
  tx.one<Run>("select * from {access.runs(member)} order by id desc limit 1")
    else fail error.not_found("the team has no runs")
}

// Returns a saved query's search, and a run that it's safe to try it on.
fn search_and_run(member: Member, edit tx: Tx, id: Int, choice: RunChoice) -> (Search, Run) {
  saved = queries.find_query(member, edit tx, id)
  wanted = Search.parse(saved.filter, saved.sort)
  run = chosen_run(member, edit tx, choice)
  wanted.check_cost(row.required(tx.one<Longest>("""
    select
      coalesce(max(octet_length(original)), 0) as original,
      coalesce(max(octet_length(replacement)), 0) as replacement
    from {access.mutants(member)} where run_id = {run.id}
    """)))

  (wanted, run)
}

// A page's `next` begins with its run's id and a dot, so an upload can't change the run between
// pages.
fn resume(choice: RunChoice, asked: db.PageRequest) -> (RunChoice, db.PageRequest) {
  next = asked.after else return (choice, asked)
  (head, after) = next.cut('.')
  run = head.to_int()
  if run is none or after is none or (choice.run is not none and choice.run != run) {
    fail error.bad_request("after has to be the value of next from an earlier page of this run")
  }

  (RunChoice { run }, db.PageRequest { after, limit: asked.limit })
}

data Results is Json { run: Run, total: Int, items: List<Mutant>, next: Text? }

fn list_results(
  member: Member,
  edit tx: Tx,
  id: Int,
  choice: RunChoice,
  paging: owned.Wanted<1000>,
) -> Results {
  (same_run, asked) = resume(choice, paging.page())
  (wanted, run) = search_and_run(member, edit tx, id, same_run)
  query = wanted.over(mutants.of_run(member, run.id))
  page = query.page_in<Mutant>(edit tx, asked)
  Results {
    run,
    total: row.required(tx.one<Int>(query.select_count())),
    items: page.items,
    next: page.next.map(after => "{run.id}.{after}"),
  }
}

// Where a query runs. Both give the same sheet, so one can be used to check the other.
type Engine = database | memory
data EngineChoice is http.Query { engine: Engine = :database }

fn export_results(
  member: Member,
  request: http.Request,
  id: Int,
  choice: RunChoice,
  how: EngineChoice,
) -> http.Response {
  (wanted, run, rows) = db.snapshot(tx => {
    (saved, chosen) = search_and_run(member, edit tx, id, choice)
    in_run = mutants.of_run(member, chosen.id)
    loaded = match how.engine {
      :database => tx.all<Mutant>(saved.over(in_run).select<Mutant>())
      :memory => tx.all<Mutant>("select * from {in_run} mutant")
    }

    (saved, chosen, loaded)
  })

  written = request.compute(() => match how.engine {
    :database => sheet.of(run.commit, rows)
    :memory => sheet.of(run.commit, wanted.among(rows))
  })

  sheets.download("query-{id}-run-{run.id}.csv", written)
}
