// The survivors that a saved query finds in a run.
import error
import json { Json }
import server/db { Tx }
import server/http
import server/owned
import server/row
import server/verbs { Verbs }
import ./access { Member }
import ./mutants { Mutant }
import ./queries
import ./runs { Run }
import ./search { Search }

pub fn add_routes(edit router: http.Router<Text>) {
  router.query("GET /teams/:team/queries/:id/results", list_results)
}

data RunChoice is http.Query { run: Int? = none }

// Returns the run that was asked for, or else the latest.
fn chosen_run(member: Member, edit tx: Tx, choice: RunChoice) -> Run {
  if choice.run is some(id) { return error.found(tx.find<Run>(access.runs(member), id)) }
  tx.one<Run>("select * from {access.runs(member)} order by id desc limit 1")
    else fail error.not_found("the team has no runs")
}

fn saved_search(member: Member, edit tx: Tx, id: Int) -> Search {
  saved = queries.find_query(member, edit tx, id)
  Search.parse(saved.filter, saved.sort)
}

data Results is Json { run: Run, total: Int, items: List<Mutant>, next: Text? }

fn list_results(
  member: Member,
  edit tx: Tx,
  id: Int,
  choice: RunChoice,
  paging: owned.Wanted<1000>,
) -> Results {
  wanted = saved_search(member, edit tx, id)
  run = chosen_run(member, edit tx, choice)
  query = wanted.over(mutants.of_run(member, run.id.value))
  page = query.page_in<Mutant>(edit tx, paging.page())
  Results {
    run,
    total: row.required(tx.one<Int>(query.select_count())),
    items: page.items,
    next: page.next,
  }
}
