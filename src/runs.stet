// Listing and deleting runs, which src/intake.stet stores. A team's runs are in the order of their
// ids, since its uploads take turns.
import error
import json { Json }
import sql { Row }
import server/db { Page, Tx }
import server/http
import server/owned
import server/row_ids
import server/verbs { Verbs }
import ./access { Member, Owner, Runs }
import ./marks
import ./mutants { Mutant }

pub fn add_routes(edit router: http.Router<Text>) {
  router.query("GET /teams/:team/runs", list_runs)
  router.query("GET /teams/:team/runs/:id/mutants", list_mutants)
  router.change("DELETE /teams/:team/runs/:id", delete_run)
}

pub data Run {
  id: Int,
  commit: Text,
  branch: Text,
  from_branch: Text?,
  is_partial: Bool,
  uploaded_at: Moment,
  mutants: Int,
  survivors: Int,
}

pub Run is Json { writes_null = true }
pub Run is Row

// A repeated upload gets its first reply even if the run has gone, since it sent those texts
// itself.
pub Run is row_ids.Searchable { skip commit, branch, from_branch }

pub fn latest_run(edit tx: Tx, among: sql.Rows<Runs>, branch: Str) -> Run? {
  tx.one<Run>("select * from {among} where branch = {branch} order by id desc limit 1")
}

data OnBranch is http.Query { branch: Text? = none }

fn list_runs(member: Member, edit tx: Tx, only: OnBranch, paging: owned.Wanted<100>) -> Page<Run> {
  var runs = access.runs(member)
  if only.branch is some(branch) { runs = runs.where("branch = {branch}") }
  tx.page<Run>(runs, "id desc", paging.page())
}

fn list_mutants(member: Member, edit tx: Tx, id: Int, paging: owned.Wanted<1000>) -> Page<Mutant> {
  _ = error.found(tx.find<Run>(access.runs(member), id))
  tx.page<Mutant>(mutants.of_run(member, id), "id", paging.page())
}

data Deletion is http.Query { force: Bool = false }

// Later runs keep the verdicts that were carried to them.
fn delete_run(owner: Owner, edit tx: Tx, id: Int, asked: Deletion) {
  if not asked.force { refuse_losing_verdicts(edit tx, owner.member, id) }
  access.delete_run(edit tx, owner, id)
  marks.delete_unused(edit tx, owner.member, access.editable_marks(owner.member))
}

// Deleting a branch's latest run undoes its upload, which shouldn't quietly undo reviewers' work
// too.
fn refuse_losing_verdicts(edit tx: Tx, member: Member, id: Int) {
  run = tx.find<Run>(access.runs(member), id) else return
  if latest_run(edit tx, access.runs(member), run.branch)?.id != id { return }
  count = marks.count_only_in(edit tx, member, id)
  if count > 0 {
    fail error.conflict(
      "no other run has {count} of this run's verdicts, so add ?force=true to delete it",
      code: "would_lose_verdicts",
    )
  }
}
