// Takes a build's upload, and stores it as a run.
import error
import sql { Row }
import server/db { Tx }
import server/http { Created }
import server/row
import server/verbs { Verbs }
import ./access { Mutants, Runs, Uploader }
import ./carry { Parent, Parents }
import ./new_run { Counts, Ids, NewCopy, NewMutant, NewRun, Original }
import ./runs { Run, latest_run }
import ./trail { Trail }
import ./upload { Upload }

const max_runs_per_team = 10_000

// This is the one route that takes a key.
const upload_options = http.Options {
  caller_kinds: ["_", "key"],
  max_body: upload.max_bytes,
  memory: 1 << 30,
  cpu: 5s,
  time_limit: 120s,
}

pub fn add_routes(edit router: http.Router<Text>) {
  router.with(
    upload_options,
    group => group.change_after("POST /teams/:team/runs", prepare_run, add_run),
  )
}

// Hashing comes before the transaction, so that the team isn't locked for it.
fn prepare_run(
  _: Uploader,
  take _key: http.CallKey,
  request: http.Request,
  sent: Upload,
) -> NewRun {
  claim if succeeds {
    result.is_labeled_as(sent) and result.mutants == sent.identify()
  }

  request.compute(() => NewRun(sent))
}

fn add_run(uploader: Uploader, edit tx: Tx, new: NewRun) -> Created<Run> {
  // **What's stored is those rows,** with the verdicts that were read in this transaction.
  claim before Tx.insert_all<Mutants, sql.OneOwner, NewMutant>(_, _, items, _) {
    any find_parents(_, _, _) returned parents {
      any NewRun.left_out(_, _) returned originals {
        any take_ids(_, _, _) returned ids { items == new.rows(ids, parents, originals).sent }
      }
    }
  }

  claim before insert_copies(_, _, _, _, copies) {
    any find_parents(_, _, _) returned parents {
      any NewRun.left_out(_, _) returned originals {
        any take_ids(_, _, _) returned ids { copies == new.rows(ids, parents, originals).copies }
      }
    }
  }

  claim if succeeds { Tx.insert_all.calls.size == 1 and Tx.insert_all never failed }

  earlier_runs = access.runs_for_upload(uploader).read_only()
  refuse_older_commit(edit tx, earlier_runs, new)
  refuse_too_many_runs(edit tx, earlier_runs)

  parents = find_parents(edit tx, uploader, new)
  base_id = new.run_to_copy_from(parents)
  originals = new.left_out(originals_in(edit tx, uploader, base_id))
  counts = new.counts(originals)
  ids = take_ids(edit tx, uploader, counts.mutants)
  run = insert_run(edit tx, uploader, ids.run, new, counts)

  rows = new.rows(ids, parents, originals)
  _ = tx.insert_all(access.mutants_for_upload(uploader), rows.sent)
  if base_id is some(from) { insert_copies(edit tx, uploader, from, ids.run, rows.copies) }
  Created(run)
}

// ## Refusals
// Its run would become the branch's latest, and drop the verdicts on whatever has been added since.
fn refuse_older_commit(edit tx: Tx, among: sql.Rows<Runs>, new: NewRun) {
  built = latest_run(edit tx, among.where("commit = {new.commit}"), new.branch) else return
  if latest_run(edit tx, among, new.branch)?.commit != new.commit {
    fail error.conflict(
      "run {built.id} is of this commit, and its branch has gone on to another",
      code: "older_commit",
    )
  }
}

fn refuse_too_many_runs(edit tx: Tx, among: sql.Rows<Runs>) {
  if row.required(tx.one<Int>("select count(*) from {among}")) >= max_runs_per_team {
    fail error.conflict(
      "a team can keep {max_runs_per_team} runs, so delete an old one",
      code: "too_many_runs",
    )
  }
}

// ## Reading the parents
// A branch that already has a run only takes from another if it names one.
fn find_parents(edit tx: Tx, uploader: Uploader, new: NewRun) -> Parents {
  own = latest_as_parent(edit tx, uploader, new.branch)
  if own.run_id is not none and new.from_branch is none { return Parents { own, other: Parent {} } }
  Parents { own, other: latest_as_parent(edit tx, uploader, upload.other_branch(new.from_branch)) }
}

data Earlier is Row { identity: Text, trail: Trail }

fn latest_as_parent(edit tx: Tx, uploader: Uploader, branch: Str) -> Parent {
  run = latest_run(edit tx, access.runs_for_upload(uploader).read_only(), branch)
    else return Parent {}
  found = tx.all<Earlier>("""
    select identity, first_run_id, first_identity, mark_id, from_run_id, from_identity
    from {access.mutants_for_upload(uploader)} where run_id = {run.id}
    """)
  Parent {
    run_id: run.id,
    trails: Map.of(found, mutant => (copy mutant.identity, copy mutant.trail)),
  }
}

// A run's mutants are numbered in the order of their paths.
fn originals_in(edit tx: Tx, uploader: Uploader, run_id: Int?) -> List<Original> {
  id = run_id else return []
  tx.all<Original>("""
    select id, identity, file, outcome from {access.mutants_for_upload(uploader)}
    where run_id = {id} order by id
    """)
}

// ## Writing the run
// Each team has its own series, since gaps in a shared one would count other teams' uploads.
fn take_ids(edit tx: Tx, uploader: Uploader, mutant_count: Size) -> Ids {
  row.required(tx.execute_one<Ids>("""
    update {access.team_for_upload(uploader)}
    set last_run_id = last_run_id + 1, last_mutant_id = last_mutant_id + {mutant_count}
    returning last_run_id as run, last_mutant_id - {mutant_count} + 1 as first_mutant
    """))
}

fn insert_run(edit tx: Tx, uploader: Uploader, id: Int, new: NewRun, counts: Counts) -> Run {
  row.required(tx.execute_one<Run>("""
    insert into {access.runs_for_upload(uploader)} (
      id, commit, branch, from_branch, is_partial, mutants, survivors)
    values (
      {id}, {new.commit}, {new.branch}, {new.from_branch}, {new.is_partial},
      {counts.mutants}, {counts.survivors})
    returning *
    """))
}

// If Postgres expects the parent to have one row, it would go through all the copies for each.
fn insert_copies(edit tx: Tx, uploader: Uploader, from: Int, run_id: Int, copies: [NewCopy]) {
  stored = access.mutants_for_upload(uploader)
  tx.execute("set local enable_nestloop = off")
  tx.execute("""
    insert into {stored} (
      id, run_id, first_run_id, first_identity, mark_id, from_run_id, from_identity, is_copy,
      identity, file, line, operator, original, replacement, outcome)
    select added.id, {run_id}, added.first_run_id, added.first_identity,
      added.mark_id, added.from_run_id, added.from_identity, true,
      identity, file, line, operator, original, replacement, outcome
    from {stored} join unnest(
      {copies.map(each => each.id)}::bigint[],
      {copies.map(each => each.original_id)}::bigint[],
      {copies.map(each => each.trail.first_run_id)}::bigint[],
      {copies.map(each => copy each.trail.first_identity)}::text[],
      {copies.map(each => each.trail.mark_id)}::bigint[],
      {copies.map(each => each.trail.from_run_id)}::bigint[],
      {copies.map(each => copy each.trail.from_identity)}::text[]
    ) added (id, original_id, first_run_id, first_identity, mark_id, from_run_id, from_identity)
      on added.original_id = mutant.id
    where mutant.run_id = {from}
    """)
}
