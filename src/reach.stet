// Loads the runs and mutants that a verdict might go to. src/journey.stet chooses among them.
import sql
import server/db { Tx }
import ./access { Member }
import ./journey { Journey, LinkedMutant, LinkedRun }
import ./planner

// Links also lead to mutants that lose a verdict to another, and on from those. Following them for
// only this many runs at a time keeps such mutants from adding up.
const runs_per_batch = 16

// Builds don't wait for reviewers, so later runs may be here already. This returns each mutant that
// a verdict goes to, beginning with the one that it's given to.
pub fn of_verdict_on(edit tx: Tx, member: Member, marked: LinkedMutant) -> List<LinkedMutant> {
  runs = tx.all<LinkedRun>("""
    select id, branch, from_branch
    from {access.runs(member)} where id >= {marked.run_id} order by id
    """)
  var journey = Journey { holders: Map.of_pairs([(copy runs[0].branch, copy marked)]) }
  var reached: List<LinkedMutant> = [marked]

  planner.plan_for_any_team(edit tx)
  tx.execute("set local jit = off")  // Compiling a statement would take longer than running it.
  for batch in runs[1..].chunks(runs_per_batch) {
    by_run = led_to(edit tx, member, journey, batch).group_by(mutant => mutant.run_id)
    for run in batch {
      if journey.enter(run, by_run.get(run.id) else []) is some(mutant) { reached.push(mutant) }
    }
  }

  reached
}

// Returns the mutants that have the verdict on those runs' branches, and all that links lead to
// from them in those runs.
//
// A link only stores an identity if its file has moved, so it takes four searches, each in an
// index, to find the mutants that may be linked to `led`. An identity is in a run at most once, so
// a `limit` ends each search. Given a range of runs instead, Postgres may expect them to have one
// mutant, and read them all.
fn led_to(edit tx: Tx, member: Member, journey: Journey, runs: [LinkedRun]) -> List<LinkedMutant> {
  branches = runs.flat_map(run => [copy run.branch, copy run.other_branch()])
  holder_ids = branches.filter_map(branch => journey.holders.get(branch)?.id)
  if holder_ids.is_empty() { return [] }

  (first, last) = (runs[0].id, runs[runs.size - 1].id)
  stored: sql.Rows<LinkedMutant> = """
    select id, run_id, identity, is_copy, first_run_id, first_identity, mark_id, from_run_id, from_identity
    from {access.mutants(member)}
    """
  tx.all<LinkedMutant>("""
    with recursive led as (
      select * from {stored} holder where id = any({holder_ids})
      union
      select later.* from (
        select *,
          coalesce(first_identity, identity) as start,
          greatest(run_id + 1, {first}) as next_run_id,
          least({last} - run_id, {runs.size}) as runs_left
        from led
      ) led, lateral (
        -- Along its trail or onto another branch, at the same path.
        (select * from {stored} found where identity = led.identity
          and run_id >= led.next_run_id order by run_id limit led.runs_left)
        union all
        -- Along its trail, back at the path where that began.
        (select * from {stored} found where identity = led.first_identity
          and run_id >= led.next_run_id order by run_id limit led.runs_left)
        union all
        -- Onto another branch, at another path.
        (select * from {stored} found where from_identity = led.identity
          and run_id >= led.next_run_id order by run_id limit led.runs_left)
        union all
        -- Along its trail, at any path but the one where that began.
        (select * from {stored} found where first_identity = led.start and first_run_id = led.first_run_id
          and run_id >= led.next_run_id order by run_id limit led.runs_left)
      ) later
      -- Of those, these are really on its trail, or took from it on another branch.
      where later.run_id <= {last} and (
        (later.first_run_id = led.first_run_id and led.start = coalesce(later.first_identity, later.identity))
        or (later.from_run_id = led.run_id and led.identity = coalesce(later.from_identity, later.identity)))
    )
    select * from led
    """)
}
