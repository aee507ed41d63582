// Reviewers' verdicts. Each time that one is given, it's saved as a new mark, which the mutant and
// its later selves then point to.
import error
import json { Json }
import sql
import server/db { Tx }
import server/http
import server/row
import server/verbs { Verbs }
import ./access { Marks, Member, Mutants }
import ./journey { Journey, LinkedMutant, LinkedRun }
import ./mutants { Mutant, Verdict }

// A verdict may have 10,000 runs to go through, which leaves a slow machine little room in 250 ms.
const every_run = http.Options { cpu: 5s }

pub fn add_routes(edit router: http.Router<Text>) {
  router.with(
    every_run,
    group => group.change_then("PUT /teams/:team/mutants/:id/verdict", set_verdict, find_mutant),
  )
}

type Note = Text where it.size <= 2_000
data NewMark is Json { verdict: Verdict, note: Note = "" }

// Returns the mutant's id.
fn set_verdict(member: Member, edit tx: Tx, id: Int, new: NewMark) -> http.Noted<db.NoNote, Int> {
  marked = error.found(tx.find<LinkedMutant>(access.mutants(member), id))
  reviewer = row.required(tx.one<Text>("select name from {access.myself(member)}"))
  mark_id = row.required(tx.execute_one<Int>("""
    insert into {access.editable_marks(member)} (verdict, note, reviewer)
    values ({new.verdict}, {new.note}, {reviewer})
    returning id
    """))

  reached = reached_from(edit tx, member, marked)

  // The mutant is cut off from both parents, so a verdict that's given further back will stop here.
  start = marked.start()
  is_on_its_trail: sql.Fragment<Mutants> = """
    first_run_id = {start.run_id}
    and (first_identity = {start.identity} or (first_identity is null and identity = {start.identity}))
    """
  tx.must_change("""
    update {access.editable_mutants(member)}
    set mark_id = {mark_id},
      first_run_id = case when {is_on_its_trail} then {marked.run_id} else first_run_id end,
      first_identity = case when {is_on_its_trail}
        then nullif({marked.identity}, identity) else first_identity end,
      from_run_id = case when id = {id} then null else from_run_id end,
      from_identity = case when id = {id} then null else from_identity end
    where id = any({reached.map(place => place.id)})
    """)

  // Its trail may go on to a copy that lost this verdict. One from further back mustn't reach that.
  if start.run_id < marked.run_id {
    tx.execute("""
      update {access.editable_mutants(member)}
      set first_run_id = {marked.run_id}, first_identity = nullif({marked.identity}, identity)
      where run_id > {marked.run_id} and {is_on_its_trail}
      """)
  }

  replaced = Set.of(reached.filter_map(place => place.trail.mark_id)).keys()
  if not replaced.is_empty() {
    among = access.editable_marks(member).where("id = any({replaced})")
    delete_unused_marks(edit tx, member, among)
  }

  http.Noted { note: (), reply: id }
}

// Links also lead to mutants that lose a verdict to another, and on from those. Following them for
// only this many runs at a time keeps such mutants from adding up.
const runs_per_batch = 16

// Builds don't wait for reviewers, so later runs may be here already. This returns each place that
// a verdict goes to, beginning with the mutant that it's given to.
fn reached_from(edit tx: Tx, member: Member, marked: LinkedMutant) -> List<LinkedMutant> {
  runs = tx.all<LinkedRun>("""
    select id, branch, from_branch
    from {access.runs(member)} where id >= {marked.run_id} order by id
    """)
  var journey = Journey { holders: Map.of_pairs([(copy runs[0].branch, copy marked)]) }
  var reached: List<LinkedMutant> = [marked]

  // Each link has to be looked up in the indexes, so Postgres is told to plan for any team.
  tx.execute("set local plan_cache_mode = force_generic_plan")
  tx.execute("set local jit = off")  // Compiling a statement would take longer than running it.
  for batch in runs[1..].chunks(runs_per_batch) {
    by_run = led_to(edit tx, member, journey, batch).group_by(place => place.run_id)
    for run in batch {
      if journey.enter(run, by_run.get(run.id) else []) is some(place) { reached.push(place) }
    }
  }

  reached
}

// Returns the mutants that have the verdict on those runs' branches, and all that links lead to
// from them in those runs. An identity is in a run at most once, so a `limit` ends each search.
// Given a range of runs instead, Postgres may expect them to have one mutant, and read them all.
fn led_to(edit tx: Tx, member: Member, journey: Journey, runs: [LinkedRun]) -> List<LinkedMutant> {
  branches = runs.flat_map(run => [copy run.branch, copy run.other_branch()])
  holder_ids = branches.filter_map(branch => journey.holders.get(branch)?.id)
  if holder_ids.is_empty() { return [] }

  (first, last) = (runs[0].id, runs[runs.size - 1].id)
  places: sql.Rows<LinkedMutant> = """
    select id, run_id, identity, is_copy, first_run_id, first_identity, mark_id, from_run_id, from_identity
    from {access.mutants(member)}
    """
  is_next: sql.Fragment<LinkedMutant> = """
    run_id >= greatest(led.run_id + 1, {first})
    order by run_id limit least({last} - led.run_id, {runs.size})
    """
  tx.all<LinkedMutant>("""
    with recursive led as (
      select * from {places} place where id = any({holder_ids})
      union
      select later.* from (select *, coalesce(first_identity, identity) as start from led) led, lateral (
        (select * from {places} place where identity = led.identity and {is_next})
        union all (select * from {places} place where identity = led.first_identity and {is_next})
        union all (select * from {places} place where from_identity = led.identity and {is_next})
        union all (select * from {places} place
          where first_identity = led.start and first_run_id = led.first_run_id and {is_next})
      ) later
      where later.run_id <= {last} and (
        (later.first_run_id = led.first_run_id and led.start = coalesce(later.first_identity, later.identity))
        or (later.from_run_id = led.run_id and led.identity = coalesce(later.from_identity, later.identity)))
    )
    select * from led
    """)
}

fn find_mutant(member: Member, edit tx: Tx, id: Int) -> Mutant? {
  tx.find<Mutant>(mutants.of_team(member), id)
}

// Each mark is looked for among the mutants, both here and by the foreign key. If Postgres plans
// for a team that's newer than its statistics, it may read all of the team's mutants each time. So
// it's told to plan for any team, and isn't given a `not exists`, which it could turn into a join.
pub fn delete_unused_marks(edit tx: Tx, member: Member, among: sql.Writable<Marks>) {
  tx.execute("set local plan_cache_mode = force_generic_plan")
  tx.execute("""
    delete from {among}
    where (select 1 from {access.mutants(member)} where mutant.mark_id = mark.id limit 1) is null
    """)
}

// Returns how many of a run's verdicts no other run has. It's planned like the statement above.
pub fn count_only_in(edit tx: Tx, member: Member, run_id: Int) -> Int {
  (here, elsewhere) = (
    access.mutants(member).where("run_id = {run_id} and mark_id is not null"),
    access.mutants(member).where("run_id <> {run_id}"),
  )
  tx.execute("set local plan_cache_mode = force_generic_plan")
  row.required(tx.one<Int>("""
    select count(*) from (select mark_id from {here}) here
    where (select 1 from {elsewhere} where mutant.mark_id = here.mark_id limit 1) is null
    """))
}
