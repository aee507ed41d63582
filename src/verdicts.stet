// Reviewers' verdicts. Each time that one is given, it's saved as a new mark, which the mutant and
// its later selves then point to.
import error
import json { Json }
import sql
import server/db { Tx }
import server/http
import server/row
import server/verbs { Verbs }
import ./access { Marks, Member }
import ./carry { Place }
import ./mutants { Mutant, Verdict }

pub fn add_routes(edit router: http.Router<Text>) {
  router.change_then("PUT /teams/:team/mutants/:id/verdict", set_verdict, find_mutant)
}

type Note = Text where it.size <= 2_000
data NewMark is Json { verdict: Verdict, note: Note = "" }

data Marked is sql.Row { id: Int, run_id: Int, identity: Text, first_run_id: Int }

// Returns the mutant's id.
fn set_verdict(member: Member, edit tx: Tx, id: Int, new: NewMark) -> http.Noted<db.NoNote, Int> {
  marked = error.found(tx.find<Marked>(access.mutants(member), id))
  reviewer = row.required(tx.one<Text>("select name from {access.myself(member)}"))
  mark_id = row.required(tx.execute_one<Int>("""
    insert into {access.editable_marks(member)} (verdict, note, reviewer)
    values ({new.verdict}, {new.note}, {reviewer})
    returning id
    """))

  reached = reached_from(edit tx, member, marked)

  // The mutant is cut off from both parents, so a verdict that's given further back will stop here.
  tx.must_change("""
    update {access.editable_mutants(member)}
    set mark_id = {mark_id},
      first_run_id = case when first_run_id = {marked.first_run_id}
        then {marked.run_id} else first_run_id end,
      from_run_id = case when id = {id} then null else from_run_id end
    where identity = {marked.identity} and run_id = any({reached.map(place => place.run_id)})
    """)

  replaced = Set.of(reached.filter_map(place => place.trail.mark_id)).keys()
  if not replaced.is_empty() {
    among = access.editable_marks(member).where("id = any({replaced})")
    delete_unused_marks(edit tx, member, among)
  }

  http.Noted { note: (), reply: id }
}

// Builds don't wait for reviewers, so later runs may be here already. This returns each place that
// a verdict goes to, beginning with the mutant that it's given to.
fn reached_from(edit tx: Tx, member: Member, marked: Marked) -> List<Place> {
  places = tx.all<Place>("""
    select run_id, first_run_id, mark_id, from_run_id from {access.mutants(member)}
    where identity = {marked.identity} and run_id >= {marked.run_id} order by run_id
    """)

  var reached = List<Place>()
  for at, is_reached in carry.reach(places) {
    if is_reached { reached.push(places[at]) }
  }

  reached
}

fn find_mutant(member: Member, edit tx: Tx, id: Int) -> Mutant? {
  tx.find<Mutant>(mutants.of_team(member), id)
}

// Each mark is looked for among the mutants, both here and by the foreign key. If Postgres plans
// for a team that's newer than its statistics, it may read all of the team's mutants each time. So
// it's told to plan for any team, and isn't given a `not exists`, which it could turn into a join.
pub fn delete_unused_marks(edit tx: Tx, member: Member, among: sql.Writable<Marks>) {
  tx.execute("set local plan_cache_mode = force_generic_plan")
  tx.execute("""
    delete from {among}
    where (select 1 from {access.mutants(member)} where mutant.mark_id = mark.id limit 1) is null
    """)
}
