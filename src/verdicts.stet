// Reviewers' verdicts. Each time that one is given, it's saved as a new mark, which the mutant and
// its later selves then point to.
import error
import json { Json }
import sql
import server/db { Tx }
import server/http
import server/row
import server/verbs { Verbs }
import ./access { Marks, Member }
import ./carry { Trail }
import ./mutants { Mutant, Verdict }

pub fn add_routes(edit router: http.Router<Text>) {
  router.change_then("PUT /teams/:team/mutants/:id/verdict", set_verdict, find_mutant)
}

type Note = Text where it.size <= 2_000
data NewMark is Json { verdict: Verdict, note: Note = "" }

data Place is sql.Row { id: Int, run_id: Int, identity: Text, trail: Trail }

// Returns the mutant's id.
fn set_verdict(member: Member, edit tx: Tx, id: Int, new: NewMark) -> http.Noted<db.NoNote, Int> {
  place = error.found(tx.find<Place>(access.mutants(member), id))
  reviewer = row.required(tx.one<Text>("select name from {access.myself(member)}"))
  mark_id = row.required(tx.execute_one<Int>("""
    insert into {access.editable_marks(member)} (verdict, note, reviewer)
    values ({new.verdict}, {new.note}, {reviewer})
    returning id
    """))

  // Builds don't wait for reviewers, so later runs may be here already. The verdict goes to the
  // rest of the trail. That becomes a new one, so a verdict that's given further back will stop
  // here.
  tx.must_change("""
    update {access.editable_mutants(member)} set mark_id = {mark_id}, first_run_id = {place.run_id}
    where identity = {place.identity} and first_run_id = {place.trail.first_run_id}
      and run_id >= {place.run_id}
    """)

  if place.trail.mark_id is some(replaced) {
    delete_unused_marks(edit tx, member, access.editable_marks(member).where("id = {replaced}"))
  }

  http.Noted { note: (), reply: id }
}

fn find_mutant(member: Member, edit tx: Tx, id: Int) -> Mutant? {
  tx.find<Mutant>(mutants.of_team(member), id)
}

// Each mark is looked for among the mutants, both here and by the foreign key. If Postgres plans
// for a team that's newer than its statistics, it may read all of the team's mutants each time. So
// it's told to plan for any team, and isn't given a `not exists`, which it could turn into a join.
pub fn delete_unused_marks(edit tx: Tx, member: Member, among: sql.Writable<Marks>) {
  tx.execute("set local plan_cache_mode = force_generic_plan")
  tx.execute("""
    delete from {among}
    where (select 1 from {access.mutants(member)} where mutant.mark_id = mark.id limit 1) is null
    """)
}
