// A mark is one giving of a verdict, with its note, reviewer and time. The mutant and its later
// selves point to it, and it's deleted once none does.
import sql
import server/db { Tx }
import server/row
import ./access { Marks, Member }
import ./mutants { Verdict }
import ./planner

// Returns the new mark's id.
pub fn add(edit tx: Tx, member: Member, verdict: Verdict, note: Str) -> Int {
  row.required(tx.execute_one<Int>("""
    insert into {access.editable_marks(member)} (verdict, note, reviewer)
    values ({verdict}, {note}, (select name from {access.myself(member)}))
    returning id
    """))
}

// Each mark is looked for among the mutants, both here and by the foreign key. Postgres isn't given
// a `not exists`, which it could turn into a join.
pub fn delete_unused(edit tx: Tx, member: Member, among: sql.Writable<Marks>) {
  planner.plan_for_any_team(edit tx)
  tx.execute("""
    delete from {among}
    where (select 1 from {access.mutants(member)} where mutant.mark_id = mark.id limit 1) is null
    """)
}

// Returns how many of a run's verdicts no other run has. It's planned like the statement above.
pub fn count_only_in(edit tx: Tx, member: Member, run_id: Int) -> Int {
  (here, elsewhere) = (
    access.mutants(member).where("run_id = {run_id} and mark_id is not null"),
    access.mutants(member).where("run_id <> {run_id}"),
  )
  planner.plan_for_any_team(edit tx)
  row.required(tx.one<Int>("""
    select count(*) from (select mark_id from {here}) here
    where (select 1 from {elsewhere} where mutant.mark_id = here.mark_id limit 1) is null
    """))
}
