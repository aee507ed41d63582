// Reviewers' verdicts. Each time that one is given, it's saved as a new mark, which the mutant and
// its later selves then point to.
import error
import json { Json }
import sql
import server/db { Tx }
import server/http
import server/verbs { Verbs }
import ./access { Member, Mutants }
import ./journey { LinkedMutant }
import ./marks
import ./mutants { Mutant, Verdict }
import ./reach

// A verdict may have 10,000 runs to go through, which leaves a slow machine little room in 250 ms.
const every_run = http.Options { cpu: 5s }

pub fn add_routes(edit router: http.Router<Text>) {
  router.with(
    every_run,
    group => group.change_then("PUT /teams/:team/mutants/:id/verdict", set_verdict, find_mutant),
  )
}

type Note = Text where it.size <= 2_000
data NewMark is Json { verdict: Verdict, note: Note = "" }

// Returns the mutant's id.
fn set_verdict(member: Member, edit tx: Tx, id: Int, new: NewMark) -> http.Noted<db.NoNote, Int> {
  marked = error.found(tx.find<LinkedMutant>(access.mutants(member), id))
  mark_id = marks.add(edit tx, member, new.verdict, new.note)
  reached = reach.of_verdict_on(edit tx, member, marked)

  // The mutant is cut off from both parents, so a verdict that's given further back will stop here.
  start = marked.start()
  is_on_its_trail: sql.Fragment<Mutants> = """
    first_run_id = {start.run_id}
    and (first_identity = {start.identity} or (first_identity is null and identity = {start.identity}))
    """
  tx.must_change("""
    update {access.editable_mutants(member)}
    set mark_id = {mark_id},
      first_run_id = case when {is_on_its_trail} then {marked.run_id} else first_run_id end,
      first_identity = case when {is_on_its_trail}
        then nullif({marked.identity}, identity) else first_identity end,
      from_run_id = case when id = {id} then null else from_run_id end,
      from_identity = case when id = {id} then null else from_identity end
    where id = any({reached.map(mutant => mutant.id)})
    """)

  // Its trail may go on to a copy that lost this verdict. One from further back mustn't reach that.
  if start.run_id < marked.run_id {
    tx.execute("""
      update {access.editable_mutants(member)}
      set first_run_id = {marked.run_id}, first_identity = nullif({marked.identity}, identity)
      where run_id > {marked.run_id} and {is_on_its_trail}
      """)
  }

  replaced = Set.of(reached.filter_map(mutant => mutant.trail.mark_id)).keys()
  if not replaced.is_empty() {
    among = access.editable_marks(member).where("id = any({replaced})")
    marks.delete_unused(edit tx, member, among)
  }

  http.Noted { note: (), reply: id }
}

fn find_mutant(member: Member, edit tx: Tx, id: Int) -> Mutant? {
  tx.find<Mutant>(mutants.of_team(member), id)
}
