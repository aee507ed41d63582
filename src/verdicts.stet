// Giving a verdict. It's saved as a new mark, which the mutant and its later selves then point to.
import error
import json { Json }
import sql
import server/db { Tx }
import server/http
import server/verbs { Verbs }
import ./access { Member, Mutants }
import ./journey { LinkedMutant }
import ./marks
import ./mutants { Mutant, Verdict }
import ./planner
import ./reach

// A verdict may have 10,000 runs to go through, which leaves a slow machine little room in 250 ms.
const every_run = http.Options { cpu: 5s }

pub fn add_routes(edit router: http.Router<Text>) {
  router.with(
    every_run,
    group => group.change_then("PUT /teams/:team/mutants/:id/verdict", set_verdict, find_mutant),
  )
}

type Note = Text where it.size <= mutants.max_note_bytes
data NewMark is Json { verdict: Verdict, note: Note = "" }

// Returns the mutant's id.
fn set_verdict(member: Member, edit tx: Tx, id: Int, new: NewMark) -> http.Noted<db.NoNote, Int> {
  marked = error.found(tx.find<LinkedMutant>(access.mutants(member), id))
  mark_id = marks.add(edit tx, member, new.verdict, new.note)
  reached = reach.of_verdict_on(edit tx, member, marked)
  mark_and_cut_trail(edit tx, member, marked, reached, mark_id)
  delete_replaced_marks(edit tx, member, reached)
  http.Noted { note: (), reply: id }
}

// The mutants that the verdict reaches get its mark. One that's given further back has to stop at
// the marked mutant, so its trail is cut to begin there, and it loses its link to its other parent.
fn mark_and_cut_trail(
  edit tx: Tx,
  member: Member,
  marked: LinkedMutant,
  reached: [LinkedMutant],
  mark_id: Int,
) {
  to_mark = Set.of(reached.map(mutant => mutant.id))
  var mark: sql.Assign<Mutants> = "mark_id = {mark_id}"
  mark.add(unlink_other_parent(marked))

  to_cut = Set.of(rest_of_trail(edit tx, member, marked))
  cut: sql.Assign<Mutants> =
    "first_run_id = {marked.run_id}, first_identity = nullif({marked.identity}, identity)"

  // There may be 10,000 that need both, and writing each of those twice takes much longer.
  var both = copy mark
  both.add(cut)
  update(edit tx, member, to_mark.intersection(to_cut).keys(), both)
  update(edit tx, member, to_mark.difference(to_cut).keys(), mark)
  update(edit tx, member, to_cut.difference(to_mark).keys(), cut)
}

// Returns the ids on the mutant's trail from there on, or none if the trail already begins there.
// They may include a copy that loses this verdict, which one from further back mustn't reach
// either.
fn rest_of_trail(edit tx: Tx, member: Member, marked: LinkedMutant) -> List<Int> {
  start = marked.start()
  if start.run_id == marked.run_id { return [] }
  planner.plan_for_any_team(edit tx)
  tx.all<Int>("""
    select id from {access.mutants(member)}
    where run_id >= {marked.run_id} and first_run_id = {start.run_id}
      and (first_identity = {start.identity} or (first_identity is null and identity = {start.identity}))
    """)
}

// Only the marked mutant loses this link. Later ones may still get a verdict by way of their own.
fn unlink_other_parent(marked: LinkedMutant) -> sql.Assign<Mutants> {
  """
    from_run_id = case when id = {marked.id} then null else from_run_id end,
    from_identity = case when id = {marked.id} then null else from_identity end
    """
}

fn update(edit tx: Tx, member: Member, ids: [Int], changes: sql.Assign<Mutants>) {
  if ids.is_empty() { return }
  tx.must_change("update {access.editable_mutants(member)} set {changes} where id = any({ids})")
}

fn delete_replaced_marks(edit tx: Tx, member: Member, reached: [LinkedMutant]) {
  replaced = Set.of(reached.filter_map(mutant => mutant.trail.mark_id)).keys()
  if replaced.is_empty() { return }
  marks.delete_unused(edit tx, member, access.editable_marks(member).where("id = any({replaced})"))
}

fn find_mutant(member: Member, edit tx: Tx, id: Int) -> Mutant? {
  tx.find<Mutant>(mutants.of_team(member), id)
}
