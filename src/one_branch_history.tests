// Random histories of a team that has one branch, compared with a model. That keeps only what was
// uploaded and what was given, and looks back through the runs for a verdict. src/history.tests has
// a model with branches. The two share no rules, so that one slip can't change both.
import keys { FakeKeys }
import random { Rng }
import server/scenarios
import ./helpers { Desk, ModelMutant, new_desk, random_file, with_server }
import ./mutants { Verdict }
import ./upload

with scenarios
with Keys, KeyChecks = FakeKeys.with_keys([("DATABASE_URL", "".bytes)])

// A deleted run stays, since later ones may have come from it. `earlier` is a position in the list.
data ModelRun {
  id: Int,
  earlier: Int?,
  mutants: List<ModelMutant>,
  given: Map<ModelMutant, (Verdict, Text)> = Map(),
  is_deleted: Bool = false,
}

fn ModelRun.twins_of(self, mutant: ModelMutant) -> Int {
  @mutants.count(other => other.path == mutant.path and other.block_number == mutant.block_number)
}

fn modeled_verdict(runs: [ModelRun], at: Int, mutant: ModelMutant) -> (Verdict, Text) {
  run = runs[at]
  if not run.mutants.has(mutant) { return (:untriaged, "") }
  if run.given.get(mutant) is some(given) { return given }
  earlier = run.earlier else return (:untriaged, "")
  if runs[earlier].twins_of(mutant) != run.twins_of(mutant) { return (:untriaged, "") }
  modeled_verdict(runs, earlier, mutant)
}

// The files have the same blocks. Now and then one is left out, and they're sent in any order.
fn upload_random_run(edit rng: Rng, desk: Desk, earlier: Int?) -> ModelRun {
  var mutants = List<ModelMutant>(), files = List<upload.File>()
  for path in ["a.c", "b.c"] {
    if rng.below(12) == 0 { continue }
    (in_file, file) = random_file(edit rng, path)
    mutants.append(in_file)
    files.push(file)
  }

  rng.shuffle(edit files)
  ModelRun { id: desk.upload(files), earlier, mutants }
}

// Gives a verdict to each of about a third of a run's mutants.
fn mark_at_random(edit rng: Rng, desk: Desk, edit run: ModelRun, note: Str) {
  for at, stored in desk.mutants(run.id) {
    if rng.below(3) > 0 { continue }
    verdict = Verdict.all[rng.below(Verdict.all.size)]
    expect desk.mark(desk.owner, stored, verdict, note).status() == 200
    run.given[run.mutants[at]] = (verdict, note)
  }
}

// Says whether the verdict with this note has gone past a deleted run, to a second or third twin.
fn has_reached_a_far_twin(runs: [ModelRun], at: Int, note: Str) -> Bool {
  earlier = runs[at].earlier else return false
  runs[earlier].is_deleted and runs[at].mutants.any(mutant => {
    mutant.twins_before > 0
      and modeled_verdict(runs, earlier, mutant).1 == note
      and modeled_verdict(runs, at, mutant).1 == note
  })
}

test "after any uploads, deletions and verdicts, each mutant has the nearest verdict in its past" {
  set_time_limit(120s)
  var rng = random.new(each(0..4))
  with_server(() => {
    desk = new_desk()
    var runs = List<ModelRun>(), kept = List<Int>(), is_telling = false
    for step in 0..200 {
      if step >= 50 and is_telling { break }
      (choice, note) = (rng.below(6), "step {step}")
      if kept.is_empty() or choice < 2 {
        runs.push(upload_random_run(edit rng, desk, kept.last()))
        kept.push(runs.size - 1)
      } else if choice == 2 {
        edit run = runs[kept.remove(rng.below(kept.size))]
        expect desk.owner.delete("{desk.path}/runs/{run.id}?force=true").status() == 204
        run.is_deleted = true
      } else {
        marked = kept[rng.below(kept.size)]
        mark_at_random(edit rng, desk, edit runs[marked], note)
      }

      for at in kept {
        expect desk.mutants(runs[at].id).map(mutant => (mutant.verdict, copy mutant.note))
          == runs[at].mutants.map(mutant => modeled_verdict(runs, at, mutant))
        if has_reached_a_far_twin(runs, at, note) { is_telling = true }
      }
    }

    // A history shows little unless a late verdict, a twin and a deleted run have come together.
    expect is_telling
  })
}
