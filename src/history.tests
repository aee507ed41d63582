// Random histories with branches, merges and partial runs, compared with a model. That keeps every
// run, even a deleted one, and works all of their verdicts out again after each step.
import keys { FakeKeys }
import random { Rng }
import server/scenarios
import server/test_db
import ./helpers { Desk, ModelMutant, new_desk, random_file, with_server }
import ./mutants { Mutant, Verdict }
import ./upload { Branch }

with scenarios
with Keys, KeyChecks = FakeKeys.with_keys([("DATABASE_URL", "".bytes)])

const branches: List<Branch> = ["main", "main", "pr", "pr", "next"]
const paths: List<upload.FilePath> = ["a.c", "b.c", "c.c"]

// A verdict's note is the branch that it was given on, and the step.
data Given { step: Int, verdict: Verdict, note: Text }
data ModelFile { mutants: List<ModelMutant>, text: upload.File, is_copy: Bool }

// A run's id is its position in the list, plus one. `own` and `other` are positions.
data ModelRun {
  branch: Text,
  own: Int?,
  other: Int?,
  files: List<ModelFile>,
  marked: Set<ModelMutant> = Set(),
  shown: Map<ModelMutant, Given> = Map(),
  is_deleted: Bool = false,
}

fn ModelRun.mutants(self) -> List<ModelMutant> { @files.flat_map(file => file.mutants) }

fn ModelRun.twins_of(self, mutant: ModelMutant) -> Int {
  @mutants().count(other => other.path == mutant.path and other.block_number == mutant.block_number)
}

// A history shows little unless each of these has happened in it.
type Event = parents_disagree | crosses_late | stops_at_deleted_run | copy_takes_from_other

type Model { runs: List<ModelRun> = [], events: Set<Event> = Set() }

fn Model.latest(self, branch: Str) -> Int? {
  @runs.find_last_where(run => run.branch == branch and not run.is_deleted)
}

fn Model.offer(self, parent: Int?, child: Int, mutant: ModelMutant) -> Given? {
  from = @runs[try parent]
  if from.twins_of(mutant) != @runs[child].twins_of(mutant) { return none }
  from.shown.get(mutant)
}

fn is_later(offer: Given?, than: Given?) -> Bool { (offer?.step else -1) > (than?.step else -1) }

fn Model.settle(edit self, is_late: Bool) {
  for at in 0..@runs.size {
    run = copy @runs[at]
    is_cut = run.is_deleted or (run.other is some(parent) and @runs[parent].is_deleted)
    for file in run.files {
      for mutant in file.mutants {
        if run.marked.has(mutant) { continue }
        (own, other) = (@offer(run.own, at, mutant), @offer(run.other, at, mutant))
        if own is not none and other is not none and own != other { @events.add(:parents_disagree) }

        var verdict: Given? = run.shown.get(mutant)
        if is_later(own, verdict) { verdict = own }
        if is_later(other, verdict) and is_cut { @events.add(:stops_at_deleted_run) }
        if is_later(other, verdict) and not is_cut {
          verdict = other
          if is_late { @events.add(:crosses_late) }
          if file.is_copy and run.own is not none { @events.add(:copy_takes_from_other) }
        }

        if verdict is some(given) { @runs[at].shown[mutant] = given }
      }
    }
  }
}

// The second team does all that the first does, but sends every file of each run.
data Desks { partial: Desk, whole: Desk }

fn Model.upload_at_random(edit self, edit rng: Rng, desks: Desks) {
  (branch, source) = (branches[rng.below(branches.size)], branches[rng.below(branches.size)])
  from: Branch? = if source != branch and rng.below(4) > 0 { source } else { none }
  own = @latest(branch)
  other = if from is some(name) {
    @latest(name)
  } else if own is none {
    @latest("main")
  } else {
    none
  }

  is_partial = rng.below(2) == 0
  var files = List<ModelFile>()
  for path in paths {
    if rng.below(if is_partial { 2 } else { 12 }) > 0 {
      (mutants, text) = random_file(edit rng, path)
      files.push(ModelFile { mutants, text, is_copy: false })
    } else if is_partial and (own else other) is some(base) {
      for file in @runs[base].files {
        if file.text.path == path { files.push(ModelFile { ..file, is_copy: true }) }
      }
    }
  }

  var sent = files.filter(file => not file.is_copy).map(file => copy file.text)
  rng.shuffle(edit sent)
  expect desks.partial.upload_to(branch, sent, from, is_partial) == @runs.size + 1
  _ = desks.whole.upload_to(branch, files.map(file => copy file.text), from)
  @runs.push(ModelRun { branch, own, other, files })
}

fn Model.mark_at_random(edit self, edit rng: Rng, desks: Desks, at: Int, step: Int) {
  edit run = @runs[at]
  for place, stored in desks.partial.mutants(at + 1) {
    if rng.below(4) > 0 { continue }
    verdict = Verdict.all[rng.below(Verdict.all.size)]
    (note, mutant) = ("{run.branch} {step}", copy run.mutants()[place])
    for desk in [desks.partial, desks.whole] {
      expect desk.mark(desk.owner, stored, verdict, note).status() == 200
    }

    run.marked.add(mutant)
    run.shown[mutant] = Given { step, verdict, note }
  }
}

// Returns the branches that a run took from, directly or through others, and its own.
fn Model.sources(self, at: Int) -> Set<Text> {
  var ancestors = Set.of([at]), found = Set<Text>()
  for earlier, run in reverse @runs[..at + 1] {
    if not ancestors.has(earlier) { continue }
    found.add(run.branch)
    ancestors.extend([run.own, run.other].filter_map(parent => parent))
  }

  found
}

fn Model.check(self, desks: Desks, at: Int) {
  (run, stored) = (@runs[at], desks.partial.mutants(at + 1))
  expect stored.map(mutant => (mutant.verdict, copy mutant.note)) == run.mutants().map(mutant => {
    given = run.shown.get(mutant) else return (Verdict.untriaged, "")
    (given.verdict, copy given.note)
  })

  expect stored.map(mutant => mutant.is_copy)
    == run.files.flat_map(file => List.filled(file.mutants.size, file.is_copy))

  sources = @sources(at)
  expect stored.all(mutant => mutant.note == "" or sources.has(mutant.note.cut(' ').0))
  expect stored.map(mutant => Mutant { ..mutant, is_copy: false, marked_at: none })
    == desks.whole.mutants(at + 1).map(mutant => Mutant { ..mutant, marked_at: none })
}

test "after any history, verdicts are the model's, and partial runs are as if they were whole" {
  set_time_limit(300s)
  var rng = random.new(each(0..4))
  with_server(() => {
    partial = new_desk()
    second_team = partial.owner.post("/teams", `{"name":"Whole"}`).text_at("id")
    desks = Desks { whole: Desk { ..partial, path: "/teams/{second_team}" }, partial }

    var model = Model {}, kept = List<Int>()
    for step in 0..200 {
      if step >= 50 and model.events.size == Event.all.size { break }
      choice = if kept.is_empty() { 0 } else { rng.below(6) }
      if choice < 2 {
        kept.push(model.runs.size)
        model.upload_at_random(edit rng, desks)
      } else if choice == 2 {
        at = kept.remove(rng.below(kept.size))
        model.runs[at].is_deleted = true
        for desk in [desks.partial, desks.whole] {
          expect desk.owner.delete("{desk.path}/runs/{at + 1}").status() == 204
        }
      } else {
        at = kept[rng.below(kept.size)]
        model.mark_at_random(edit rng, desks, at, step)
      }

      model.settle(is_late: choice > 2)
      for at in kept { model.check(desks, at) }
    }

    expect model.events.size == Event.all.size
    expect test_db.rows("select id from mark except select mark_id from mutant").is_empty()
  })
}
