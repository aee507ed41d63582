// Random histories with branches, merges, partial runs and moves, compared with a model. That keeps
// every run, even a deleted one, and works all of their verdicts out again after each change.
// src/one_branch_history.tests has a simpler model, which is kept apart from this one.
import keys { FakeKeys }
import random { Rng }
import server/scenarios
import server/test_db
import ./helpers { Desk, ModelMutant, new_desk, random_file, with_server }
import ./mutants { Mutant, Verdict }
import ./upload { Branch }

with scenarios
with Keys, KeyChecks = FakeKeys.with_keys([("DATABASE_URL", "".bytes)])

const branches: List<Branch> = ["main", "main", "pr", "pr", "next"]
const paths: List<upload.FilePath> = ["a.c", "b.c", "c.c", "d.c", "e.c"]

// A verdict's note is the branch that it was given on, and its number.
data Given { number: Int, verdict: Verdict, note: Text }
data ModelFile { mutants: List<ModelMutant>, text: upload.File, is_copy: Bool }

// A mutant, and its match in one of its run's parents.
data ModelLink { mutant: ModelMutant, parent: Int, was: ModelMutant, is_own: Bool, is_copy: Bool }

// A run's id is its position in the list, plus one. `own` and `other` are positions.
// `landed` has the number of each verdict that one of its mutants has ever shown.
// `has_outranked_copy` says that one went to a mutant that was sent, and not to a copy from its own
// branch.
data ModelRun {
  branch: Text,
  own: Int?,
  other: Int?,
  files: List<ModelFile>,
  marked: Set<ModelMutant> = Set(),
  shown: Map<ModelMutant, Given> = Map(),
  landed: Set<Int> = Set(),
  links: List<ModelLink> = [],
  is_deleted: Bool = false,
  has_outranked_copy: Bool = false,
}

fn ModelRun.mutants(self) -> List<ModelMutant> { @files.flat_map(file => file.mutants) }

fn ModelRun.twins_of(self, mutant: ModelMutant) -> Int {
  @mutants().count(other => other.path == mutant.path and other.block_number == mutant.block_number)
}

// With `stale_copies`, an upload only knows what the branch that it takes from last sent, so a
// partial one often leaves its own branch's files behind at their old paths.
type Style = no_moves | moves | stale_copies

// A history shows little unless each event that its style needs has happened in it.
table Event               | needed_in: List<Style> {
  deletion_is_refused     | [:no_moves]
  parents_disagree        | [:no_moves, :moves]
  crosses_late            | [:no_moves, :moves]
  stops_at_deleted_run    | [:no_moves, :moves]
  copy_takes_from_other   | [:no_moves, :moves]
  follows_move_late       | [:moves]
  follows_deleted_move    | [:moves]
  two_want_a_match        | [:moves]
  two_want_a_verdict      | [:moves]
  two_want_a_late_verdict | [:moves]
  copy_loses              | [:stale_copies]
  copy_loses_late         | [:stale_copies]
}

type Model {
  style: Style,
  runs: List<ModelRun> = [],
  verdicts: Int = 0,
  events: Set<Event> = Set(),
}

fn Model.missing_events(self) -> List<Event> {
  Event.all.filter(event => event.needed_in.has(@style) and not @events.has(event))
}

fn Model.latest(self, branch: Str) -> Int? {
  @runs.find_last_where(run => run.branch == branch and not run.is_deleted)
}

// Every mutant is looked for at its path, and then those that have no match at their old paths.
fn Model.match_in(edit self, parent: Int, run: ModelRun, is_own: Bool) -> List<ModelLink> {
  var links = List<ModelLink>()
  for is_again in [false, true] {
    for file in run.files {
      path: Text = if is_again { file.text.old_path else continue } else { file.text.path }
      for mutant in file.mutants {
        was = ModelMutant { ..mutant, path }
        if links.any(link => link.mutant == mutant) { continue }
        if @runs[parent].twins_of(was) != run.twins_of(mutant) { continue }
        if links.any(link => link.was == was) {
          @events.add(:two_want_a_match)
        } else {
          links.push(ModelLink { mutant, parent, was, is_own, is_copy: file.is_copy })
        }
      }
    }
  }

  links
}

fn Model.settle(edit self, is_late: Bool) {
  for at in 0..@runs.size {
    var offers = @runs[at].links.filter_map(
      link => some((copy link, copy (try @runs[link.parent].shown.get(link.was))))
    )
    offers.sort_by(((link, given)) => (-given.number, link.is_copy, not link.is_own))
    for (link, given) in offers {
      if @runs[at].marked.has(link.mutant) { continue }
      if offers.any(
        ((rival, offer)) => rival.mutant == link.mutant and offer.number != given.number
      ) {
        @events.add(:parents_disagree)
      }

      @offer(at, link, given, is_late)
    }
  }
}

fn Model.offer(edit self, at: Int, link: ModelLink, given: Given, is_late: Bool) {
  is_cut = @runs[at].is_deleted or @runs[link.parent].is_deleted
  edit run = @runs[at]
  if given.number <= (run.shown.get(link.mutant)?.number else 0) { return }
  if is_cut and not link.is_own {
    @events.add(:stops_at_deleted_run)
  } else if run.landed.has(given.number) {
    is_new = is_late and given.number == @verdicts
    @events.add(if is_new { :two_want_a_late_verdict } else { :two_want_a_verdict })
    is_on_sent = run.links.any(
      rival => not rival.is_copy and run.shown.get(rival.mutant)?.number == given.number
    )
    if link.is_copy and link.is_own and is_on_sent {
      run.has_outranked_copy = true
      @events.add(if is_new { :copy_loses_late } else { :copy_loses })
    }
  } else {
    run.show(link.mutant, given)
    if not link.is_own and is_late { @events.add(:crosses_late) }
    if not link.is_own and link.is_copy and run.own is not none {
      @events.add(:copy_takes_from_other)
    }

    if link.was != link.mutant and is_late {
      @events.add(if run.is_deleted { :follows_deleted_move } else { :follows_move_late })
    }
  }
}

fn ModelRun.show(edit self, mutant: ModelMutant, given: Given) {
  @shown[mutant] = given
  @landed.add(given.number)
}

// The second team does all that the first does, but sends every file of each run.
data Desks { partial: Desk, whole: Desk }

fn random_files(edit rng: Rng, is_partial: Bool) -> List<ModelFile> {
  var files = List<ModelFile>()
  for path in paths[..3] {
    if rng.below(if is_partial { 2 } else { 12 }) == 0 { continue }
    (mutants, text) = random_file(edit rng, path)
    files.push(ModelFile { mutants, text, is_copy: false })
  }

  files
}

// The parents' files stay, move or are copied, now and then onto each other. Most have the same
// text, so that their twins let a verdict go far.
fn Model.moved_files(self, edit rng: Rng, parents: [Int]) -> List<ModelFile> {
  known = if @style == :stale_copies {
    parents.last_items(1).flat_map(at => @runs[at].files.filter(file => not file.is_copy))
  } else {
    parents.flat_map(at => copy @runs[at].files)
  }

  var had = known.map(file => copy file.text.path)
  if had.is_empty() { had.push(paths[0]) }

  var old_paths = Map<upload.FilePath, upload.OldPath?>()
  for path in Set.of(had) {
    choice = rng.below(8)
    if choice < 5 { old_paths[path] = none }
    if 4 <= choice < 7 { old_paths[paths[rng.below(paths.size)]] = some(path) }
  }

  var files = List<ModelFile>()
  for path in old_paths.keys().sorted() {
    var text_rng = random.new(if rng.below(8) > 0 { 0 } else { u64(rng.below(1_000)) })
    (mutants, text) = random_file(edit text_rng, path)
    files.push(ModelFile {
      mutants,
      text: upload.File { ..text, old_path: old_paths[path] },
      is_copy: false,
    })
  }

  files
}

fn Model.upload_at_random(edit self, edit rng: Rng, desks: Desks) {
  (branch, source) = (branches[rng.below(branches.size)], branches[rng.below(branches.size)])
  from: Branch? = if source != branch and rng.below(4) > 0 { source } else { none }
  own = @latest(branch)
  other = if from is some(name) {
    @latest(name)
  } else if own is none {
    @latest("main")
  } else {
    none
  }

  is_partial = rng.below(2) == 0
  var files = if @style != :no_moves {
    @moved_files(edit rng, [own, other].filter_map(parent => parent))
  } else {
    random_files(edit rng, is_partial)
  }

  if is_partial and (own else other) is some(base) {
    left_out = @runs[base].files.filter(old_file => {
      files.all(
        file => file.text.path != old_file.text.path and file.text.old_path != old_file.text.path
      )
    })

    for file in left_out {
      files.push(ModelFile {
        ..file,
        text: upload.File { ..file.text, old_path: none },
        is_copy: true,
      })
    }

    files.sort_by(file => copy file.text.path)
  }

  var sent = files.filter(file => not file.is_copy).map(file => copy file.text)
  rng.shuffle(edit sent)
  expect desks.partial.upload_to(branch, sent, from, is_partial) == @runs.size + 1
  _ = desks.whole.upload_to(branch, files.map(file => copy file.text), from)

  var run = ModelRun { branch, own, other, files }
  if own is some(parent) { run.links.append(@match_in(parent, copy run, is_own: true)) }
  if other is some(parent) { run.links.append(@match_in(parent, copy run, is_own: false)) }
  @runs.push(run)
  @settle(is_late: false)
}

fn Model.mark_at_random(edit self, edit rng: Rng, desks: Desks, at: Int) {
  for place, stored in desks.partial.mutants(at + 1) {
    // With fewer verdicts in its way, a late one can get round a move to a merge.
    if rng.below(if @style == :moves { 10 } else { 4 }) > 0 { continue }
    verdict = Verdict.all[rng.below(Verdict.all.size)]
    @verdicts += 1
    (note, mutant) = ("{@runs[at].branch} {@verdicts}", copy @runs[at].mutants()[place])
    for desk in [desks.partial, desks.whole] {
      expect desk.mark(desk.owner, stored, verdict, note).status() == 200
    }

    @runs[at].marked.add(mutant)
    @runs[at].show(mutant, Given { number: @verdicts, verdict, note })
    @settle(is_late: true)
  }
}

// Returns the numbers of the verdicts that a reviewer can see in any run.
fn Model.visible(self) -> Set<Int> {
  kept = @runs.filter(run => not run.is_deleted)
  Set.of(kept.flat_map(run => run.shown.values().map(given => given.number)))
}

// Undoing an upload never takes a verdict from the team, unless it's forced.
fn Model.delete(edit self, desks: Desks, at: Int) {
  (before, is_latest) = (@visible(), @latest(@runs[at].branch) == at)
  @runs[at].is_deleted = true
  lost = before.difference(@visible()).size

  (desk, path) = (desks.partial, "{desks.partial.path}/runs/{at + 1}")
  var reply = desk.owner.delete(path)
  if is_latest and lost > 0 {
    @events.add(:deletion_is_refused)
    expect reply.status() == 409 and reply.text_at("error").contains(" {lost} ")
    @check(desks, at)
    reply = desk.owner.delete("{path}?force=true")
  }

  expect reply.status() == 204
  expect desk.owner.delete("{desks.whole.path}/runs/{at + 1}?force=true").status() == 204
}

// Returns the runs that one took from, directly or through others, and itself.
fn Model.ancestors(self, at: Int) -> List<Int> {
  var ancestors = Set.of([at])
  for earlier, run in reverse @runs[..at + 1] {
    if ancestors.has(earlier) {
      ancestors.extend([run.own, run.other].filter_map(parent => parent))
    }
  }

  ancestors.keys()
}

fn Model.check(self, desks: Desks, at: Int) {
  (run, stored) = (@runs[at], desks.partial.mutants(at + 1))
  expect stored.map(mutant => (mutant.verdict, copy mutant.note)) == run.mutants().map(mutant => {
    given = run.shown.get(mutant) else return (Verdict.untriaged, "")
    (given.verdict, copy given.note)
  })

  expect stored.map(mutant => mutant.is_copy)
    == run.files.flat_map(file => List.filled(file.mutants.size, file.is_copy))

  ancestors = @ancestors(at)
  sources = Set.of(ancestors.map(earlier => copy @runs[earlier].branch))
  expect stored.all(mutant => mutant.note == "" or sources.has(mutant.note.cut(' ').0))

  // This is rule 11's exception.
  may_differ = ancestors.any(earlier => @runs[earlier].has_outranked_copy)
  expect stored.map(mutant => comparable(mutant, may_differ))
    == desks.whole.mutants(at + 1).map(mutant => comparable(mutant, may_differ))
}

fn comparable(mutant: Mutant, drops_verdict: Bool) -> Mutant {
  plain = Mutant { ..mutant, is_copy: false, marked_at: none }
  if drops_verdict {
    Mutant { ..plain, verdict: :untriaged, note: "", reviewer: none }
  } else {
    plain
  }
}

test "after any history, verdicts are the model's, and partial runs are as if they were whole" {
  set_time_limit(300s)
  var rng = random.new(each(0..4))
  style = each(Style.all)
  has_moves = style != :no_moves
  with_server(() => {
    partial = new_desk()
    second_team = partial.owner.post("/teams", `{"name":"Whole"}`).text_at("id")
    desks = Desks { whole: Desk { ..partial, path: "/teams/{second_team}" }, partial }

    var model = Model { style }, kept = List<Int>()
    for step in 0..200 {
      // With moves, it begins with twelve uploads and three deletions, for verdicts to get past.
      choice = if has_moves and 12 <= step < 15 {
        2
      } else if kept.is_empty() or (has_moves and step < 12) {
        0
      } else {
        rng.below(6)
      }

      if choice < 2 {
        kept.push(model.runs.size)
        model.upload_at_random(edit rng, desks)
      } else if choice == 2 {
        model.delete(desks, kept.remove(rng.below(kept.size)))
      } else {
        among = if has_moves { 1 + rng.below(kept.size) } else { kept.size }
        at = kept[rng.below(among)]
        model.mark_at_random(edit rng, desks, at)
      }

      // A history with moves is longer, so it's read less often.
      if has_moves and step % 5 != 4 { continue }
      for at in kept { model.check(desks, at) }
      if step >= 49 and model.missing_events().is_empty() { break }
    }

    expect model.missing_events() == []
    expect test_db.rows("select id from mark except select mark_id from mutant").is_empty()
  })
}
