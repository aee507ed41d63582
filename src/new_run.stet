// An upload on its way into the database, and the rows that it becomes.
import sql { Row }
import ./carry { Parents }
import ./identity
import ./matching { Sought }
import ./trail { Trail }
import ./upload { Identified, Outcome, Upload }

pub type NewRun {
  pub readonly commit: Text,
  pub readonly branch: Text,
  pub readonly from_branch: Text?,
  pub readonly is_partial: Bool,
  // These are the files that it lists, and those that they were moved from.
  pub readonly paths: Set<Text>,
  pub readonly mutants: List<Identified>,
}
  claim upload.has_no_repeated_identity(@mutants)

pub fn NewRun.new(sent: Upload) -> NewRun {
  claim succeeds == upload.is_acceptable(sent.files)
  claim if succeeds {
    result.is_labeled_as(sent) and result.mutants == sent.identify()
  }

  var paths: Set<Text> = Set.of(sent.files.map(file => copy file.path))
  for file in sent.files {
    if file.old_path is some(old_path) { paths.add(old_path) }
  }

  NewRun {
    commit: sent.commit,
    branch: sent.branch,
    from_branch: sent.from_branch,
    is_partial: sent.is_partial,
    paths,
    mutants: sent.identify(),
  }
}

pub spec fn NewRun.is_labeled_as(self, sent: Upload) -> Bool {
  @commit == sent.commit
    and @branch == sent.branch
    and @from_branch == sent.from_branch
    and @is_partial == sent.is_partial
    and every path: Text {
      @paths.has(path) == sent.files.any(file => file.path == path or file.old_path == path)
    }
}

// A partial run copies from the parent on its own branch, or else from its only parent.
pub fn NewRun.run_to_copy_from(self, parents: Parents) -> Int? {
  if @is_partial { parents.own.run_id else parents.other.run_id } else { none }
}

// A parent's mutant, which a partial run may copy.
pub data Original is Row { id: Int, identity: Text, file: Text, outcome: Outcome }

// Returns the mutants that a partial run has to copy, or fails if they'd make it too large.
pub fn NewRun.left_out(self, take in_parent: List<Original>) -> List<Original> {
  // **They're those of each file that it doesn't list,** even with no mutants or as an old path.
  claim if succeeds {
    result == (old in_parent).filter(mutant => not @paths.has(mutant.file))
  }

  claim succeeds
    == (@mutants.size + (old in_parent).count(mutant => not @paths.has(mutant.file)) <= 100_000)

  in_parent.retain(mutant => not @paths.has(mutant.file))
  upload.check_run_size(@mutants.size + in_parent.size)
  in_parent
}

pub data Counts { mutants: Size, survivors: Size }

// Copies count as if they had been sent.
pub fn NewRun.counts(self, originals: [Original]) -> Counts {
  Counts {
    mutants: @mutants.size + originals.size,
    survivors: @mutants.count(mutant => upload.surviving.has(mutant.reported.outcome))
      + originals.count(mutant => upload.surviving.has(mutant.outcome)),
  }
}

// The ids that an upload has been given. Its other mutants' follow the first.
pub data Ids is Row { run: Int, first_mutant: Int }

pub data NewMutant is Row {
  id: Int,
  run_id: Int,
  identity: Text,
  file: Text,
  line: Int,
  operator: Text,
  original: Text,
  replacement: Text,
  outcome: Outcome,
  trail: Trail,
}

// The database copies the rest from the original. Partial uploads add up, so a run's code may be
// more than fits in memory.
pub data NewCopy { id: Int, original_id: Int, trail: Trail }

pub data NewRows { sent: List<NewMutant>, copies: List<NewCopy> }

// The originals are in the order of their paths, as the ids will be.
pub fn NewRun.rows(self, ids: Ids, parents: Parents, originals: [Original]) -> NewRows {
  claim result.sent.size == @mutants.size and result.copies.size == originals.size
  claim every at, row in result.sent {
    0 <= row.id - (ids.first_mutant + at) <= originals.size
      and row.run_id == ids.run
      and describes(row, @mutants[at])
  }

  // **No two of the rows that were sent share an identity.**
  claim every later in 0..result.sent.size {
    every first in 0..later { result.sent[first].identity != result.sent[later].identity }
  }

  claim every at, row in result.copies { row.original_id == originals[at].id }

  // **Each row's verdict is chosen from its matches',** whatever its outcome, or starts afresh. So
  // is each copy's.
  claim carry.are_inherited(result.trails(), parents, @sought(originals), @mutants.size, ids.run)

  // **A verdict lands on at most one mutant.**
  claim carry.keeps_marks_apart(result.trails().map(trail => trail.mark_id))

  identities = @mutants.map(mutant => mutant.identity.text())

  // This follows from the type's claim.
  prove every later in 0..identities.size {
    every first in 0..later { identities[first] != identities[later] }
  } by {
    // That claim is about identities, and this takes it to their texts.
    identity.texts_differ(@mutants[first].identity, @mutants[later].identity)
  }

  trails = carry.forward(parents, @sought(originals), @mutants.size, ids.run)
  var sent = List<NewMutant>()
  for at, mutant in @mutants {
    sent.push(NewMutant {
      id: ids.first_mutant + at + originals.partition_point(other => other.file < mutant.file),
      run_id: ids.run,
      identity: identities[at],
      file: mutant.file,
      line: mutant.reported.line,
      operator: mutant.reported.operator,
      original: mutant.reported.original,
      replacement: mutant.reported.replacement,
      outcome: mutant.reported.outcome,
      trail: trails[at],
    })
  }

  copies = List.filled_by(originals.size, at => NewCopy {
    id: ids.first_mutant + at + @mutants.partition_point(other => other.file < originals[at].file),
    original_id: originals[at].id,
    trail: trails[@mutants.size + at],
  })

  NewRows { sent, copies }
}

// The mutants that were sent come first, and then the copies. A copy stays at its original's path.
fn NewRun.sought(self, originals: [Original]) -> List<Sought> {
  claim result.size == @mutants.size + originals.size
  claim every at, mutant in @mutants {
    result[at].identity == mutant.identity.text()
      and result[at].old_identity == mutant.old_fingerprint.map(fingerprint => {
        identity.Identity { ..mutant.identity, fingerprint }.text()
      })
  }

  claim every at, original in originals {
    result[@mutants.size + at] == Sought { identity: original.identity }
  }

  sent = @mutants.map(mutant => Sought {
    identity: mutant.identity.text(),
    old_identity: mutant.old_identity().map(each => each.text()),
  })

  sent + originals.map(original => Sought { identity: original.identity })
}

spec fn NewRows.trails(self) -> [Trail] {
  @sent.map(row => row.trail) + @copies.map(row => row.trail)
}

spec fn describes(row: NewMutant, mutant: Identified) -> Bool {
  row.identity == mutant.identity.text()
    and row.file == mutant.file
    and row.line == mutant.reported.line
    and row.operator == mutant.reported.operator
    and row.original == mutant.reported.original
    and row.replacement == mutant.reported.replacement
    and row.outcome == mutant.reported.outcome
}
