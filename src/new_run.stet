// An upload on its way into the database, and the rows that it becomes.
import sql { Row }
import ./carry { Parents, Trail }
import ./identity
import ./upload { Identified, Outcome, Upload }

pub type NewRun {
  pub readonly commit: Text,
  pub readonly branch: Text,
  pub readonly from_branch: Text?,
  pub readonly mutants: List<Identified>,
}
  claim upload.has_no_repeated_identity(@mutants)

pub fn NewRun.new(sent: Upload) -> NewRun {
  claim succeeds == upload.is_acceptable(sent.files)
  claim if succeeds {
    result.is_labeled_as(sent) and result.mutants == sent.identify()
  }

  NewRun {
    commit: sent.commit,
    branch: sent.branch,
    from_branch: sent.from_branch,
    mutants: sent.identify(),
  }
}

pub spec fn NewRun.is_labeled_as(self, sent: Upload) -> Bool {
  @commit == sent.commit and @branch == sent.branch and @from_branch == sent.from_branch
}

// The ids that an upload has been given. Its other mutants' follow the first.
pub data Ids is Row { run: Int, first_mutant: Int }

pub data NewMutant is Row {
  id: Int,
  run_id: Int,
  identity: Text,
  file: Text,
  line: Int,
  operator: Text,
  original: Text,
  replacement: Text,
  outcome: Outcome,
  trail: Trail,
}

pub fn NewRun.rows(self, ids: Ids, parents: Parents) -> List<NewMutant> {
  claim result.size == @mutants.size
  claim every at, row in result {
    row.id == ids.first_mutant + at and row.run_id == ids.run and describes(row, @mutants[at])
  }

  // **No two of a run's rows share an identity.**
  claim every later in 0..result.size {
    every first in 0..later { result[first].identity != result[later].identity }
  }

  // **Each row has the later of its matches' verdicts,** whatever its outcome, or starts afresh.
  claim every row in result {
    carry.is_inherited(row.trail, row.identity, parents, result.map(each => each.identity), ids.run)
  }

  // **A verdict lands on at most one row,** unless it was already on two different mutants.
  claim if carry.is_each_mark_on_one_identity(parents) {
    every later in 0..result.size {
      every first in 0..later {
        not carry.share_a_mark(result[first].trail, result[later].trail)
      }
    }
  }

  identities = @mutants.map(mutant => mutant.identity.text())

  // This follows from the type's claim.
  prove every later in 0..identities.size {
    every first in 0..later { identities[first] != identities[later] }
  } by {
    // That claim is about identities, and this takes it to their texts.
    identity.texts_differ(@mutants[first].identity, @mutants[later].identity)
  }

  trails = carry.forward(parents, identities, ids.run)
  var rows = List<NewMutant>()
  for at, mutant in @mutants {
    rows.push(NewMutant {
      id: ids.first_mutant + at,
      run_id: ids.run,
      identity: identities[at],
      file: mutant.file,
      line: mutant.reported.line,
      operator: mutant.reported.operator,
      original: mutant.reported.original,
      replacement: mutant.reported.replacement,
      outcome: mutant.reported.outcome,
      trail: trails[at],
    })
  }

  prove rows.map(each => each.identity) == identities
  rows
}

spec fn describes(row: NewMutant, mutant: Identified) -> Bool {
  row.identity == mutant.identity.text()
    and row.file == mutant.file
    and row.line == mutant.reported.line
    and row.operator == mutant.reported.operator
    and row.original == mutant.reported.original
    and row.replacement == mutant.reported.replacement
    and row.outcome == mutant.reported.outcome
}
