// An upload on its way into the database, and the rows that it becomes.
import sql { Row }
import ./carry { Trail }
import ./identity
import ./upload { Identified, Outcome, Upload }

pub type NewRun {
  pub readonly commit: Text,
  pub readonly branch: Text,
  pub readonly mutants: List<Identified>,
}
  claim upload.has_no_repeated_identity(@mutants)

pub fn NewRun.new(sent: Upload) -> NewRun {
  claim succeeds == upload.is_acceptable(sent.files)
  claim if succeeds {
    result.is_labeled_as(sent) and result.mutants == sent.identify()
  }

  NewRun { commit: sent.commit, branch: sent.branch, mutants: sent.identify() }
}

pub spec fn NewRun.is_labeled_as(self, sent: Upload) -> Bool {
  @commit == sent.commit and @branch == sent.branch
}

// The ids that an upload has been given. Its other mutants' follow the first.
pub data Ids is Row { run: Int, first_mutant: Int }

pub data NewMutant is Row {
  id: Int,
  run_id: Int,
  identity: Text,
  file: Text,
  line: Int,
  operator: Text,
  original: Text,
  replacement: Text,
  outcome: Outcome,
  trail: Trail,
}

// `earlier` has the trails of the run before, by their identities.
pub fn NewRun.rows(self, ids: Ids, earlier: Map<Text, Trail>) -> List<NewMutant> {
  claim result.size == @mutants.size
  claim every at, row in result {
    row.id == ids.first_mutant + at and row.run_id == ids.run and describes(row, @mutants[at])
  }

  // **No two of a run's rows share an identity.**
  claim every later in 0..result.size {
    every first in 0..later { result[first].identity != result[later].identity }
  }

  // **A verdict follows its mutant,** whatever its outcome, if that has as many twins as it had.
  // **Any other starts afresh.**
  claim every row in result {
    if earlier.has(row.identity)
        and not carry.has_resized_group(
          row.identity,
          earlier.keys(),
          result.map(each => each.identity),
        ) {
      row.trail == earlier[row.identity]
    } else {
      row.trail.mark_id is none and row.trail.first_run_id == ids.run
    }
  }

  // **A verdict lands on at most one row.** The index mark_once_in_a_run meets the condition.
  claim if carry.is_each_mark_used_once(earlier) {
    every later in 0..result.size {
      every first in 0..later {
        not carry.share_a_mark(result[first].trail, result[later].trail)
      }
    }
  }

  identities = @mutants.map(mutant => mutant.identity.text())

  // `forward` requires this, and it follows from the type's claim.
  prove every later in 0..identities.size {
    every first in 0..later { identities[first] != identities[later] }
  } by {
    // That claim is about identities, and this takes it to their texts.
    identity.texts_differ(@mutants[first].identity, @mutants[later].identity)
  }

  trails = carry.forward(earlier, identities, ids.run)
  var rows = List<NewMutant>()
  for at, mutant in @mutants {
    rows.push(NewMutant {
      id: ids.first_mutant + at,
      run_id: ids.run,
      identity: identities[at],
      file: mutant.file,
      line: mutant.reported.line,
      operator: mutant.reported.operator,
      original: mutant.reported.original,
      replacement: mutant.reported.replacement,
      outcome: mutant.reported.outcome,
      trail: trails[at],
    })
  }

  prove rows.map(each => each.identity) == identities
  rows
}

spec fn describes(row: NewMutant, mutant: Identified) -> Bool {
  row.identity == mutant.identity.text()
    and row.file == mutant.file
    and row.line == mutant.reported.line
    and row.operator == mutant.reported.operator
    and row.original == mutant.reported.original
    and row.replacement == mutant.reported.replacement
    and row.outcome == mutant.reported.outcome
}
