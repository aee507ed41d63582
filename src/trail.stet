// The links from a stored mutant to its earlier selves. An upload writes them (src/carry.stet), and
// a late verdict follows them (src/journey.stet).
import sql { Row }

// A mutant's history. Those with one `first_run_id` and `first_identity` are the same mutant, in an
// unbroken series of one branch's runs with the same number of its twins, and only the first of
// them can have been given a verdict of its own. `mark_id` is the verdict that it has, if any.
// `from_run_id` and `from_identity` are its match in its run's parent on another branch, if it has
// one and hasn't been given a verdict of its own. Each identity is none if it's the mutant's own,
// as it is unless a file has moved.
pub data Trail is Row {
  first_run_id: Int,
  first_identity: Text? = none,
  mark_id: Int?,
  from_run_id: Int? = none,
  from_identity: Text? = none,
}

// This names one of a team's mutants, which may have been deleted.
pub data MutantKey { run_id: Int, identity: Text }

// Takes the identity of the mutant that has this trail, and returns the first mutant on it.
pub fn Trail.start(self, identity: Str) -> MutantKey {
  MutantKey {
    run_id: @first_run_id,
    identity: if @first_identity is some(first) { first } else { identity },
  }
}
