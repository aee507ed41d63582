// What a new run's mutants inherit from the run before.
import sql { Row }

// A mutant's history. Mutants with one identity and one `first_run_id` are the same mutant, in an
// unbroken series of runs. `mark_id` is the verdict that it has, if anyone has given it one.
pub data Trail is Row { first_run_id: Int, mark_id: Int? }

// Returns a trail for each of the identities in the new run `run_id`.
pub fn forward(earlier: Map<Text, Trail>, identities: [Text], run_id: Int) -> List<Trail> {
  proved require is_each_different(identities)
  claim result.size == identities.size

  // **A verdict follows its mutant.**
  claim every at, identity in identities {
    if earlier.has(identity) { result[at] == earlier[identity] }
  }

  // **A mutant that matches nothing starts untriaged.**
  claim every at, identity in identities {
    if not earlier.has(identity) {
      result[at].mark_id is none and result[at].first_run_id == run_id
    }
  }

  // **A verdict lands on at most one mutant,** if it was on at most one in the earlier run.
  claim if is_each_mark_used_once(earlier) {
    every later in 0..result.size {
      every first in 0..later { not share_a_mark(result[first], result[later]) }
    }
  }

  identities.map(identity => earlier.get(identity)
    else Trail { first_run_id: run_id, mark_id: none })
}

pub spec fn share_a_mark(a: Trail, b: Trail) -> Bool {
  a.mark_id is not none and a.mark_id == b.mark_id
}

pub spec fn is_each_different(identities: [Text]) -> Bool {
  every later in 0..identities.size {
    every first in 0..later { identities[first] != identities[later] }
  }
}

pub spec fn is_each_mark_used_once(trails: Map<Text, Trail>) -> Bool {
  every one, its_trail in trails {
    every other, other_trail in trails { one == other or not share_a_mark(its_trail, other_trail) }
  }
}
