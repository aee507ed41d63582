// What a new run's mutants inherit from the run before.
import sql { Row }
import ./identity { group_of }

// A mutant's history. Mutants with one identity and one `first_run_id` are the same mutant, in an
// unbroken series of runs with the same number of its twins, and only the first of them can have
// been given a verdict of its own. `mark_id` is the verdict that it has, if any.
pub data Trail is Row { first_run_id: Int, mark_id: Int? }

// Returns a trail for each of the identities in the new run `run_id`.
pub fn forward(earlier: Map<Text, Trail>, identities: [Text], run_id: Int) -> List<Trail> {
  proved require is_each_different(identities)
  claim result.size == identities.size

  // **A verdict follows its mutant,** if that has as many twins as it had.
  claim every at, identity in identities {
    if earlier.has(identity) and not has_resized_group(identity, earlier.keys(), identities) {
      result[at] == earlier[identity]
    }
  }

  // **A mutant that matches nothing starts afresh, and so do twins whose number has changed.**
  claim every at, identity in identities {
    if not earlier.has(identity) or has_resized_group(identity, earlier.keys(), identities) {
      result[at].mark_id is none and result[at].first_run_id == run_id
    }
  }

  // **A verdict lands on at most one mutant,** if it was on at most one in the earlier run.
  claim if is_each_mark_used_once(earlier) {
    every later in 0..result.size {
      every first in 0..later { not share_a_mark(result[first], result[later]) }
    }
  }

  // Twins are only told apart by their order, which means nothing once one has come or gone.
  (sizes_before, sizes_now) = (group_sizes(earlier.keys()), group_sizes(identities))
  identities.map(identity => {
    group = group_of(identity)
    if earlier.get(identity) is some(trail) and sizes_before.get(group) == sizes_now.get(group) {
      trail
    } else {
      Trail { first_run_id: run_id, mark_id: none }
    }
  })
}

fn group_sizes(identities: [Text]) -> Map<Text, Int> {
  claim every group: Text {
    (result.get(group) else 0) == identities.count(identity => group_of(identity) == group)
  }

  var sizes = Map<Text, Int>()
  for identity in identities { sizes.increment(group_of(identity)) }

  sizes
}

// Says whether two runs have different numbers of this mutant and its twins.
pub spec fn has_resized_group(identity: Str, was: [Text], now: [Text]) -> Bool {
  was.count(other => group_of(other) == group_of(identity))
    != now.count(other => group_of(other) == group_of(identity))
}

pub spec fn share_a_mark(a: Trail, b: Trail) -> Bool {
  a.mark_id is not none and a.mark_id == b.mark_id
}

pub spec fn is_each_different(identities: [Text]) -> Bool {
  every later in 0..identities.size {
    every first in 0..later { identities[first] != identities[later] }
  }
}

pub spec fn is_each_mark_used_once(trails: Map<Text, Trail>) -> Bool {
  every one, its_trail in trails {
    every other, other_trail in trails { one == other or not share_a_mark(its_trail, other_trail) }
  }
}
