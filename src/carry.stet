// What a new run's mutants inherit from its parents, and how far a late verdict goes.
import sql { Row }
import ./identity { group_of }

// A mutant's history. Mutants with one identity and one `first_run_id` are the same mutant, in an
// unbroken series of one branch's runs with the same number of its twins, and only the first of
// them can have been given a verdict of its own. `mark_id` is the verdict that it has, if any.
// `from_run_id` is its run's parent on another branch, if it has a match there and hasn't been
// given a verdict of its own.
pub data Trail is Row { first_run_id: Int, mark_id: Int?, from_run_id: Int? = none }

// A run's trails, by their identities. If there's no such run, it has none.
pub data Parent { run_id: Int? = none, trails: Map<Text, Trail> = Map() }

// One is on the new run's own branch, and the other is on the branch that it takes from.
pub data Parents { own: Parent, other: Parent }

// Returns a trail for each of the identities in the new run `run_id`.
pub fn forward(parents: Parents, identities: [Text], run_id: Int) -> List<Trail> {
  claim result.size == identities.size
  claim every at, identity in identities {
    is_inherited(result[at], identity, parents, identities, run_id)
  }

  // **No mutant gets a verdict that neither parent had on its identity.**
  claim every at, identity in identities {
    result[at].mark_id is none
      or result[at].mark_id == parents.own.trails.get(identity)?.mark_id
      or result[at].mark_id == parents.other.trails.get(identity)?.mark_id
  }

  // **A verdict lands on at most one identity,** if it was on at most one in the parents.
  claim if is_each_mark_on_one_identity(parents) { keeps_marks_apart(result, identities) }

  sizes = group_sizes(identities)
  own = matches_in(parents.own, identities, sizes)
  other = matches_in(parents.other, identities, sizes)
  List.filled_by(identities.size, at => Trail {
    first_run_id: own[at]?.first_run_id else run_id,
    mark_id: later_mark(own[at]?.mark_id, other[at]?.mark_id),
    from_run_id: if other[at] is none { none } else { parents.other.run_id },
  })
}

// Twins are only told apart by their order, which means nothing once one has come or gone.
fn matches_in(parent: Parent, identities: [Text], sizes: Map<Text, Int>) -> List<Trail?> {
  proved require has_group_sizes(sizes, identities)
  claim result.size == identities.size
  claim every at, identity in identities { result[at] == match_in(parent, identity, identities) }

  sizes_before = group_sizes(parent.trails.keys())
  identities.map(identity => {
    (trail, group) = (try parent.trails.get(identity), group_of(identity))
    if sizes_before.get(group) == sizes.get(group) { some(trail) } else { none }
  })
}

// A team's verdicts take turns, so their marks' ids are in the order that they were given.
fn later_mark(a: Int?, b: Int?) -> Int? { max(a else return b, b else return a) }

fn group_sizes(identities: [Text]) -> Map<Text, Int> {
  claim has_group_sizes(result, identities)

  var sizes = Map<Text, Int>()
  for identity in identities { sizes.increment(group_of(identity)) }

  sizes
}

// One run's mutant, among those that have the same identity.
pub data Place is Row { run_id: Int, trail: Trail }

// Takes a mutant, and then those with its identity in all later runs, in order. Says which of them
// get a verdict that's given to the first.
pub fn reach(places: [Place]) -> List<Bool> {
  claim result.size == places.size

  // **A late verdict goes wherever a mutant that has it leads,** and nowhere else.
  claim every at, is_reached in result {
    is_reached
      == (at == 0
        or any earlier in 0..at { result[earlier] and leads_to(places[earlier], places[at]) })
  }

  // **It never replaces a later mutant's own verdict,** which begins a trail that nothing leads to.
  claim every at, place in places {
    if at > 0
        and place.trail.from_run_id is none
        and places[..at].all(earlier => earlier.trail.first_run_id < place.trail.first_run_id) {
      not result[at]
    }
  }

  var reached = List<Bool>(), trails = Set<Int>(), runs = Set<Int>()
  for at, place in places {
    invariant reached.size == at
    invariant every id: Int {
      trails.has(id)
        == any done in 0..at { reached[done] and places[done].trail.first_run_id == id }
    }

    invariant every id: Int {
      runs.has(id) == any done in 0..at { reached[done] and places[done].run_id == id }
    }

    is_reached = at == 0
      or trails.has(place.trail.first_run_id)
      or (place.trail.from_run_id is some(parent) and runs.has(parent))
    if is_reached {
      trails.add(place.trail.first_run_id)
      runs.add(place.run_id)
    }

    reached.push(is_reached)
  }

  reached
}

// ## What the claims say
// **A mutant has the later of its matches' verdicts, and with no match it starts untriaged.** Its
// trail only goes on from its own branch.
pub spec fn is_inherited(
  trail: Trail,
  identity: Text,
  parents: Parents,
  identities: [Text],
  run_id: Int,
) -> Bool {
  own = match_in(parents.own, identity, identities)
  other = match_in(parents.other, identity, identities)
  (trail.mark_id == own?.mark_id or trail.mark_id == other?.mark_id)
    and is_as_late(trail.mark_id, own?.mark_id)
    and is_as_late(trail.mark_id, other?.mark_id)
    and trail.first_run_id == (own?.first_run_id else run_id)
    and trail.from_run_id == if other is none { none } else { parents.other.run_id }
}

// A trail goes on through a deleted run. A step to another branch needs both of its runs.
spec fn leads_to(earlier: Place, later: Place) -> Bool {
  later.trail.first_run_id == earlier.trail.first_run_id
    or later.trail.from_run_id == earlier.run_id
}

spec fn is_as_late(mark_id: Int?, rival_id: Int?) -> Bool {
  rival = rival_id else return true
  mark_id is some(id) and id >= rival
}

// **A mutant matches one of a parent's that has its identity, and as many twins.**
spec fn match_in(parent: Parent, identity: Text, identities: [Text]) -> Trail? {
  if parent.trails.has(identity)
      and not has_resized_group(identity, parent.trails.keys(), identities) {
    parent.trails[identity]
  } else {
    none
  }
}

spec fn has_group_sizes(sizes: Map<Text, Int>, identities: [Text]) -> Bool {
  every group: Text {
    (sizes.get(group) else 0) == identities.count(identity => group_of(identity) == group)
  }
}

// Says whether two runs have different numbers of this mutant and its twins.
spec fn has_resized_group(identity: Str, was: [Text], now: [Text]) -> Bool {
  was.count(other => group_of(other) == group_of(identity))
    != now.count(other => group_of(other) == group_of(identity))
}

spec fn share_a_mark(a: Trail, b: Trail) -> Bool {
  a.mark_id is not none and a.mark_id == b.mark_id
}

pub spec fn keeps_marks_apart(trails: [Trail], identities: [Text]) -> Bool {
  trails.size == identities.size and every one in 0..trails.size {
    every other in 0..trails.size {
      identities[one] == identities[other] or not share_a_mark(trails[one], trails[other])
    }
  }
}

pub spec fn is_each_mark_on_one_identity(parents: Parents) -> Bool {
  agree_on_marks(parents.own, parents.own)
    and agree_on_marks(parents.own, parents.other)
    and agree_on_marks(parents.other, parents.other)
}

spec fn agree_on_marks(a: Parent, b: Parent) -> Bool {
  every one, its_trail in a.trails {
    every other, other_trail in b.trails {
      one == other or not share_a_mark(its_trail, other_trail)
    }
  }
}
