// What a new run's mutants inherit from its parents, and how far a late verdict goes.
import sql { Row }
import ./matching { Sought }

// A mutant's history. Mutants with one identity and one `first_run_id` are the same mutant, in an
// unbroken series of one branch's runs with the same number of its twins, and only the first of
// them can have been given a verdict of its own. `mark_id` is the verdict that it has, if any.
// `from_run_id` is its run's parent on another branch, if it has a match there and hasn't been
// given a verdict of its own.
pub data Trail is Row { first_run_id: Int, mark_id: Int?, from_run_id: Int? = none }

// A run's trails, by their identities. If there's no such run, it has none.
pub data Parent { run_id: Int? = none, trails: Map<Text, Trail> = Map() }

// One is on the new run's own branch, and the other is on the branch that it takes from.
pub data Parents { own: Parent, other: Parent }

// Returns a trail for each of the mutants of the new run `run_id`.
pub fn forward(parents: Parents, mutants: [Sought], run_id: Int) -> List<Trail> {
  claim are_inherited(result, parents, mutants, run_id)

  // **No mutant gets a verdict that neither parent had on its identity, or on its old one.**
  claim every at, mutant in mutants {
    result[at].mark_id is none
      or parents.own.had(result[at].mark_id, mutant)
      or parents.other.had(result[at].mark_id, mutant)
  }

  // **A verdict lands on at most one mutant,** whatever the parents had.
  claim keeps_marks_apart(result.map(trail => trail.mark_id))

  (own, other) = (parents.own.matches(mutants), parents.other.matches(mutants))
  marks = choose_marks(own.map(trail => trail?.mark_id), other.map(trail => trail?.mark_id))
  List.filled_by(mutants.size, at => Trail {
    first_run_id: own[at]?.first_run_id else run_id,
    mark_id: marks[at],
    from_run_id: if other[at] is none { none } else { parents.other.run_id },
  })
}

fn Parent.matches(self, mutants: [Sought]) -> List<Trail?> {
  claim result.size == mutants.size
  claim every at in 0..mutants.size { result[at] == @match_of(mutants, at) }

  matching.find(@trails.keys(), mutants).map(identity => some(@trails[try identity]))
}

data Offer { mark_id: Int, is_own: Bool, to: Size }

// Takes the verdict that each mutant is offered by each parent. If a file has moved on just one of
// the branches, they can offer the same verdict to two mutants.
fn choose_marks(own: [Int?], other: [Int?]) -> List<Int?> {
  require own.size == other.size
  claim are_chosen(result, own, other)
  claim keeps_marks_apart(result)

  var offers = List<Offer>()
  for to in 0..own.size {
    if own[to] is some(mark_id) { offers.push(Offer { mark_id, is_own: true, to }) }
    if other[to] is some(mark_id) { offers.push(Offer { mark_id, is_own: false, to }) }
  }

  // A team's verdicts take turns, so their marks' ids are in the order that they were given.
  offers.sort_by(offer => (offer.mark_id, offer.is_own))
  var marks: List<Int?> = List.filled(own.size, none), taken = Set<Int>()
  for offer in reverse offers {
    if marks[offer.to] is none and taken.add(offer.mark_id) { marks[offer.to] = offer.mark_id }
  }

  marks
}

// One run's mutant, among those that have the same identity.
pub data Place is Row { run_id: Int, trail: Trail }

// Takes a mutant, and then those with its identity in all later runs, in order. Says which of them
// get a verdict that's given to the first.
pub fn reach(places: [Place]) -> List<Bool> {
  claim result.size == places.size

  // **A late verdict goes wherever a mutant that has it leads,** and nowhere else.
  claim every at, is_reached in result {
    is_reached
      == (at == 0
        or any earlier in 0..at { result[earlier] and leads_to(places[earlier], places[at]) })
  }

  // **It never replaces a later mutant's own verdict,** which begins a trail that nothing leads to.
  claim every at, place in places {
    if at > 0
        and place.trail.from_run_id is none
        and places[..at].all(earlier => earlier.trail.first_run_id < place.trail.first_run_id) {
      not result[at]
    }
  }

  var reached = List<Bool>(), trails = Set<Int>(), runs = Set<Int>()
  for at, place in places {
    invariant reached.size == at
    invariant every id: Int {
      trails.has(id)
        == any done in 0..at { reached[done] and places[done].trail.first_run_id == id }
    }

    invariant every id: Int {
      runs.has(id) == any done in 0..at { reached[done] and places[done].run_id == id }
    }

    is_reached = at == 0
      or trails.has(place.trail.first_run_id)
      or (place.trail.from_run_id is some(parent) and runs.has(parent))
    if is_reached {
      trails.add(place.trail.first_run_id)
      runs.add(place.run_id)
    }

    reached.push(is_reached)
  }

  reached
}

// ## What the claims say
// **A mutant's verdict is chosen from its matches', and with no match it starts untriaged.** Its
// trail only goes on from its own branch.
pub spec fn are_inherited(
  trails: [Trail],
  parents: Parents,
  mutants: [Sought],
  run_id: Int,
) -> Bool {
  own = range_list(0, mutants.size).map(at => parents.own.match_of(mutants, at))
  other = range_list(0, mutants.size).map(at => parents.other.match_of(mutants, at))
  are_chosen(
    trails.map(trail => trail.mark_id),
    own.map(trail => trail?.mark_id),
    other.map(trail => trail?.mark_id),
  )
    and every at, trail in trails {
      trail.first_run_id == (own[at]?.first_run_id else run_id)
        and trail.from_run_id == if other[at] is none { none } else { parents.other.run_id }
    }
}

// **Each mutant has the later of the verdicts that it's offered, unless another has that one.** It
// never loses what its own branch offers to a mutant that only the other branch offers it to.
spec fn are_chosen(marks: [Int?], own: [Int?], other: [Int?]) -> Bool {
  marks.size == own.size == other.size and every at, mark in marks {
    (mark is none or mark == own[at] or mark == other[at])
      and (is_as_late(mark, other[at]) or marks.has(other[at]))
      and (is_as_late(mark, own[at])
        or any rival in 0..marks.size { marks[rival] == own[at] and own[rival] == own[at] })
  }
}

// A trail goes on through a deleted run. A step to another branch needs both of its runs.
spec fn leads_to(earlier: Place, later: Place) -> Bool {
  later.trail.first_run_id == earlier.trail.first_run_id
    or later.trail.from_run_id == earlier.run_id
}

spec fn is_as_late(mark_id: Int?, rival_id: Int?) -> Bool {
  rival = rival_id else return true
  mark_id is some(id) and id >= rival
}

spec fn Parent.match_of(self, mutants: [Sought], at: Int) -> Trail? {
  require 0 <= at < mutants.size

  @trails.get(try matching.match_of(@trails.keys(), mutants, at))
}

spec fn Parent.had(self, mark_id: Int?, mutant: Sought) -> Bool {
  @trails.get(mutant.identity)?.mark_id == mark_id
    or (mutant.old_identity is some(identity) and @trails.get(identity)?.mark_id == mark_id)
}

pub spec fn keeps_marks_apart(marks: [Int?]) -> Bool {
  every later in 0..marks.size {
    every earlier in 0..later { marks[later] is none or marks[later] != marks[earlier] }
  }
}
