// What a new run's mutants inherit from its parents.
import ./matching { Sought }
import ./precedence { Precedence, is_as_good }
import ./trail { MutantKey, Trail }

// A run's trails, by their identities. If there's no such run, it has none.
pub data Parent { run_id: Int? = none, trails: Map<Text, Trail> = Map() }

// One is on the new run's own branch, and the other is on the branch that it takes from.
pub data Parents { own: Parent, other: Parent }

// Returns a trail for each of the mutants of the new run `run_id`. The first `sent_count` of them
// were sent, and the rest are copies.
pub fn forward(parents: Parents, mutants: [Sought], sent_count: Size, run_id: Int) -> List<Trail> {
  claim are_inherited(result, parents, mutants, sent_count, run_id)

  // **No mutant gets a verdict that neither parent had on its identity, or on its old one.**
  claim every at, mutant in mutants {
    result[at].mark_id is none
      or parents.own.had(result[at].mark_id, mutant)
      or parents.other.had(result[at].mark_id, mutant)
  }

  // **A verdict lands on at most one mutant,** whatever the parents had.
  claim keeps_marks_apart(result.map(trail => trail.mark_id))

  own = matching.find(parents.own.trails.keys(), mutants)
  other = matching.find(parents.other.trails.keys(), mutants)
  is_copy = List.filled_by(mutants.size, at => at >= sent_count)
  marks = choose_marks(parents.own.marks_of(own), parents.other.marks_of(other), is_copy)
  List.filled_by(mutants.size, at => {
    identity = mutants[at].identity
    var trail = Trail { first_run_id: run_id, mark_id: marks[at] }
    if own[at] is some(was) {
      start = parents.own.trails[was].start(was)
      trail.first_run_id = start.run_id
      if start.identity != identity { trail.first_identity = start.identity }
    }

    if other[at] is some(was) {
      trail.from_run_id = parents.other.run_id
      if was != identity { trail.from_identity = was }
    }

    trail
  })
}

fn Parent.marks_of(self, matches: [Text?]) -> List<Int?> {
  matches.map(identity => @trails[try identity].mark_id)
}

data Offer { mark_id: Int, is_own: Bool, to: Size }

// Takes the verdict that each mutant is offered by each parent. If a file has moved on just one of
// the branches, they can offer the same verdict to two mutants.
fn choose_marks(own: [Int?], other: [Int?], is_copy: [Bool]) -> List<Int?> {
  require own.size == other.size == is_copy.size
  claim are_best_offers(result, own, other, is_copy)
  claim keeps_marks_apart(result)

  offers = latest_first(own, other, is_copy)
  var marks: List<Int?> = List.filled(own.size, none), taken = Set<Int>()
  for at, offer in offers {
    invariant every id: Int { taken.has(id) == marks.has(id) }
    invariant every to, mark in marks {
      mark is none or any done in 0..at { offers[done].to == to and offers[done].mark_id == mark }
    }

    invariant every done in 0..at { is_settled(offers[done], marks, own, is_copy) }

    if marks[offer.to] is none and taken.add(offer.mark_id) { marks[offer.to] = offer.mark_id }
  }

  marks
}

// A team's verdicts take turns, so their marks' ids are in the order that they were given.
fn latest_first(own: [Int?], other: [Int?], is_copy: [Bool]) -> List<Offer> {
  require own.size == other.size == is_copy.size
  claim every offer in result {
    offer.to < own.size
      and offer.mark_id == if offer.is_own { own[offer.to] } else { other[offer.to] }
  }

  claim every to in 0..own.size {
    (own[to] is none or result.any(offer => offer.to == to and offer.is_own))
      and (other[to] is none or result.any(offer => offer.to == to and not offer.is_own))
  }

  claim every later in 0..result.size {
    every earlier in 0..later {
      result[earlier].mark_id > result[later].mark_id
        or (result[earlier].mark_id == result[later].mark_id
          and is_as_good(
            is_copy[result[earlier].to],
            result[earlier].is_own,
            is_copy[result[later].to],
            result[later].is_own,
          ))
    }
  }

  var offers = List<Offer>()
  for to in 0..own.size {
    if own[to] is some(mark_id) { offers.push(Offer { mark_id, is_own: true, to }) }
    if other[to] is some(mark_id) { offers.push(Offer { mark_id, is_own: false, to }) }
  }

  offers.sorted_by(offer => {
    (
      -offer.mark_id,
      Precedence { is_copy: is_copy[offer.to], is_from_other_branch: not offer.is_own },
    )
  })
}

// Its mutant has that verdict or a later one, or else a mutant with as good an offer has it.
spec fn is_settled(offer: Offer, marks: [Int?], own: [Int?], is_copy: [Bool]) -> Bool {
  0 <= offer.to < marks.size
    and marks.size == own.size == is_copy.size
    and (is_as_late(marks[offer.to], offer.mark_id) or any rival in 0..marks.size {
      marks[rival] == offer.mark_id
        and is_as_good(is_copy[rival], own[rival] == offer.mark_id, is_copy[offer.to], offer.is_own)
    })
}

// ## What the claims say
// **A mutant's verdict is chosen from its matches', and with no match it starts untriaged.** Its
// trail only goes on from its own branch.
pub spec fn are_inherited(
  trails: [Trail],
  parents: Parents,
  mutants: [Sought],
  sent_count: Int,
  run_id: Int,
) -> Bool {
  own = range_list(0, mutants.size).map(at => parents.own.match_of(mutants, at))
  other = range_list(0, mutants.size).map(at => parents.other.match_of(mutants, at))
  are_best_offers(
    trails.map(trail => trail.mark_id),
    parents.own.marks_on(own),
    parents.other.marks_on(other),
    range_list(0, mutants.size).map(at => at >= sent_count),
  )
    and every at, trail in trails {
      is_linked(trail, mutants[at].identity, own[at], other[at], parents, run_id)
    }
}

spec fn is_linked(
  trail: Trail,
  identity: Text,
  own: Text?,
  other: Text?,
  parents: Parents,
  run_id: Int,
) -> Bool {
  start = if own is some(was) and parents.own.trails.get(was) is some(earlier) {
    earlier.start(was)
  } else {
    MutantKey { run_id, identity }
  }

  trail.start(identity) == start
    and trail.from_run_id == (if other is none { none } else { parents.other.run_id })
    and (trail.from_identity else identity) == (other else identity)
}

// **Each mutant has the later of the verdicts that it's offered, unless another has that one.** One
// that was sent never loses a verdict to a copy. Between two of a kind, neither loses what its own
// branch offers to one that only the other branch offers it to.
spec fn are_best_offers(marks: [Int?], own: [Int?], other: [Int?], is_copy: [Bool]) -> Bool {
  marks.size == own.size == other.size == is_copy.size and every at, mark in marks {
    (mark is none or mark == own[at] or mark == other[at])
      and (is_as_late(mark, other[at]) or any rival in 0..marks.size {
        marks[rival] == other[at] and (is_copy[at] or not is_copy[rival])
      })
      and (is_as_late(mark, own[at]) or any rival in 0..marks.size {
        marks[rival] == own[at]
          and if is_copy[at] == is_copy[rival] { own[rival] == own[at] } else { is_copy[at] }
      })
  }
}

spec fn is_as_late(mark_id: Int?, rival_id: Int?) -> Bool {
  rival = rival_id else return true
  mark_id is some(id) and id >= rival
}

spec fn Parent.match_of(self, mutants: [Sought], at: Int) -> Text? {
  require 0 <= at < mutants.size

  matching.match_of(@trails.keys(), mutants, at)
}

spec fn Parent.marks_on(self, matches: [Text?]) -> [Int?] {
  matches.map(identity => @trails.get(try identity)?.mark_id)
}

spec fn Parent.had(self, mark_id: Int?, mutant: Sought) -> Bool {
  @trails.get(mutant.identity)?.mark_id == mark_id
    or (mutant.old_identity is some(identity) and @trails.get(identity)?.mark_id == mark_id)
}

pub spec fn keeps_marks_apart(marks: [Int?]) -> Bool {
  every later in 0..marks.size {
    every earlier in 0..later { marks[later] is none or marks[later] != marks[earlier] }
  }
}
