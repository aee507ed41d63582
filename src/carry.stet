// What a new run's mutants inherit from its parents, and how far a late verdict goes.
import sql { Row }
import ./matching { Sought }

// A mutant's history. Those with one `first_run_id` and `first_identity` are the same mutant, in an
// unbroken series of one branch's runs with the same number of its twins, and only the first of
// them can have been given a verdict of its own. `mark_id` is the verdict that it has, if any.
// `from_run_id` and `from_identity` are its match in its run's parent on another branch, if it has
// one and hasn't been given a verdict of its own. Each identity is none if it's the mutant's own,
// as it is unless a file has moved.
pub data Trail is Row {
  first_run_id: Int,
  first_identity: Text? = none,
  mark_id: Int?,
  from_run_id: Int? = none,
  from_identity: Text? = none,
}

// This names one of a team's mutants, which may have been deleted.
pub data Link { run_id: Int, identity: Text }

fn Trail.start(self, identity: Str) -> Link {
  Link {
    run_id: @first_run_id,
    identity: if @first_identity is some(first) { first } else { identity },
  }
}

// A run's trails, by their identities. If there's no such run, it has none.
pub data Parent { run_id: Int? = none, trails: Map<Text, Trail> = Map() }

// One is on the new run's own branch, and the other is on the branch that it takes from.
pub data Parents { own: Parent, other: Parent }

// Returns a trail for each of the mutants of the new run `run_id`.
pub fn forward(parents: Parents, mutants: [Sought], run_id: Int) -> List<Trail> {
  claim are_inherited(result, parents, mutants, run_id)

  // **No mutant gets a verdict that neither parent had on its identity, or on its old one.**
  claim every at, mutant in mutants {
    result[at].mark_id is none
      or parents.own.had(result[at].mark_id, mutant)
      or parents.other.had(result[at].mark_id, mutant)
  }

  // **A verdict lands on at most one mutant,** whatever the parents had.
  claim keeps_marks_apart(result.map(trail => trail.mark_id))

  own = matching.find(parents.own.trails.keys(), mutants)
  other = matching.find(parents.other.trails.keys(), mutants)
  is_copy = mutants.map(mutant => mutant.is_copy)
  marks = choose_marks(parents.own.marks_of(own), parents.other.marks_of(other), is_copy)
  List.filled_by(mutants.size, at => {
    identity = mutants[at].identity
    var trail = Trail { first_run_id: run_id, mark_id: marks[at] }
    if own[at] is some(was) {
      start = parents.own.trails[was].start(was)
      trail.first_run_id = start.run_id
      if start.identity != identity { trail.first_identity = start.identity }
    }

    if other[at] is some(was) {
      trail.from_run_id = parents.other.run_id
      if was != identity { trail.from_identity = was }
    }

    trail
  })
}

fn Parent.marks_of(self, matches: [Text?]) -> List<Int?> {
  matches.map(identity => @trails[try identity].mark_id)
}

data Offer { mark_id: Int, is_own: Bool, to: Size }

// Takes the verdict that each mutant is offered by each parent. If a file has moved on just one of
// the branches, they can offer the same verdict to two mutants.
fn choose_marks(own: [Int?], other: [Int?], is_copy: [Bool]) -> List<Int?> {
  require own.size == other.size == is_copy.size
  claim are_chosen(result, own, other, is_copy)
  claim keeps_marks_apart(result)

  offers = latest_first(own, other, is_copy)
  var marks: List<Int?> = List.filled(own.size, none), taken = Set<Int>()
  for at, offer in offers {
    invariant every id: Int { taken.has(id) == marks.has(id) }
    invariant every to, mark in marks {
      mark is none or any done in 0..at { offers[done].to == to and offers[done].mark_id == mark }
    }

    invariant every done in 0..at { is_settled(offers[done], marks, own, is_copy) }

    if marks[offer.to] is none and taken.add(offer.mark_id) { marks[offer.to] = offer.mark_id }
  }

  marks
}

// A team's verdicts take turns, so their marks' ids are in the order that they were given. Of two
// offers of one verdict, one to a mutant that was sent is first, or else the one from the run's own
// branch.
fn latest_first(own: [Int?], other: [Int?], is_copy: [Bool]) -> List<Offer> {
  require own.size == other.size == is_copy.size
  claim every offer in result {
    offer.to < own.size
      and offer.mark_id == if offer.is_own { own[offer.to] } else { other[offer.to] }
  }

  claim every to in 0..own.size {
    (own[to] is none or result.any(offer => offer.to == to and offer.is_own))
      and (other[to] is none or result.any(offer => offer.to == to and not offer.is_own))
  }

  claim every later in 0..result.size {
    every earlier in 0..later {
      result[earlier].mark_id > result[later].mark_id
        or (result[earlier].mark_id == result[later].mark_id
          and is_as_good(
            is_copy[result[earlier].to],
            result[earlier].is_own,
            is_copy[result[later].to],
            result[later].is_own,
          ))
    }
  }

  var offers = List<Offer>()
  for to in 0..own.size {
    if own[to] is some(mark_id) { offers.push(Offer { mark_id, is_own: true, to }) }
    if other[to] is some(mark_id) { offers.push(Offer { mark_id, is_own: false, to }) }
  }

  offers.sorted_by(offer => (-offer.mark_id, is_copy[offer.to], not offer.is_own))
}

// Its mutant has that verdict or a later one, or else a mutant with as good an offer has it.
spec fn is_settled(offer: Offer, marks: [Int?], own: [Int?], is_copy: [Bool]) -> Bool {
  0 <= offer.to < marks.size
    and marks.size == own.size == is_copy.size
    and (is_as_late(marks[offer.to], offer.mark_id) or any rival in 0..marks.size {
      marks[rival] == offer.mark_id
        and is_as_good(is_copy[rival], own[rival] == offer.mark_id, is_copy[offer.to], offer.is_own)
    })
}

// A stored mutant, which a late verdict might reach.
pub data Place is Row { id: Int, run_id: Int, identity: Text, is_copy: Bool, trail: Trail }

fn Place.link(self) -> Link { Link { run_id: @run_id, identity: @identity } }
pub fn Place.start(self) -> Link { @trail.start(@identity) }

fn Place.source(self) -> Link? {
  Link { run_id: try @trail.from_run_id, identity: @trail.from_identity else @identity }
}

// A stored run. If it has a parent on another branch, that was the latest on `other_branch`.
pub data Stop is Row { id: Int, branch: Text, other_branch: Text }

// A late verdict on its way through a team's runs, in order. `holders` has the mutant that got it
// in each branch's last run so far, if any did.
pub data Journey { holders: Map<Text, Place> }

// Takes the next run, and some of its mutants. Returns the one that gets the verdict, so **it lands
// on at most one.**
pub fn Journey.enter(edit self, run: Stop, places: [Place]) -> Place? {
  // **A late verdict goes wherever a mutant that has it leads,** and nowhere else. If two in a run
  // are led to, it goes to one that was sent before a copy, or else to the one whose own branch
  // leads there.
  claim is_chosen(
    result,
    places,
    (old @holders).get(run.branch),
    (old @holders).get(run.other_branch),
  )

  // **It only goes on from the mutant that got it.**
  claim every branch: Text {
    @holders.get(branch) == if branch == run.branch { result } else { (old @holders).get(branch) }
  }

  // **It never replaces a later mutant's own verdict,** which begins a trail that nothing leads to.
  claim if result is some(place) and place.trail.from_run_id is none {
    place.trail.first_run_id == (old @holders).get(run.branch)?.trail.first_run_id
  }

  start = @holders.get(run.branch).map(holder => holder.start())
  link = @holders.get(run.other_branch).map(holder => holder.link())
  offered =
    places.filter(place => place.start() == start or (link is not none and place.source() == link))
  chosen = offered.min_by(place => (place.is_copy, place.start() != start))
  if chosen is some(place) {
    @holders[run.branch] = place
  } else {
    _ = @holders.swap_remove(run.branch)
  }

  chosen
}

// ## What the claims say
// **A mutant's verdict is chosen from its matches', and with no match it starts untriaged.** Its
// trail only goes on from its own branch.
pub spec fn are_inherited(
  trails: [Trail],
  parents: Parents,
  mutants: [Sought],
  run_id: Int,
) -> Bool {
  own = range_list(0, mutants.size).map(at => parents.own.match_of(mutants, at))
  other = range_list(0, mutants.size).map(at => parents.other.match_of(mutants, at))
  are_chosen(
    trails.map(trail => trail.mark_id),
    parents.own.marks_on(own),
    parents.other.marks_on(other),
    mutants.map(mutant => mutant.is_copy),
  )
    and every at, trail in trails {
      is_linked(trail, mutants[at].identity, own[at], other[at], parents, run_id)
    }
}

spec fn is_linked(
  trail: Trail,
  identity: Text,
  own: Text?,
  other: Text?,
  parents: Parents,
  run_id: Int,
) -> Bool {
  start = if own is some(was) and parents.own.trails.get(was) is some(earlier) {
    earlier.start(was)
  } else {
    Link { run_id, identity }
  }

  trail.start(identity) == start
    and trail.from_run_id == (if other is none { none } else { parents.other.run_id })
    and (trail.from_identity else identity) == (other else identity)
}

// **Each mutant has the later of the verdicts that it's offered, unless another has that one.** One
// that was sent never loses a verdict to a copy. Between two of a kind, neither loses what its own
// branch offers to one that only the other branch offers it to.
spec fn are_chosen(marks: [Int?], own: [Int?], other: [Int?], is_copy: [Bool]) -> Bool {
  marks.size == own.size == other.size == is_copy.size and every at, mark in marks {
    (mark is none or mark == own[at] or mark == other[at])
      and (is_as_late(mark, other[at]) or any rival in 0..marks.size {
        marks[rival] == other[at] and (is_copy[at] or not is_copy[rival])
      })
      and (is_as_late(mark, own[at]) or any rival in 0..marks.size {
        marks[rival] == own[at]
          and if is_copy[at] == is_copy[rival] { own[rival] == own[at] } else { is_copy[at] }
      })
  }
}

// `own` and `other` are the mutants that have the verdict on the run's two branches.
spec fn is_chosen(chosen: Place?, places: [Place], own: Place?, other: Place?) -> Bool {
  winner = chosen else return every place in places { not is_offered(place, own, other) }

  places.has(winner) and is_offered(winner, own, other) and every place in places {
    not is_offered(place, own, other)
      or is_as_good(winner.is_copy, goes_on_to(winner, own), place.is_copy, goes_on_to(place, own))
  }
}

// Compares two offers of one verdict, by whether each is to a copy and is from the run's own
// branch.
spec fn is_as_good(is_copy: Bool, is_own: Bool, rival_is_copy: Bool, rival_is_own: Bool) -> Bool {
  if is_copy == rival_is_copy { is_own or not rival_is_own } else { rival_is_copy }
}

spec fn is_offered(place: Place, own: Place?, other: Place?) -> Bool {
  goes_on_to(place, own) or crosses_to(place, other)
}

// A trail goes on through a deleted run.
spec fn goes_on_to(place: Place, own: Place?) -> Bool {
  own is some(holder) and place.start() == holder.start()
}

// A step to another branch needs both of its runs.
spec fn crosses_to(place: Place, other: Place?) -> Bool {
  other is some(holder)
    and place.trail.from_run_id == holder.run_id
    and (place.trail.from_identity else place.identity) == holder.identity
}

spec fn is_as_late(mark_id: Int?, rival_id: Int?) -> Bool {
  rival = rival_id else return true
  mark_id is some(id) and id >= rival
}

spec fn Parent.match_of(self, mutants: [Sought], at: Int) -> Text? {
  require 0 <= at < mutants.size

  matching.match_of(@trails.keys(), mutants, at)
}

spec fn Parent.marks_on(self, matches: [Text?]) -> [Int?] {
  matches.map(identity => @trails.get(try identity)?.mark_id)
}

spec fn Parent.had(self, mark_id: Int?, mutant: Sought) -> Bool {
  @trails.get(mutant.identity)?.mark_id == mark_id
    or (mutant.old_identity is some(identity) and @trails.get(identity)?.mark_id == mark_id)
}

pub spec fn keeps_marks_apart(marks: [Int?]) -> Bool {
  every later in 0..marks.size {
    every earlier in 0..later { marks[later] is none or marks[later] != marks[earlier] }
  }
}
