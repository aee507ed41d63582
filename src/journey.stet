// Where a late verdict goes. That's one that's given when later runs are already there.
import sql { Row }
import ./precedence { Precedence, is_as_good }
import ./trail { MutantKey, Trail }
import ./upload

// A stored mutant, which a late verdict might reach.
pub data LinkedMutant is Row { id: Int, run_id: Int, identity: Text, is_copy: Bool, trail: Trail }

fn LinkedMutant.key(self) -> MutantKey { MutantKey { run_id: @run_id, identity: @identity } }
pub fn LinkedMutant.start(self) -> MutantKey { @trail.start(@identity) }

fn LinkedMutant.source(self) -> MutantKey? {
  MutantKey { run_id: try @trail.from_run_id, identity: @trail.from_identity else @identity }
}

// A stored run, which a late verdict might reach.
pub data LinkedRun is Row { id: Int, branch: Text, from_branch: Text? }

// If it has a parent on another branch, that was the latest on this one.
pub fn LinkedRun.other_branch(self) -> Str { upload.other_branch(@from_branch) }

// A late verdict on its way through a team's runs, in order. `holders` has the mutant that got it
// in each branch's last run so far, if any did.
pub data Journey { holders: Map<Text, LinkedMutant> }

// Takes the next run, and some of its mutants. Returns the one that gets the verdict, so **it lands
// on at most one.**
pub fn Journey.enter(edit self, run: LinkedRun, mutants: [LinkedMutant]) -> LinkedMutant? {
  // **A late verdict goes wherever a mutant that has it leads,** and nowhere else. If two in a run
  // are led to, it goes to one that was sent before a copy, or else to the one whose own branch
  // leads there.
  claim is_next_holder(
    result,
    mutants,
    (old @holders).get(run.branch),
    (old @holders).get(run.other_branch()),
  )

  // **It only goes on from the mutant that got it.**
  claim every branch: Text {
    @holders.get(branch) == if branch == run.branch { result } else { (old @holders).get(branch) }
  }

  // **It never replaces a later mutant's own verdict,** which begins a trail that nothing leads to.
  claim if result is some(mutant) and mutant.trail.from_run_id is none {
    mutant.trail.first_run_id == (old @holders).get(run.branch)?.trail.first_run_id
  }

  start = @holders.get(run.branch).map(holder => holder.start())
  source = @holders.get(run.other_branch()).map(holder => holder.key())
  offered = mutants.filter(
    mutant => mutant.start() == start or (source is not none and mutant.source() == source)
  )
  chosen = offered.min_by(mutant => Precedence {
    is_copy: mutant.is_copy,
    is_from_other_branch: mutant.start() != start,
  })

  if chosen is some(mutant) {
    @holders[run.branch] = mutant
  } else {
    _ = @holders.swap_remove(run.branch)
  }

  chosen
}

// ## What the claims say
// `own` and `other` are the mutants that have the verdict on the run's two branches.
spec fn is_next_holder(
  chosen: LinkedMutant?,
  mutants: [LinkedMutant],
  own: LinkedMutant?,
  other: LinkedMutant?,
) -> Bool {
  winner = chosen else return every mutant in mutants { not is_offered(mutant, own, other) }

  mutants.has(winner) and is_offered(winner, own, other) and every mutant in mutants {
    not is_offered(mutant, own, other)
      or is_as_good(
        winner.is_copy,
        goes_on_to(winner, own),
        mutant.is_copy,
        goes_on_to(mutant, own),
      )
  }
}

spec fn is_offered(mutant: LinkedMutant, own: LinkedMutant?, other: LinkedMutant?) -> Bool {
  goes_on_to(mutant, own) or crosses_to(mutant, other)
}

// A trail goes on through a deleted run.
spec fn goes_on_to(mutant: LinkedMutant, own: LinkedMutant?) -> Bool {
  own is some(holder) and mutant.start() == holder.start()
}

// A step to another branch needs both of its runs.
spec fn crosses_to(mutant: LinkedMutant, other: LinkedMutant?) -> Bool {
  other is some(holder)
    and mutant.trail.from_run_id == holder.run_id
    and (mutant.trail.from_identity else mutant.identity) == holder.identity
}
