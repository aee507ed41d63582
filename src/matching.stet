// Which of a parent's mutants each of a new run's is.
import ./identity { group_of }

// If its file has moved, `old_identity` is the one that it would have at the old path.
pub data Sought { identity: Text, old_identity: Text? = none }

// Takes the identities in a parent, and returns that of each mutant's match among them.
pub fn find(was: [Text], now: [Sought]) -> List<Text?> {
  claim result.size == now.size
  claim every at in 0..now.size { result[at] == match_of(was, now, at) }

  // **Different mutants never have the same match,** whatever old paths they give.
  claim every later in 0..now.size {
    every earlier in 0..later {
      result[later] is none
        or result[later] != result[earlier]
        or now[later].identity == now[earlier].identity
    }
  }

  give_out(choices_in(was, now))
}

// What a mutant could match, if no other wanted it.
data Choices { at_path: Text?, at_old_path: Text? }

fn give_out(choices: [Choices]) -> List<Text?> {
  claim result.size == choices.size
  claim every at in 0..choices.size { is_given(result[at], choices, at) }

  var matches = List<Text?>(), taken = Set.of(choices.filter_map(each => each.at_path))
  for at, choice in choices {
    invariant matches.size == at
    invariant every identity: Text { taken.has(identity) == is_taken(identity, choices, at) }
    invariant every done in 0..at { is_given(matches[done], choices, done) }

    if choice.at_path is none and choice.at_old_path is some(wanted) and taken.add(wanted) {
      matches.push(choice.at_old_path)
    } else {
      matches.push(choice.at_path)
    }
  }

  matches
}

spec fn is_given(found: Text?, choices: [Choices], at: Int) -> Bool {
  require 0 <= at < choices.size

  choice = choices[at]
  if choice.at_path is none
      and choice.at_old_path is some(wanted)
      and not is_taken(wanted, choices, at) {
    found == choice.at_old_path
  } else {
    found == choice.at_path
  }
}

spec fn is_taken(identity: Text, choices: [Choices], before: Int) -> Bool {
  any at, rival in choices {
    rival.at_path == identity
      or (at < before and rival.at_path is none and rival.at_old_path == identity)
  }
}

// Twins are only told apart by their order, which means nothing once one has come or gone.
fn choices_in(was: [Text], now: [Sought]) -> List<Choices> {
  claim result.size == now.size
  claim every at, choices in result {
    choices.at_path == found_at_path(was, now, at)
      and choices.at_old_path == found_at_old_path(was, now, at)
  }

  (known, sizes_before) = (Set.of(was), group_sizes(was))
  sizes = group_sizes(now.map(mutant => copy mutant.identity))
  now.map(mutant => {
    twins = sizes.get(group_of(mutant.identity))
    Choices {
      at_path: look_up(mutant.identity, twins, known, sizes_before),
      at_old_path: look_up(mutant.old_identity, twins, known, sizes_before),
    }
  })
}

fn look_up(wanted: Str?, twins: Int?, known: Set<Text>, sizes: Map<Text, Int>) -> Text? {
  identity = try wanted
  if known.has(identity) and sizes.get(group_of(identity)) == twins { identity } else { none }
}

fn group_sizes(identities: [Text]) -> Map<Text, Int> {
  claim every group: Text {
    (result.get(group) else 0) == identities.count(identity => group_of(identity) == group)
  }

  var sizes = Map<Text, Int>()
  for identity in identities { sizes.increment(group_of(identity)) }

  sizes
}

// ## What the claims say
// **A mutant matches what's found at its path, or else what's found at its old path,** unless
// that's found at another mutant's path, or an earlier mutant matches it.
pub spec fn match_of(was: [Text], now: [Sought], at: Int) -> Text? {
  require 0 <= at < now.size

  if found_at_path(was, now, at) is some(identity) { return identity }
  wanted = try found_at_old_path(was, now, at)
  is_lost = any rival in 0..now.size {
    found_at_path(was, now, rival) == wanted
      or (rival < at
        and found_at_path(was, now, rival) is none
        and found_at_old_path(was, now, rival) == wanted)
  }

  if is_lost { none } else { wanted }
}

spec fn found_at_path(was: [Text], now: [Sought], at: Int) -> Text? {
  require 0 <= at < now.size

  if is_found(was, now, now[at], now[at].identity) { now[at].identity } else { none }
}

spec fn found_at_old_path(was: [Text], now: [Sought], at: Int) -> Text? {
  require 0 <= at < now.size

  identity = try now[at].old_identity
  if is_found(was, now, now[at], identity) { identity } else { none }
}

// **The parent has to have the identity, with as many twins as the mutant has.**
spec fn is_found(was: [Text], now: [Sought], mutant: Sought, identity: Text) -> Bool {
  was.has(identity)
    and was.count(other => group_of(other) == group_of(identity))
      == now
        .map(other => other.identity)
        .count(other => group_of(other) == group_of(mutant.identity))
}
