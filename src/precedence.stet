// Who comes first when a run's parents offer one verdict to two of its mutants. An upload and a
// late verdict both go by this.

// The smaller one is first, and false is smaller than true. So a mutant that was sent comes before
// a copy. Between two of a kind, the one that's offered it by the run's own branch comes first.
pub data Precedence is Ordered { is_copy: Bool, is_from_other_branch: Bool }

// ## What the claims say
// Compares two offers of one verdict, by whether each is to a copy and is from the run's own
// branch.
pub spec fn is_as_good(
  is_copy: Bool,
  is_own: Bool,
  rival_is_copy: Bool,
  rival_is_own: Bool,
) -> Bool {
  if is_copy == rival_is_copy { is_own or not rival_is_own } else { rival_is_copy }
}
