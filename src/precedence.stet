// Who comes first when a run's parents offer one verdict to two of its mutants. An upload and a
// late verdict both go by this.

// Compares two offers of one verdict, by whether each is to a copy and is from the run's own
// branch.
pub spec fn is_as_good(
  is_copy: Bool,
  is_own: Bool,
  rival_is_copy: Bool,
  rival_is_own: Bool,
) -> Bool {
  if is_copy == rival_is_copy { is_own or not rival_is_own } else { rival_is_copy }
}
