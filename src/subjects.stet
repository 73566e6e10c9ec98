// Says which products count as unlike one, because staff have marked them so.
import ./features { Features, is_subset, is_true_of }
import ./state { State }

// The product that others are compared with. Its marks are read once, and not for each neighbor.
pub data Subject { sku: Text, features: Features, marked_with: Set<Text> }

// The claims' own term for NOTES.md's rule 10, which reads the stored rows.
pub spec fn are_unlike(state: State, sku: Str, other: Str) -> Bool {
  opaque
  state.has_mark(sku, other)
    and state.products.row(sku) is some(ours)
    and state.products.row(other) is some(theirs)
    and not is_true_of(ours.features, theirs.features)
    and not is_true_of(theirs.features, ours.features)
}

pub spec fn Subject.is_as_stored(self, state: State) -> Bool {
  opaque
  state.products.row(@sku) is some(stored)
    and identical(@features, stored.features)
    and every other: Text { @marked_with.has(other) == state.has_mark(@sku, other) }
}

pub fn subject_of(state: State, sku: Str) -> Subject {
  claim result.sku == sku and result.is_as_stored(state)

  features = state.stocked_product(sku).features
  Subject { sku, features, marked_with: Set.of(state.marked_with(sku)) }
}

// A product whose features are all among ours is always named, and looking alike is mutual. So a
// mark has no effect on such a pair.
pub fn Subject.is_unlike(self, other: Str, theirs: Features) -> Bool {
  claim result
    == (@marked_with.has(other)
      and not is_true_of(@features, theirs)
      and not is_true_of(theirs, @features))

  @marked_with.has(other) and not is_subset(@features, theirs) and not is_subset(theirs, @features)
}
