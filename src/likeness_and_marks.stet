// Says which products count as look-alikes: those whose features look alike, unless a mark parts
// them. All code that finds look-alikes on the shelves asks `Subject.counts_as_look_alike`.
import ./features { Features, are_alike, features_look_alike, is_subset, is_true_of }
import ./state { State }

// The product that others are compared with. Its marks are read once, and not for each neighbor.
pub data Subject { sku: Text, features: Features, marked_with: Set<Text> }

// The claims' own terms, which read the stored rows.
pub spec fn count_as_look_alikes(state: State, sku: Str, other: Str) -> Bool {
  opaque
  state.products.row(sku) is some(ours)
    and state.products.row(other) is some(theirs)
    and are_alike(ours.features, theirs.features)
    and not are_unlike(state, sku, other)
}

// Whether they have a mark that takes effect, by NOTES.md's rule 10.
pub spec fn are_unlike(state: State, sku: Str, other: Str) -> Bool {
  opaque
  state.has_mark(sku, other)
    and state.products.row(sku) is some(ours)
    and state.products.row(other) is some(theirs)
    and not is_true_of(ours.features, theirs.features)
    and not is_true_of(theirs.features, ours.features)
}

pub spec fn Subject.is_as_stored(self, state: State) -> Bool {
  opaque
  state.products.row(@sku) is some(stored)
    and identical(@features, stored.features)
    and every other: Text { @marked_with.has(other) == state.has_mark(@sku, other) }
}

pub fn subject_of(state: State, sku: Str) -> Subject {
  claim result.sku == sku and result.is_as_stored(state)

  features = state.stocked_product(sku).features
  Subject { sku, features, marked_with: Set.of(state.marked_with(sku)) }
}

// A product whose features are all among ours is always named, and looking alike is mutual. So a
// mark has no effect on such a pair.
pub fn Subject.counts_as_look_alike(self, other: Str, theirs: Features) -> Bool {
  claim result
    == (are_alike(@features, theirs)
      and (not @marked_with.has(other)
        or is_true_of(@features, theirs)
        or is_true_of(theirs, @features)))

  features_look_alike(@features, theirs)
    and (not @marked_with.has(other)
      or is_subset(@features, theirs)
      or is_subset(theirs, @features))
}
