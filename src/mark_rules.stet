// NOTES.md's rules about marks, proved from the stored rows to the whole answer.
part of marks

// Rule 9: a mark takes effect for both of its products or for neither, so they count as each
// other's look-alikes or neither does.
pub proof fn being_unlike_is_mutual(state: State, sku: Text, other: Text) {
  claim are_unlike(state, sku, other) == are_unlike(state, other, sku)
  claim count_as_look_alikes(state, sku, other) == count_as_look_alikes(state, other, sku)

  if state.products.row(sku) is some(ours) and state.products.row(other) is some(theirs) {
    looking_alike_is_mutual(ours.features, theirs.features)
  }
}

// Whatever marks have come and gone, an answer only depends on those that its product has now.
pub proof fn only_own_marks_change_an_answer(
  before: State,
  after: State,
  placement: Placement,
  reach: Centimeters,
) {
  require identical(after, State { ..before, marks: after.marks })
  require has_same_marks(before, after, placement.sku)
  require answer(before, placement, reach) returns _, answer(after, placement, reach) returns _

  claim identical(answer(before, placement, reach), answer(after, placement, reach))

  same_marks_are_listed_alike(before, after, placement.sku)
  prove identical(subject_of(before, placement.sku), subject_of(after, placement.sku))
  prove identical(
    unmarked_look_alikes(before, placement, reach),
    unmarked_look_alikes(after, placement, reach),
  )
}

// Rule 8: a pair is marked, and any other product's whole answer stays the same.
pub fn marking_changes_no_third_answer(
  edit state: State,
  sku: Str,
  other: Str,
  placement: Placement,
  reach: Centimeters,
) -> ProofOnly<Bool> {
  require placement.sku != sku, placement.sku != other

  claim result

  spec before = state
  was = answer(state, placement, reach)
  state.mark(sku, other)
  now = answer(state, placement, reach)
  proof only_own_marks_change_an_answer(before, state, placement, reach)
  proof_only(identical(was, now))
}

// Rule 19: a new mark is taken off, in either order, and every whole answer is as it was.
pub fn unmarking_restores_every_answer(
  edit state: State,
  sku: Str,
  other: Str,
  is_swapped: Bool,
  placement: Placement,
  reach: Centimeters,
) -> ProofOnly<Bool> {
  require not state.is_marked(sku, other)

  claim result

  spec before = state
  was = answer(state, placement, reach)
  state.mark(sku, other)
  if is_swapped { state.unmark(other, sku) } else { state.unmark(sku, other) }
  now = answer(state, placement, reach)
  proof only_own_marks_change_an_answer(before, state, placement, reach)
  proof_only(identical(was, now))
}
