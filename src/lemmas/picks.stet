// Lemmas for the proofs in answer_rules.stet.
part of picks

spec fn is_stored_look_alike(state: State, told: Answer, reach: Int, neighbor: Neighbor) -> Bool {
  opaque
  state.products.row(neighbor.sku) is some(other)
    and neighbor.name == other.name
    and identical(neighbor.features, other.features)
    and neighbor.bins.size > 0
    and every bin in neighbor.bins { is_look_alike_in(state, told, reach, bin, neighbor.sku) }
}

proof fn naming_keeps_facts(
  state: State,
  told: Answer,
  reach: Int,
  listed: [LookAlike],
  neighbors: [Neighbor],
) {
  require names_all(listed, neighbors, told.features)
  require every neighbor in neighbors { is_stored_look_alike(state, told, reach, neighbor) }
  claim every named in listed { is_rightly_named(state, told, reach, named) }
}

proof fn naming_keeps_skus(was: Answer, now: Answer, earlier: [Neighbor], choice: Choice) {
  require names_all(was.ruled_out, earlier, was.features)
  require names_all(now.ruled_out, choice.ruled_out, now.features)
  require names_all(now.unresolved, choice.unresolved, now.features)
  require still_rules_out(choice, earlier)

  claim brings_nothing_back(was, now)
}

spec fn is_rightly_named(state: State, told: Answer, reach: Int, named: LookAlike) -> Bool {
  state.products.row(named.sku) is some(other)
    and named.name == other.name
    and (every name: Text {
      named.differs_on.has(name) == differ_on(name, told.features, other.features)
    })
    and named.bins.size > 0
    and every bin in named.bins { is_look_alike_in(state, told, reach, bin, named.sku) }
}

// What a safe photo does to an answer. Other products' photos may change too.
pub proof fn safe_photo_is_added(
  before: State,
  after: State,
  placement: Placement,
  reach: Centimeters,
  taken: Photo,
) {
  require identical(after, State { ..before, photos: after.photos })
  require every photo: Photo {
    after.has_photo(placement.sku, photo)
      == (before.has_photo(placement.sku, photo) or identical(photo, taken))
  }

  require answer(before, placement, reach) returns _, answer(after, placement, reach) returns _

  spec was = answer(before, placement, reach)
  spec now = answer(after, placement, reach)
  spec first = choose(
    was.features,
    before.photos_of(placement.sku),
    unmarked_look_alikes(before, placement, reach),
  )

  require is_safe(taken.shows, was.features, first)

  claim brings_nothing_back(was, now)
  claim if is_true_of(taken.shows, was.features) {
    now.unresolved.size
      == was.unresolved.size - confusions_settled(taken.shows, was.features, first)
  }

  (photos, later_photos) = (before.photos_of(placement.sku), after.photos_of(placement.sku))
  (earlier, later) =
    (unmarked_look_alikes(before, placement, reach), unmarked_look_alikes(after, placement, reach))
  prove every one in photos {
    every two in photos { one.id != two.id or identical(one, two) }
  }

  prove every photo in photos {
    any same in later_photos { identical(same, photo) }
  } by {
    prove after.has_photo(placement.sku, photo)
  }

  prove every photo in later_photos {
    identical(photo, taken) or any same in photos { identical(same, photo) }
  }

  safe_photo_keeps_what_is_ruled_out(was.features, photos, taken, later_photos, earlier, later)
  naming_keeps_skus(was, now, first.ruled_out, choose(was.features, later_photos, later))
  if is_true_of(taken.shows, was.features) {
    safe_photo_settles_exactly(was.features, photos, taken, later_photos, earlier, later)
  }
}

proof fn neighbors_carry_over(
  before: State,
  after: State,
  placement: Placement,
  reach: Centimeters,
) {
  require answer(before, placement, reach) returns _, answer(after, placement, reach) returns _

  spec was = answer(before, placement, reach)

  require keeps_look_alikes(before, after, was, reach)

  spec earlier = unmarked_look_alikes(before, placement, reach)
  spec later = unmarked_look_alikes(after, placement, reach)
  claim has_all_of(later, earlier)

  prove every neighbor in earlier {
    any kept in later {
      kept.sku == neighbor.sku and identical(kept.features, neighbor.features)
    }
  } by {
    other = Placement { bin: neighbor.bins[0], sku: neighbor.sku }
    prove is_look_alike_in(before, was, reach, other.bin, other.sku)
    prove is_beside(after, placement, reach, other.bin, other.sku)
  }
}

proof fn name_carries_over(
  before: State,
  after: State,
  placement: Placement,
  reach: Centimeters,
  other: Placement,
) {
  require answer(before, placement, reach) returns _, answer(after, placement, reach) returns _

  spec was = answer(before, placement, reach)
  spec now = answer(after, placement, reach)

  require identical(was.features, now.features), identical(was.photo, now.photo)
  require keeps_look_alikes(before, after, was, reach)

  claim if has_named(was.ruled_out, other.bin, other.sku) {
    has_named(now.ruled_out, other.bin, other.sku)
  }

  claim if has_named(was.unresolved, other.bin, other.sku) {
    has_named(now.unresolved, other.bin, other.sku)
  }

  only_look_alikes_are_named(before, placement, reach)
  if is_look_alike_in(before, was, reach, other.bin, other.sku) {
    every_look_alike_is_named(after, placement, reach, other)
  }
}
