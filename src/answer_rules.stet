// NOTES.md's rules about a picker's answer, proved from the stored rows to the answer's fields.
part of picks

// Whether a bin within reach holds this product, and it's a look-alike of the one in the answer.
spec fn is_look_alike_in(state: State, told: Answer, reach: Int, bin: Text, sku: Text) -> Bool {
  is_beside(state, Placement { bin: told.bin, sku: told.sku }, reach, bin, sku)
    and count_as_look_alikes(state, told.sku, sku)
}

// Whether the answer's photo shows a feature on which this product differs.
spec fn is_told_apart(state: State, told: Answer, sku: Text) -> Bool {
  told.photo is some(photo)
    and state.products.row(sku) is some(other)
    and any name, _ in photo.shows { differ_on(name, told.features, other.features) }
}

spec fn has_named(listed: [LookAlike], bin: Text, sku: Text) -> Bool {
  any named in listed { named.sku == sku and named.bins.has(bin) }
}

// Rule 4: a nearby look-alike is named, with its bin. It's unresolved unless the photo rules it
// out.
pub proof fn every_look_alike_is_named(
  state: State,
  placement: Placement,
  reach: Centimeters,
  other: Placement,
) {
  require answer(state, placement, reach) returns _

  spec told = answer(state, placement, reach)

  require is_look_alike_in(state, told, reach, other.bin, other.sku)

  claim if is_told_apart(state, told, other.sku) {
    has_named(told.ruled_out, other.bin, other.sku)
  } else {
    has_named(told.unresolved, other.bin, other.sku)
  }

  neighbors = unmarked_look_alikes(state, placement, reach)
  choice = choose(told.features, state.photos_of(placement.sku), neighbors)
  if neighbors.first_where(neighbor => neighbor.sku == other.sku and neighbor.bins.has(other.bin))
      is some(found) {
    prove is_told_apart(state, told, other.sku) == is_ruled_out(choice.photo, told.features, found)
    if is_told_apart(state, told, other.sku) {
      prove any neighbor in choice.ruled_out { identical(neighbor, found) }
    } else {
      prove any neighbor in choice.unresolved { identical(neighbor, found) }
    }
  }
}

// Rule 1: only a photo that shows a difference rules a product out. Nothing but a nearby look-alike
// is named at all.
pub proof fn only_look_alikes_are_named(state: State, placement: Placement, reach: Centimeters) {
  require answer(state, placement, reach) returns _

  spec told = answer(state, placement, reach)
  claim every named in told.ruled_out {
    is_rightly_named(state, told, reach, named) and is_told_apart(state, told, named.sku)
  }

  claim every named in told.unresolved {
    is_rightly_named(state, told, reach, named) and not is_told_apart(state, told, named.sku)
  }

  neighbors = unmarked_look_alikes(state, placement, reach)
  choice = choose(told.features, state.photos_of(placement.sku), neighbors)

  // Both of the answer's lists name just what the choice has.
  prove names_all(told.ruled_out, choice.ruled_out, told.features)
  prove names_all(told.unresolved, choice.unresolved, told.features)
  prove every neighbor in neighbors { is_stored_look_alike(state, told, reach, neighbor) }
  naming_keeps_facts(state, told, reach, told.ruled_out, choice.ruled_out)
  naming_keeps_facts(state, told, reach, told.unresolved, choice.unresolved)
}

// Rule 10: a nearby product whose features are all among ours is unresolved, whatever the photo
// and the marks.
pub proof fn vague_twin_is_named(
  state: State,
  placement: Placement,
  reach: Centimeters,
  other: Placement,
) {
  require answer(state, placement, reach) returns _

  spec told = answer(state, placement, reach)

  require is_beside(state, placement, reach, other.bin, other.sku)
  require state.products.row(other.sku) is some(twin)
    and not twin.features.is_empty()
    and is_true_of(twin.features, told.features)

  claim has_named(told.unresolved, other.bin, other.sku)

  // It's a look-alike, and has no difference for a photo to show.
  prove is_look_alike_in(state, told, reach, other.bin, other.sku) by {
    if state.products.row(other.sku) is some(twin) {
      prove features_look_alike(told.features, twin.features)
    }
  }

  every_look_alike_is_named(state, placement, reach, other)
}

// Rules 2 and 3: no stored photo of the product as it is today is better than the one in the
// answer.
pub proof fn no_stored_photo_is_better(
  state: State,
  placement: Placement,
  reach: Centimeters,
  rival: Photo,
) {
  require answer(state, placement, reach) returns _

  spec told = answer(state, placement, reach)

  require state.has_photo(placement.sku, rival), is_true_of(rival.shows, told.features)

  spec lead = told.ruled_out.size
    - usefulness(rival, told.features, unmarked_look_alikes(state, placement, reach))
  claim told.photo is some(chosen)
    and (lead > 0
      or (lead == 0 and chosen.bytes < rival.bytes)
      or (lead == 0 and chosen.bytes == rival.bytes and chosen.id <= rival.id))
}

// Rule 6, in the bin that asked: once a wanted photo is taken, it's the one that pickers get,
// however large it is and whatever else it shows. It then settles what it was listed for, and
// brings back no confusion. This starts from the look-alikes, and not from the stored rows.
pub proof fn wanted_photo_is_chosen(
  product: Features,
  photos: [Photo],
  look_alikes: [Neighbor],
  others: [BinChoice],
  wanted: WantedPhoto,
  taken: Photo,
  photos_after: [Photo],
) {
  spec before = choose(product, photos, look_alikes)
  spec after = choose(product, photos_after, look_alikes)

  require any listed in wanted_photos(product, before, others) { identical(listed, wanted) }
  require is_true_of(wanted.shows, taken.shows), is_true_of(taken.shows, product)

  // The photos may be read back in any order.
  require any photo in photos_after { identical(photo, taken) }
  require every photo in photos_after {
    identical(photo, taken) or any earlier in photos { identical(earlier, photo) }
  }

  claim identical(after.photo, some(taken))
  claim every sku in wanted.settles {
    any neighbor in after.ruled_out { neighbor.sku == sku }
  }

  claim every neighbor in before.ruled_out { after.ruled_out.has(neighbor) }

  beats_present_photo(product, look_alikes, before, wanted, taken.shows)

  // It beats every earlier photo outright, so its size and its id don't come into it.
  prove every photo in photos {
    if is_true_of(photo.shows, product) {
      usefulness(taken, product, look_alikes) > usefulness(photo, product, look_alikes)
    }
  }

  prove identical(after.photo, some(taken))
  prove identical(
    after.ruled_out,
    look_alikes.filter(neighbor => shows_difference(taken.shows, product, neighbor)),
  )
}

// A photo that one bin's answer asks for is safe in every bin that holds the product.
pub proof fn wanted_photo_is_safe(
  state: State,
  asking: Placement,
  placement: Placement,
  reach: Centimeters,
  wanted: WantedPhoto,
) {
  require answer(state, asking, reach) returns _, answer(state, placement, reach) returns _
  require placement.sku == asking.sku, state.holds(placement.bin, placement.sku)

  spec told = answer(state, asking, reach)
  spec choice = choose(
    told.features,
    state.photos_of(placement.sku),
    unmarked_look_alikes(state, placement, reach),
  )

  require any listed in told.wanted_photos { identical(listed, wanted) }

  claim is_safe(wanted.shows, told.features, choice)

  made =
    choose(told.features, state.photos_of(asking.sku), unmarked_look_alikes(state, asking, reach))
  if placement.bin != asking.bin {
    prove any neighbor in made.unresolved {
      neighbor.sku == wanted.settles[0] and shows_difference(wanted.shows, told.features, neighbor)
    }

    prove made.unresolved.any(neighbor => some_photo_could_settle(told.features, neighbor))
    other_bins_tell_what_is_safe(state, asking, placement, reach, told.features, wanted.shows)
  } else {
    prove every neighbor in made.ruled_out {
      shows_difference(wanted.shows, told.features, neighbor)
    }
  }
}

pub spec fn brings_nothing_back(was: Answer, now: Answer) -> Bool {
  opaque
  every named in was.ruled_out {
    (any kept in now.ruled_out { kept.sku == named.sku })
      and every left in now.unresolved { left.sku != named.sku }
  }
}

// Rule 6, in every bin: a photo is added that shows just what one bin's answer asked for. Whatever
// its size and its id, all that was ruled out in any of the product's bins stays ruled out.
pub proof fn wanted_photo_brings_nothing_back(
  before: State,
  after: State,
  asking: Placement,
  placement: Placement,
  reach: Centimeters,
  taken: Photo,
) {
  require answer(before, asking, reach) returns _
  require any wanted in answer(before, asking, reach).wanted_photos { wanted.shows == taken.shows }
  require identical(after, State { ..before, photos: after.photos })
  require every photo: Photo {
    after.has_photo(asking.sku, photo)
      == (before.has_photo(asking.sku, photo) or identical(photo, taken))
  }

  require placement.sku == asking.sku, before.holds(placement.bin, placement.sku)
  require answer(before, placement, reach) returns _, answer(after, placement, reach) returns _

  spec was = answer(before, placement, reach)
  spec now = answer(after, placement, reach)
  claim brings_nothing_back(was, now)

  first = choose(
    was.features,
    before.photos_of(placement.sku),
    unmarked_look_alikes(before, placement, reach),
  )
  prove is_safe(taken.shows, was.features, first) by {
    told = answer(before, asking, reach)
    if told.wanted_photos.first_where(wanted => wanted.shows == taken.shows) is some(wanted) {
      wanted_photo_is_safe(before, asking, placement, reach, wanted)
      order_never_changes_safety(wanted.shows, taken.shows, was.features, first)
    }
  }

  safe_photo_is_added(before, after, placement, reach, taken)
}

// Rule 14: the first wanted photo lists every unresolved look-alike that has a recorded difference.
pub proof fn first_wanted_photo_settles_all(
  state: State,
  placement: Placement,
  reach: Centimeters,
) {
  require answer(state, placement, reach) returns _

  spec told = answer(state, placement, reach)
  claim every named in told.unresolved {
    if not named.differs_on.is_empty() {
      told.wanted_photos.size > 0 and told.wanted_photos[0].settles.has(named.sku)
    }
  }

  neighbors = unmarked_look_alikes(state, placement, reach)
  choice = choose(told.features, state.photos_of(placement.sku), neighbors)
  prove has_each_once(choice.unresolved)
  prove every at, named in told.unresolved {
    if not named.differs_on.is_empty() {
      named.sku == choice.unresolved[at].sku
        and some_photo_could_settle(told.features, choice.unresolved[at])
    }
  } by {
    prove differ_on(named.differs_on[0], told.features, choice.unresolved[at].features)
  }

  if choice.unresolved.any(neighbor => some_photo_could_settle(told.features, neighbor)) {
    others = bins_to_check(state, placement, reach, told.features, choice)
    first_settles_all(told.features, choice, others)
  }
}

// Rule 8: other products can be shelved, moved or described anew. While our product, its photos and
// its nearby look-alikes stay as they are, so do the photo and who's named in each list.
pub proof fn only_look_alikes_change_an_answer(
  before: State,
  after: State,
  placement: Placement,
  reach: Centimeters,
) {
  require answer(before, placement, reach) returns _, answer(after, placement, reach) returns _

  spec was = answer(before, placement, reach)
  spec now = answer(after, placement, reach)

  require identical(before.products.row(placement.sku), after.products.row(placement.sku))
  require every photo: Photo {
    before.has_photo(placement.sku, photo) == after.has_photo(placement.sku, photo)
  }

  require keeps_look_alikes(before, after, was, reach), keeps_look_alikes(after, before, now, reach)

  claim identical(was.photo, now.photo)
  claim every other: Placement {
    has_named(was.ruled_out, other.bin, other.sku) == has_named(now.ruled_out, other.bin, other.sku)
      and has_named(was.unresolved, other.bin, other.sku)
        == has_named(now.unresolved, other.bin, other.sku)
  } by {
    name_carries_over(before, after, placement, reach, other)
    name_carries_over(after, before, placement, reach, other)
  }

  prove identical(was.features, now.features)

  // Each state has all of the other's look-alikes, though perhaps in another order.
  neighbors_carry_over(before, after, placement, reach)
  neighbors_carry_over(after, before, placement, reach)
  order_never_changes_the_photo(
    was.features,
    before.photos_of(placement.sku),
    after.photos_of(placement.sku),
    unmarked_look_alikes(before, placement, reach),
    unmarked_look_alikes(after, placement, reach),
  )
}

// Whether each nearby look-alike is still nearby, and still described as it was.
spec fn keeps_look_alikes(before: State, after: State, told: Answer, reach: Int) -> Bool {
  every other: Placement {
    if is_look_alike_in(before, told, reach, other.bin, other.sku) {
      is_look_alike_in(after, told, reach, other.bin, other.sku)
        and identical(before.products.row(other.sku), after.products.row(other.sku))
    }
  }
}

// Rule 8: whatever views are recorded, the whole answer stays the same.
pub proof fn views_never_change_an_answer(
  before: State,
  after: State,
  placement: Placement,
  reach: Centimeters,
) {
  require identical(after, State { ..before, views: after.views })
  require answer(before, placement, reach) returns _, answer(after, placement, reach) returns _
  claim identical(answer(before, placement, reach), answer(after, placement, reach))
}
