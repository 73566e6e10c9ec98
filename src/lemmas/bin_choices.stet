// Terms and lemmas which show that a `BinChoice` stands for the choice that its picker gets.
part of bin_choices

// A photo that's safe by `other_bins_of` is safe by the choice that each of those bins gets.
pub proof fn other_bins_tell_what_is_safe(
  state: State,
  asking: Placement,
  placement: Placement,
  reach: Centimeters,
  product: Features,
  shows: Features,
) {
  require state.products.row(asking.sku) is some(stored) and identical(stored.features, product)
  require placement.sku == asking.sku,
    placement.bin != asking.bin,
    state.holds(placement.bin, placement.sku)
  require other_bins_of(state, asking, reach) returns _
  require is_safe_in_all(other_bins_of(state, asking, reach), shows, product)
  require unmarked_look_alikes(state, placement, reach) returns _

  spec photos = state.photos_of(asking.sku)
  spec alike = unmarked_look_alikes(state, placement, reach)

  require choose(product, photos, alike) returns _

  claim is_safe(shows, product, choose(product, photos, alike))

  candidates = candidates_among(photos, product)
  if candidates.is_empty() { return }
  others = other_bins_of(state, asking, reach)
  subject = subject_of(state, asking.sku)
  prove identical(subject.features, product)
  crowds = other_crowds(state, asking, reach, subject)
  prove identical(others, crowds.map(crowd => choice_for(crowd, candidates)))
  prove state.bins.row(placement.bin) is some(here)
    and has_crowd_at(crowds, state, here, reach, asking.sku, product)
  if state.bins.row(placement.bin) is some(here)
      and crowds.keys()
          .first_where(crowd => is_crowd_at(crowd, state, here, reach, asking.sku, product))
        is some(crowd) {
    crowd_has_the_neighbors(crowd, state, placement, here, reach, product)
    prove crowds.has(crowd)
    other = choice_for(crowd, candidates)
    prove any listed in others { identical(listed, other) }
    split_judges_alike(other, crowd, candidates, product, photos, alike)
    unfold is_safe_in_all(others, shows, product)
    unfold judges_alike(other, choose(product, photos, alike), product)
  }
}

// It has as many confusions as the choice, and judges any new photo as the choice would.
pub spec fn judges_alike(told: BinChoice, choice: Choice, product: Features) -> Bool {
  opaque
  told.unresolved.size == choice.unresolved.size and every shows: Features {
    every shown: FeatureSet {
      if is_shown_set(shown, shows, product) {
        told.is_safe_from(shown) == is_safe(shows, product, choice)
          and told.settled_by(shown) == confusions_settled(shows, product, choice)
      }
    }
  }
}

pub proof fn choice_by_bin_is_the_pickers(
  state: State,
  placement: Placement,
  reach: Centimeters,
  product: Features,
) {
  require state.products.row(placement.sku) is some(stored) and identical(stored.features, product)
  require state.holds(placement.bin, placement.sku)
  require choices_by_bin(state, placement.sku, reach) returns _
  require unmarked_look_alikes(state, placement, reach) returns _

  spec photos = state.photos_of(placement.sku)
  spec alike = unmarked_look_alikes(state, placement, reach)

  require choose(product, photos, alike) returns _

  claim choices_by_bin(state, placement.sku, reach).get(placement.bin) is some(told)
    and judges_alike(told, choose(product, photos, alike), product)

  choices = choices_by_bin(state, placement.sku, reach)
  if choices.get(placement.bin) is some(told) {
    if state.bins.row(placement.bin) is some(here) {
      prove every crowd: Crowd {
        every candidates: List<Candidate> {
          if is_crowd_at(crowd, state, here, reach, placement.sku, product)
              and are_current_photos(candidates, photos, product)
              and is_split_of(told, crowd, candidates) {
            judges_alike(told, choose(product, photos, alike), product)
          }
        }
      } by {
        crowd_has_the_neighbors(crowd, state, placement, here, reach, product)
        split_judges_alike(told, crowd, candidates, product, photos, alike)
      }
    }
  }
}

spec fn is_choice_in(
  told: BinChoice,
  state: State,
  placement: Placement,
  reach: Int,
  product: Features,
  photos: [Photo],
) -> Bool {
  opaque
  state.bins.row(placement.bin) is some(here) and any crowd: Crowd {
    any candidates: List<Candidate> {
      is_crowd_at(crowd, state, here, reach, placement.sku, product)
        and are_current_photos(candidates, photos, product)
        and is_split_of(told, crowd, candidates)
    }
  }
}

// The best candidate splits the crowd as `told` has it. With none, all of it is unresolved.
spec fn is_split_of(told: BinChoice, crowd: Crowd, candidates: [Candidate]) -> Bool {
  opaque
  (candidates.is_empty() and told.ruled_out.is_empty() and told.unresolved == crowd)
    or any best in candidates { is_choice_of(told, best, crowd, candidates) }
}

spec fn are_current_photos(candidates: [Candidate], photos: [Photo], product: Features) -> Bool {
  (every each in candidates {
    is_true_of(each.photo.shows, product)
      and is_shown_set(each.shown, each.photo.shows, product)
      and any photo in photos { identical(photo, each.photo) }
  })
    and every photo in photos {
      if is_true_of(photo.shows, product) {
        any each in candidates { identical(each.photo, photo) }
      }
    }
}

// What `compare` gives for this SKU.
spec fn is_comparison(
  outcome: FeatureSet?,
  state: State,
  sku: Str,
  own_sku: Str,
  product: Features,
) -> Bool {
  state.products.row(sku) is some(other)
    and (outcome is not none) == count_as_look_alikes(state, own_sku, sku)
    and if outcome is some(differing) {
      is_differing_set(differing, other.features, product)
    } else {
      true
    }
}

spec fn are_comparisons(compared: Map<Text, FeatureSet?>, state: State, subject: Subject) -> Bool {
  every sku, outcome in compared {
    is_comparison(outcome, state, sku, subject.sku, subject.features)
  }
}

// Each look-alike in the stretch is listed once, with everywhere in the stretch that it's stocked.
spec fn are_look_alikes_along(
  listed: [Shelved],
  state: State,
  stretch: Stretch,
  own_sku: Str,
  product: Features,
) -> Bool {
  opaque
  listed.all_distinct(shelved => shelved.sku)
    and (every shelved in listed {
      shelved.sku != own_sku
        and is_comparison(shelved.differing, state, shelved.sku, own_sku, product)
        and every there in shelved.positions { is_stocked_at(state, shelved.sku, there) }
    })
    and every other: Placement {
      if other.sku != own_sku
          and state.holds(other.bin, other.sku)
          and state.bins.row(other.bin) is some(there)
          and stretch.takes_in(there)
          and not is_comparison(none, state, other.sku, own_sku, product) {
        any shelved in listed { shelved.sku == other.sku and shelved.positions.has(there) }
      }
    }
}

spec fn Survey.is_true_to(self, state: State, subject: Subject) -> Bool {
  are_comparisons(@compared, state, subject) and every stretch, listed in @stretches {
    are_look_alikes_along(listed, state, stretch, subject.sku, subject.features)
  }
}

spec fn those_near(listed: [Shelved], here: Position, reach: Int) -> [Shelved] {
  listed.filter(shelved => shelved.positions.any(there => is_within_reach(here, there, reach)))
}

// The crowd is made of the look-alikes that are within reach, out of some stretch around here.
spec fn is_crowd_at(
  crowd: Crowd,
  state: State,
  here: Position,
  reach: Int,
  own_sku: Str,
  product: Features,
) -> Bool {
  opaque
  any listed: List<Shelved> {
    any stretch: Stretch {
      stretch.surrounds(here, reach)
        and are_look_alikes_along(listed, state, stretch, own_sku, product)
        and crowd == those_near(listed, here, reach).map(shelved => shelved.differing)
    }
  }
}

spec fn has_crowd_at(
  crowds: Set<Crowd>,
  state: State,
  here: Position,
  reach: Int,
  own_sku: Str,
  product: Features,
) -> Bool {
  any crowd in crowds { is_crowd_at(crowd, state, here, reach, own_sku, product) }
}

spec fn has_crowds_at(
  crowds: Set<Crowd>,
  state: State,
  positions: [Position],
  reach: Int,
  own_sku: Str,
  product: Features,
) -> Bool {
  every here in positions { has_crowd_at(crowds, state, here, reach, own_sku, product) }
}

// No candidate beats `best`, which splits the crowd as `other` has it.
spec fn is_choice_of(
  other: BinChoice,
  best: Candidate,
  crowd: Crowd,
  candidates: [Candidate],
) -> Bool {
  other.ruled_out == crowd.filter(differing => overlap(best.shown, differing))
    and other.unresolved == crowd.filter(differing => not overlap(best.shown, differing))
    and every rival in candidates {
      lead = crowd.count(differing => overlap(best.shown, differing))
        - crowd.count(differing => overlap(rival.shown, differing))
      lead > 0
        or (lead == 0 and best.photo.bytes < rival.photo.bytes)
        or (lead == 0 and best.photo.bytes == rival.photo.bytes and best.photo.id <= rival.photo.id)
    }
}

spec fn is_same_product(shelved: Shelved, neighbor: Neighbor, product: Features) -> Bool {
  shelved.sku == neighbor.sku and is_differing_set(shelved.differing, neighbor.features, product)
}

spec fn are_same_products(near: [Shelved], alike: [Neighbor], product: Features) -> Bool {
  near.all_distinct(shelved => shelved.sku)
    and has_each_once(alike)
    and (every shelved in near {
      any neighbor in alike { is_same_product(shelved, neighbor, product) }
    })
    and every neighbor in alike {
      any shelved in near { is_same_product(shelved, neighbor, product) }
    }
}

// The crowd has just the look-alikes, and any photo rules out as many of one as of the other.
spec fn stands_for(crowd: [FeatureSet], alike: [Neighbor], product: Features) -> Bool {
  opaque
  crowd.size == alike.size
    and (every neighbor in alike {
      any differing in crowd { is_differing_set(differing, neighbor.features, product) }
    })
    and (every differing in crowd {
      any neighbor in alike { is_differing_set(differing, neighbor.features, product) }
    })
    and every shows: Features {
      every shown: FeatureSet {
        if is_shown_set(shown, shows, product) {
          crowd.count(differing => overlap(shown, differing))
            == alike.count(neighbor => shows_difference(shows, product, neighbor))
        }
      }
    }
}

proof fn crowd_has_the_neighbors(
  crowd: Crowd,
  state: State,
  placement: Placement,
  here: Position,
  reach: Centimeters,
  product: Features,
) {
  require state.bins.row(placement.bin) == some(here),
    unmarked_look_alikes(state, placement, reach) returns _
  require is_crowd_at(crowd, state, here, reach, placement.sku, product)

  spec alike = unmarked_look_alikes(state, placement, reach)
  claim stands_for(crowd, alike, product)

  prove every listed: List<Shelved> {
    every stretch: Stretch {
      if stretch.surrounds(here, reach)
          and are_look_alikes_along(listed, state, stretch, placement.sku, product) {
        stands_for(
          those_near(listed, here, reach).map(shelved => shelved.differing),
          alike,
          product,
        )
      }
    }
  } by {
    stretch_has_the_neighbors(listed, stretch, state, placement, here, reach, product)
    same_products_make_a_crowd(those_near(listed, here, reach), alike, product)
  }
}

proof fn stretch_has_the_neighbors(
  listed: [Shelved],
  stretch: Stretch,
  state: State,
  placement: Placement,
  here: Position,
  reach: Centimeters,
  product: Features,
) {
  require state.bins.row(placement.bin) == some(here),
    unmarked_look_alikes(state, placement, reach) returns _
  require stretch.surrounds(here, reach),
    are_look_alikes_along(listed, state, stretch, placement.sku, product)

  spec near = those_near(listed, here, reach)
  spec alike = unmarked_look_alikes(state, placement, reach)
  claim are_same_products(near, alike, product)

  prove has_each_once(alike)
  prove every shelved in near {
    any neighbor in alike { is_same_product(shelved, neighbor, product) }
  } by {
    prove any bin: Text { is_beside(state, placement, reach, bin, shelved.sku) }
  }

  prove every neighbor in alike {
    any shelved in near { is_same_product(shelved, neighbor, product) }
  } by {
    other = Placement { bin: neighbor.bins[0], sku: neighbor.sku }
    prove is_beside(state, placement, reach, other.bin, other.sku)
    if state.bins.row(other.bin) is some(there) {
      prove is_nearby(here, there, reach) and stretch.takes_in(there)
    }
  }
}

proof fn same_products_make_a_crowd(near: [Shelved], alike: [Neighbor], product: Features) {
  require are_same_products(near, alike, product)

  spec crowd = near.map(shelved => shelved.differing)
  claim stands_for(crowd, alike, product)

  pigeonhole(near, shelved => shelved.sku, alike.map(neighbor => neighbor.sku))
  pigeonhole(alike, neighbor => neighbor.sku, near.map(shelved => shelved.sku))
  prove every shows: Features {
    every shown: FeatureSet {
      if is_shown_set(shown, shows, product) {
        crowd.count(differing => overlap(shown, differing))
          == alike.count(neighbor => shows_difference(shows, product, neighbor))
      }
    }
  } by {
    counts_agree(near, alike, product, shown, shows)
  }
}

proof fn counts_agree(
  near: [Shelved],
  alike: [Neighbor],
  product: Features,
  shown: FeatureSet,
  shows: Features,
) {
  require are_same_products(near, alike, product), is_shown_set(shown, shows, product)
  claim near.map(shelved => shelved.differing).count(differing => overlap(shown, differing))
    == alike.count(neighbor => shows_difference(shows, product, neighbor))

  prove every shelved in near {
    every neighbor in alike {
      if is_same_product(shelved, neighbor, product) {
        overlap(shown, shelved.differing) == shows_difference(shows, product, neighbor)
      }
    }
  }

  these = near.filter(shelved => overlap(shown, shelved.differing))
  those = alike.filter(neighbor => shows_difference(shows, product, neighbor))
  prove has_each_once(those)
  prove every shelved in these {
    any neighbor in those { neighbor.sku == shelved.sku }
  }

  pigeonhole(these, shelved => shelved.sku, those.map(neighbor => neighbor.sku))
  pigeonhole(those, neighbor => neighbor.sku, these.map(shelved => shelved.sku))
}

proof fn same_photo_is_chosen(
  other: BinChoice,
  best: Candidate,
  crowd: Crowd,
  candidates: [Candidate],
  product: Features,
  photos: [Photo],
  alike: [Neighbor],
) {
  require choose(product, photos, alike) returns _
  require every one in photos {
    every two in photos { one.id != two.id or identical(one, two) }
  }

  require are_current_photos(candidates, photos, product),
    any each in candidates { identical(each, best) }
  require is_choice_of(other, best, crowd, candidates)
  require stands_for(crowd, alike, product)

  claim identical(choose(product, photos, alike).photo, some(best.photo))

  // Each photo has the same count both ways, and ties are broken alike.
  prove every each in candidates {
    crowd.count(differing => overlap(each.shown, differing))
      == usefulness(each.photo, product, alike)
  }
}

proof fn split_judges_alike(
  told: BinChoice,
  crowd: Crowd,
  candidates: [Candidate],
  product: Features,
  photos: [Photo],
  alike: [Neighbor],
) {
  require choose(product, photos, alike) returns _
  require every one in photos {
    every two in photos { one.id != two.id or identical(one, two) }
  }

  spec choice = choose(product, photos, alike)

  require are_current_photos(candidates, photos, product), is_split_of(told, crowd, candidates)
  require stands_for(crowd, alike, product)

  claim judges_alike(told, choice, product)

  if candidates.first_where(best => is_choice_of(told, best, crowd, candidates)) is some(best) {
    same_photo_is_chosen(told, best, crowd, candidates, product, photos, alike)
    prove every shows: Features {
      every shown: FeatureSet {
        if is_shown_set(shown, shows, product) {
          told.is_safe_from(shown) == is_safe(shows, product, choice)
            and told.settled_by(shown) == confusions_settled(shows, product, choice)
        }
      }
    } by {
      judgment_carries_over(told, best, crowd, product, alike, choice, shown, shows)
    }

    judgment_carries_over(told, best, crowd, product, alike, choice, best.shown, best.photo.shows)
  }
}

proof fn judgment_carries_over(
  other: BinChoice,
  best: Candidate,
  crowd: Crowd,
  product: Features,
  alike: [Neighbor],
  choice: Choice,
  shown: FeatureSet,
  shows: Features,
) {
  require stands_for(crowd, alike, product)
  require is_shown_set(best.shown, best.photo.shows, product), is_shown_set(shown, shows, product)
  require other.ruled_out == crowd.filter(differing => overlap(best.shown, differing))
  require other.unresolved == crowd.filter(differing => not overlap(best.shown, differing))
  require identical(
    choice.ruled_out,
    alike.filter(neighbor => is_ruled_out(choice.photo, product, neighbor)),
  )
  require identical(
    choice.unresolved,
    alike.filter(neighbor => not is_ruled_out(choice.photo, product, neighbor)),
  )
  require identical(choice.photo, some(best.photo))

  claim other.unresolved.size == choice.unresolved.size
  claim other.is_safe_from(shown) == is_safe(shows, product, choice)
  claim other.settled_by(shown) == confusions_settled(shows, product, choice)

  // Both sides have as many ruled out, and the new photo rules out as many in all.
  prove other.ruled_out.size == choice.ruled_out.size and crowd.size == alike.size by {
    unfold stands_for(crowd, alike, product)
    prove choice.ruled_out.size
      == alike.count(neighbor => shows_difference(best.photo.shows, product, neighbor))
  }

  prove crowd.count(differing => overlap(shown, differing))
      == alike.count(neighbor => shows_difference(shows, product, neighbor)) by {
    unfold stands_for(crowd, alike, product)
  }

  count_splits(
    crowd,
    differing => overlap(best.shown, differing),
    differing => overlap(shown, differing),
  )
  count_splits(
    alike,
    neighbor => is_ruled_out(choice.photo, product, neighbor),
    neighbor => shows_difference(shows, product, neighbor),
  )

  // It keeps all that's ruled out on both sides, or on neither.
  covering_carries_over(crowd, alike, product, best.shown, best.photo.shows, shown, shows)
  same_counts_judge_alike(other, choice, product, shown, shows)
}

proof fn same_counts_judge_alike(
  other: BinChoice,
  choice: Choice,
  product: Features,
  shown: FeatureSet,
  shows: Features,
) {
  spec kept = choice.ruled_out.count(neighbor => shows_difference(shows, product, neighbor))
  spec gained = choice.unresolved.count(neighbor => shows_difference(shows, product, neighbor))

  require other.ruled_out.size == choice.ruled_out.size
  require count_ruled_out(shown, other.ruled_out) + count_ruled_out(shown, other.unresolved)
    == kept + gained
  require other.ruled_out.all(differing => overlap(shown, differing))
    == choice.ruled_out.all(neighbor => shows_difference(shows, product, neighbor))

  claim other.is_safe_from(shown) == is_safe(shows, product, choice)
  claim other.settled_by(shown) == confusions_settled(shows, product, choice)
}

proof fn covering_carries_over(
  crowd: Crowd,
  alike: [Neighbor],
  product: Features,
  present_set: FeatureSet,
  present: Features,
  shown: FeatureSet,
  shows: Features,
) {
  require stands_for(crowd, alike, product)
  require is_shown_set(present_set, present, product), is_shown_set(shown, shows, product)

  claim (every differing in crowd {
    overlap(shown, differing) or not overlap(present_set, differing)
  })
    == every neighbor in alike {
      shows_difference(shows, product, neighbor) or not shows_difference(present, product, neighbor)
    }

  prove every differing in crowd {
    every neighbor in alike {
      if is_differing_set(differing, neighbor.features, product) {
        overlap(shown, differing) == shows_difference(shows, product, neighbor)
          and overlap(present_set, differing) == shows_difference(present, product, neighbor)
      }
    }
  } by {
    sets_overlap_on_a_difference(present_set, differing, present, neighbor.features, product)
  }
}
