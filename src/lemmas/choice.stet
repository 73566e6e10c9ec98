// Lemmas that compare the choices made from two lists of look-alikes.
part of choice

pub spec fn has_all_of(these: [Neighbor], those: [Neighbor]) -> Bool {
  every neighbor in those {
    any kept in these {
      kept.sku == neighbor.sku and identical(kept.features, neighbor.features)
    }
  }
}

// The same photo wins, in whatever order the photos and the look-alikes are found.
pub proof fn order_never_changes_the_photo(
  product: Features,
  photos: [Photo],
  reordered: [Photo],
  before: [Neighbor],
  after: [Neighbor],
) {
  require every photo in photos {
    any same in reordered { identical(same, photo) }
  }

  require every photo in reordered {
    any same in photos { identical(same, photo) }
  }

  require has_each_once(before), has_each_once(after)
  require has_all_of(after, before), has_all_of(before, after)

  spec first = choose(product, photos, before).photo
  spec second = choose(product, reordered, after).photo
  claim first?.id == second?.id

  if first is some(one) and second is some(other) {
    usefulness_carries_over(one, product, before, after)
    usefulness_carries_over(other, product, after, before)
  }
}

proof fn usefulness_carries_over(
  photo: Photo,
  product: Features,
  before: [Neighbor],
  after: [Neighbor],
) {
  require has_each_once(before), has_all_of(after, before)
  claim usefulness(photo, product, before) <= usefulness(photo, product, after)

  earlier = before.filter(neighbor => shows_difference(photo.shows, product, neighbor))
  later = after.filter(neighbor => shows_difference(photo.shows, product, neighbor))
  prove every neighbor in earlier {
    any kept in later { kept.sku == neighbor.sku }
  }

  pigeonhole(earlier, neighbor => neighbor.sku, later.map(neighbor => neighbor.sku))
}

pub spec fn still_rules_out(choice: Choice, earlier: [Neighbor]) -> Bool {
  opaque
  every neighbor in earlier {
    (any kept in choice.ruled_out { kept.sku == neighbor.sku })
      and every left in choice.unresolved { left.sku != neighbor.sku }
  }
}

// A safe photo either wins and keeps all that was ruled out, or leaves the same photo the winner.
pub proof fn safe_photo_keeps_what_is_ruled_out(
  product: Features,
  photos: [Photo],
  taken: Photo,
  photos_after: [Photo],
  before: [Neighbor],
  after: [Neighbor],
) {
  spec was = choose(product, photos, before)
  spec now = choose(product, photos_after, after)

  require every one in photos {
    every two in photos { one.id != two.id or identical(one, two) }
  }

  require every photo in photos {
    any same in photos_after { identical(same, photo) }
  }

  require every photo in photos_after {
    identical(photo, taken) or any same in photos { identical(same, photo) }
  }

  require has_each_once(before), has_each_once(after)
  require has_all_of(after, before), has_all_of(before, after)
  require is_safe(taken.shows, product, was)

  claim still_rules_out(now, was.ruled_out)

  if was.photo is some(present) and now.photo is some(winner) {
    usefulness_carries_over(present, product, before, after)
    usefulness_carries_over(winner, product, after, before)
    if identical(winner, taken) {
      count_splits(
        before,
        neighbor => is_ruled_out(was.photo, product, neighbor),
        neighbor => shows_difference(taken.shows, product, neighbor),
      )
      prove was.ruled_out.size == usefulness(present, product, before)
      prove usefulness(taken, product, before) >= was.ruled_out.size
    } else {
      prove identical(winner, present)
    }
  }

  prove every neighbor in was.ruled_out { is_ruled_out(now.photo, product, neighbor) }
  ruled_out_stays_listed(product, photos_after, after, was.ruled_out)
}

// The new photo wins just where it settles something, and any other winner rules out as many.
pub proof fn safe_photo_settles_exactly(
  product: Features,
  photos: [Photo],
  taken: Photo,
  photos_after: [Photo],
  before: [Neighbor],
  after: [Neighbor],
) {
  spec was = choose(product, photos, before)
  spec now = choose(product, photos_after, after)

  require any photo in photos_after { identical(photo, taken) }
  require every photo in photos {
    any same in photos_after { identical(same, photo) }
  }

  require every photo in photos_after {
    identical(photo, taken) or any same in photos { identical(same, photo) }
  }

  require has_each_once(before), has_each_once(after)
  require has_all_of(after, before), has_all_of(before, after)
  require is_safe(taken.shows, product, was), is_true_of(taken.shows, product)

  claim now.unresolved.size == was.unresolved.size - confusions_settled(taken.shows, product, was)

  look_alikes_carry_over(before, after)
  look_alikes_carry_over(after, before)
  usefulness_carries_over(taken, product, before, after)
  choice_adds_up(product, photos, before, taken)
  choice_adds_up(product, photos_after, after, taken)
  if was.photo is some(present) { usefulness_carries_over(present, product, before, after) }
  if now.photo is some(winner) { usefulness_carries_over(winner, product, after, before) }

  // The winner is as useful as the better of the old winner and the new photo.
  prove now.ruled_out.size == max(was.ruled_out.size, usefulness(taken, product, before))
}

proof fn choice_adds_up(product: Features, photos: [Photo], neighbors: [Neighbor], rival: Photo) {
  spec made = choose(product, photos, neighbors)
  claim made.ruled_out.size + made.unresolved.size == neighbors.size
  claim made.ruled_out.size
    == if made.photo is some(chosen) { usefulness(chosen, product, neighbors) } else { 0 }
  claim if is_safe(rival.shows, product, made) {
    max(made.ruled_out.size, usefulness(rival, product, neighbors))
      == made.ruled_out.size + confusions_settled(rival.shows, product, made)
  }

  kept = made.ruled_out.count(neighbor => shows_difference(rival.shows, product, neighbor))
  gained = made.unresolved.count(neighbor => shows_difference(rival.shows, product, neighbor))
  prove usefulness(rival, product, neighbors) == kept + gained
  prove (made.ruled_out + made.unresolved).count(
    neighbor => shows_difference(rival.shows, product, neighbor)
  ) == kept + gained
  prove (kept == made.ruled_out.size)
    == every neighbor in made.ruled_out { shows_difference(rival.shows, product, neighbor) }
}

proof fn look_alikes_carry_over(before: [Neighbor], after: [Neighbor]) {
  require has_each_once(before), has_all_of(after, before)
  claim before.size <= after.size

  pigeonhole(before, neighbor => neighbor.sku, after.map(neighbor => neighbor.sku))
}

proof fn ruled_out_stays_listed(
  product: Features,
  photos: [Photo],
  neighbors: [Neighbor],
  earlier: [Neighbor],
) {
  spec now = choose(product, photos, neighbors)

  require has_each_once(neighbors), has_all_of(neighbors, earlier)
  require every neighbor in earlier { is_ruled_out(now.photo, product, neighbor) }

  claim every neighbor in earlier {
    (any kept in now.ruled_out { kept.sku == neighbor.sku })
      and every left in now.unresolved { left.sku != neighbor.sku }
  } by {
    if neighbors.first_where(
      kept => kept.sku == neighbor.sku and identical(kept.features, neighbor.features)
    ) is some(kept) {
      prove is_ruled_out(now.photo, product, kept)
      prove every other in neighbors { other.sku != kept.sku or identical(other, kept) }
    }
  }
}

// Staff may note a photo's features in any order.
pub proof fn order_never_changes_safety(
  shown: Features,
  reordered: Features,
  product: Features,
  choice: Choice,
) {
  require shown == reordered, is_safe(shown, product, choice)
  claim is_safe(reordered, product, choice)

  prove every neighbor: Neighbor {
    shows_difference(shown, product, neighbor) == shows_difference(reordered, product, neighbor)
  }
}

pub proof fn count_splits<T: Exact>(items: [T], is_first: fn(T) -> Bool, counts: fn(T) -> Bool) {
  claim items.count(counts)
    == items.filter(is_first).count(counts) + items.filter(item => not is_first(item)).count(counts)
}
