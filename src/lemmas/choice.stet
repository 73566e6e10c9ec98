// Lemmas that compare the choices made from two lists of neighbors.
part of choice

pub spec fn has_look_alikes_of(these: [Neighbor], those: [Neighbor], product: Features) -> Bool {
  every neighbor in those {
    if look_alike(product, neighbor.features) {
      any kept in these {
        kept.sku == neighbor.sku and identical(kept.features, neighbor.features)
      }
    }
  }
}

// The same photo wins, in whatever order the photos and the look-alikes are found.
pub proof fn order_never_changes_the_photo(
  product: Features,
  photos: [Photo],
  reordered: [Photo],
  before: [Neighbor],
  after: [Neighbor],
) {
  require every photo in photos {
    any same in reordered { identical(same, photo) }
  }

  require every photo in reordered {
    any same in photos { identical(same, photo) }
  }

  require has_each_once(before), has_each_once(after)
  require has_look_alikes_of(after, before, product), has_look_alikes_of(before, after, product)

  spec first = choose(product, photos, before).photo
  spec second = choose(product, reordered, after).photo
  claim first?.id == second?.id

  if first is some(one) and second is some(other) {
    usefulness_carries_over(one, product, before, after)
    usefulness_carries_over(other, product, after, before)
  }
}

proof fn usefulness_carries_over(
  photo: Photo,
  product: Features,
  before: [Neighbor],
  after: [Neighbor],
) {
  require has_each_once(before), has_look_alikes_of(after, before, product)
  claim usefulness(photo, product, before) <= usefulness(photo, product, after)

  alike_before = before.filter(neighbor => look_alike(product, neighbor.features))
  alike_after = after.filter(neighbor => look_alike(product, neighbor.features))
  earlier = alike_before.filter(neighbor => shows_difference(photo.shows, product, neighbor))
  later = alike_after.filter(neighbor => shows_difference(photo.shows, product, neighbor))
  prove has_each_once(alike_before)
  prove has_each_once(earlier)
  prove every neighbor in alike_before {
    any kept in alike_after {
      kept.sku == neighbor.sku and identical(kept.features, neighbor.features)
    }
  }

  prove every neighbor in earlier {
    any kept in later { kept.sku == neighbor.sku }
  }

  pigeonhole(earlier, neighbor => neighbor.sku, later.map(neighbor => neighbor.sku))
}
