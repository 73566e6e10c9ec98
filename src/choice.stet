// Chooses the one photo that a picker sees.
part lemmas/choice

import ./features { Features, contradicts, differ_on, is_subset, is_true_of }

pub data Photo {
  id: Text,  // A later upload has a greater id.
  bytes: Size,
  shows: Features,  // The values are those that the product had when staff noted them.
}

// Another product, and the nearby bins that it's in.
pub data Neighbor { sku: Text, name: Text, features: Features, bins: List<Text> }

// Each look-alike is in just one of the lists.
pub data Choice { photo: Photo?, ruled_out: List<Neighbor>, unresolved: List<Neighbor> }

// The claims' own terms, which share no code with what they judge.
pub spec fn shows_difference(shown: Features, product: Features, neighbor: Neighbor) -> Bool {
  any name, _ in shown { differ_on(name, product, neighbor.features) }
}

// The two have a recorded difference, so a photo of all the product's features would show it.
pub spec fn some_photo_could_settle(product: Features, neighbor: Neighbor) -> Bool {
  shows_difference(product, product, neighbor)
}

pub spec fn is_ruled_out(photo: Photo?, product: Features, neighbor: Neighbor) -> Bool {
  photo is some(chosen) and shows_difference(chosen.shows, product, neighbor)
}

pub spec fn usefulness(photo: Photo, product: Features, look_alikes: [Neighbor]) -> Int {
  look_alikes.count(neighbor => shows_difference(photo.shows, product, neighbor))
}

// A photo of these features rules out all that the present one does, or else fewer look-alikes.
pub spec fn is_safe(shown: Features, product: Features, choice: Choice) -> Bool {
  (every neighbor in choice.ruled_out { shows_difference(shown, product, neighbor) })
    or (choice.ruled_out + choice.unresolved).count(
      neighbor => shows_difference(shown, product, neighbor)
    ) < choice.ruled_out.size
}

// How many confusions a safe photo settles. One that would lose any that's ruled out isn't chosen.
pub spec fn confusions_settled(shown: Features, product: Features, choice: Choice) -> Int {
  if (every neighbor in choice.ruled_out { shows_difference(shown, product, neighbor) }) {
    choice.unresolved.count(neighbor => shows_difference(shown, product, neighbor))
  } else {
    0
  }
}

pub spec fn has_each_once(neighbors: [Neighbor]) -> Bool {
  neighbors.all_distinct(neighbor => neighbor.sku)
}

// Whether the product still looks as it does in this photo.
pub fn Photo.is_current(self, product: Features) -> Bool { is_subset(@shows, product) }

pub fn rules_out(shown: Features, neighbor: Neighbor) -> Bool {
  shown.any((name, value) => contradicts(neighbor.features, name, value))
}

// `rules_out` needn't look at the product, since a current photo has the product's values.
pub proof fn current_photo_shows_differences(
  shown: Features,
  product: Features,
  neighbors: [Neighbor],
) {
  require is_true_of(shown, product)
  claim every neighbor in neighbors {
    rules_out(shown, neighbor) == shows_difference(shown, product, neighbor)
  }
}

// The photo with the lowest rank is chosen.
pub fn rank(photo: Photo, ruled_out: Size) -> (Int, Size, Str) {
  (-ruled_out, photo.bytes, photo.id)
}

pub fn choose(product: Features, photos: [Photo], look_alikes: [Neighbor]) -> Choice {
  // There's a photo whenever one shows the product as it is, and it's never one that doesn't.
  claim (result.photo is none) == (every photo in photos { not is_true_of(photo.shows, product) })
  claim if result.photo is some(chosen) {
    is_true_of(chosen.shows, product) and any photo in photos { identical(photo, chosen) }
  }

  // It rules out the most. A tie goes to the smaller photo, and then to the earlier.
  claim if result.photo is some(chosen) {
    every other in photos {
      if is_true_of(other.shows, product) {
        lead = usefulness(chosen, product, look_alikes) - usefulness(other, product, look_alikes)
        lead > 0
          or (lead == 0 and chosen.bytes < other.bytes)
          or (lead == 0 and chosen.bytes == other.bytes and chosen.id <= other.id)
      }
    }
  }

  // A picker is never reassured about a neighbor that would look the same in the photo.
  claim every neighbor in result.ruled_out {
    result.photo is some(chosen) and shows_difference(chosen.shows, product, neighbor)
  }

  // They're told of each look-alike that it does rule out, and of no other product.
  claim identical(
    result.ruled_out,
    look_alikes.filter(neighbor => is_ruled_out(result.photo, product, neighbor)),
  )

  // No other photo of the product as it is could have made that list longer.
  claim every photo in photos {
    if is_true_of(photo.shows, product) {
      usefulness(photo, product, look_alikes) <= result.ruled_out.size
    }
  }

  // They're warned of every other look-alike, and of nothing else.
  claim identical(
    result.unresolved,
    look_alikes.filter(neighbor => not is_ruled_out(result.photo, product, neighbor)),
  )

  // That includes any neighbor whose recorded features are all true of the product too.
  claim every neighbor in look_alikes {
    if not neighbor.features.is_empty() and is_true_of(neighbor.features, product) {
      result.unresolved.has(neighbor)
    }
  }

  current = photos.filter(photo => photo.is_current(product))
  prove every photo in current {
    look_alikes.count(neighbor => rules_out(photo.shows, neighbor))
      == usefulness(photo, product, look_alikes)
  } by {
    current_photo_shows_differences(photo.shows, product, look_alikes)
  }

  best: read Photo? = current.min_by(photo => {
    rank(photo, look_alikes.count(neighbor => rules_out(photo.shows, neighbor)))
  })

  // With no photo, nothing is ruled out.
  shown = best?.shows else Features()
  proof current_photo_shows_differences(shown, product, look_alikes)
  Choice {
    photo: best,
    ruled_out: look_alikes.filter(neighbor => rules_out(shown, neighbor)),
    unresolved: look_alikes.filter(neighbor => not rules_out(shown, neighbor)),
  }
}
