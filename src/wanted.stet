// Works out which new photos would settle the confusions that a choice leaves.
//
// A scanner shows just one picture, so a photo of the missing feature alone would only trade one
// confusion for another. Each photo that's asked for also does all that the present one does.
// Once it's taken, it competes in all of the product's bins, so it has to be safe in each.
part lemmas/wanted

import ./bin_choices { BinChoice, first_at_risk, is_safe_in_all }
import ./choice {
  Choice, Neighbor, current_photo_shows_differences, has_each_once, is_ruled_out, rules_out,
  shows_difference, some_photo_could_settle,
}
import ./features { Features, contradicts, is_true_of }

// `settles` has the SKUs of the unresolved look-alikes that it would rule out.
pub data WantedPhoto { shows: Features, settles: List<Text> }

// The photos are alternatives, with the best first. That one settles all that a photo can. It may
// not be possible to take, so the rest each add just one feature to those of the present photo,
// apart from any that they need to be safe.
pub fn wanted_photos(product: Features, choice: Choice, others: [BinChoice]) -> List<WantedPhoto> {
  proved require every neighbor in choice.ruled_out {
    choice.photo is some(photo) and shows_difference(photo.shows, product, neighbor)
  }

  claim every wanted in result { is_worth_taking(wanted, product, choice) }
  claim every wanted in result { is_safe_in_all(others, wanted.shows, product) }

  // One of the photos settles every confusion that any photo could, so none is left off the list.
  claim if choice.unresolved.any(neighbor => some_photo_could_settle(product, neighbor)) {
    any wanted in result { settles_all_it_could(wanted.settles, product, choice) }
  }

  // The first settles the most.
  claim every wanted in result { wanted.settles.size <= result[0].settles.size }

  var photos = List<WantedPhoto>()
  originals = wanted_here(product, choice)
  for at, wanted in originals {
    invariant every original in originals[..at] {
      if settles_all_it_could(original.settles, product, choice) {
        any photo in photos { settles_all_it_could(photo.settles, product, choice) }
      }
    }

    photos.push_unique(made_safe(wanted, product, choice, others))
  }

  photos.sort_by(photo => (-photo.settles.size, photo.shows.size))
  photos
}

// What would be wanted if the product were in no other bin.
fn wanted_here(product: Features, choice: Choice) -> List<WantedPhoto> {
  proved require every neighbor in choice.ruled_out {
    choice.photo is some(photo) and shows_difference(photo.shows, product, neighbor)
  }

  claim every wanted in result { is_worth_taking(wanted, product, choice) }
  claim if choice.unresolved.any(neighbor => some_photo_could_settle(product, neighbor)) {
    any wanted in result { settles_all_it_could(wanted.settles, product, choice) }
  }

  present = choice.photo?.shows else Features()
  var photos = product.keys().filter_map(added => {
    proposal(with_features(present, [added], product), product, choice)
  })

  // A photo of all the product's features settles all that any could.
  if proposal(product, product, choice) is some(complete)
      and photos.all(photo => photo.settles != complete.settles) {
    photos.push(complete)
  }

  prove if proposal(product, product, choice) is some(best) {
    settles_all_it_could(best.settles, product, choice)
      and any photo in photos { photo.settles == best.settles }
  }

  photos
}

// An unsafe photo takes on the features of the one that it might displace. That can make it a
// contender in yet another bin, but each round adds a feature, and a photo of them all is safe.
fn made_safe(
  wanted: WantedPhoto,
  product: Features,
  choice: Choice,
  others: [BinChoice],
) -> WantedPhoto {
  proved require is_worth_taking(wanted, product, choice)

  claim is_worth_taking(result, product, choice) and is_safe_in_all(others, result.shows, product)
  claim every sku in wanted.settles { result.settles.has(sku) }

  if first_at_risk(others, wanted.shows, product) is none { return wanted }
  var grown = copy wanted.shows
  while first_at_risk(others, grown, product) is some(other) {
    invariant every neighbor: Neighbor {
      if shows_difference(wanted.shows, product, neighbor) {
        shows_difference(grown, product, neighbor)
      }
    }

    grown = with_features(grown, other.present.keys(), product)
  }

  proposal(grown, product, choice, others) else panic("more features never settle less")
}

// It's of the product as it is, settles what it says it does, and brings back no confusion.
spec fn is_worth_taking(wanted: WantedPhoto, product: Features, choice: Choice) -> Bool {
  is_true_of(wanted.shows, product)
    and wanted.settles.size > 0
    and lists_what_it_settles(wanted, product, choice)
    and (every sku in wanted.settles {
      any neighbor in choice.unresolved {
        neighbor.sku == sku and shows_difference(wanted.shows, product, neighbor)
      }
    })
    and every neighbor in choice.ruled_out { shows_difference(wanted.shows, product, neighbor) }
}

spec fn lists_what_it_settles(wanted: WantedPhoto, product: Features, choice: Choice) -> Bool {
  opaque
  wanted.settles.size
      == choice.unresolved.count(neighbor => shows_difference(wanted.shows, product, neighbor))
    and every neighbor in choice.unresolved {
      if shows_difference(wanted.shows, product, neighbor) { wanted.settles.has(neighbor.sku) }
    }
}

pub spec fn settles_all_it_could(settles: [Text], product: Features, choice: Choice) -> Bool {
  every neighbor in choice.unresolved {
    if some_photo_could_settle(product, neighbor) { settles.has(neighbor.sku) }
  }
}

fn with_features(shown: Features, added: [Text], product: Features) -> Features {
  claim is_true_of(result, product)
  claim every name, _ in product { result.has(name) == (added.has(name) or shown.has(name)) }
  claim every neighbor: Neighbor {
    if shows_difference(shown, product, neighbor) { shows_difference(result, product, neighbor) }
  }

  product.filter((name, _) => added.has(name) or shown.has(name))
}

// Returns none if a photo of these features would settle nothing.
fn proposal(
  features: Features,
  product: Features,
  choice: Choice,
  others: [BinChoice] = [],
) -> WantedPhoto? {
  claim if result is some(wanted) and is_safe_in_all(others, features, product) {
    is_safe_in_all(others, wanted.shows, product)
  }

  claim if result is some(wanted)
      and is_true_of(features, product)
      and (every neighbor in choice.ruled_out { shows_difference(features, product, neighbor) }) {
    is_worth_taking(wanted, product, choice)
  }

  claim every neighbor in choice.unresolved {
    if rules_out(features, neighbor) { result is some(wanted) and wanted.settles.has(neighbor.sku) }
  }

  settles = choice.unresolved.filter_map(neighbor => {
    if rules_out(features, neighbor) { copy neighbor.sku } else { none }
  })

  if settles.is_empty() { return none }
  wanted = WantedPhoto { shows: without_needless(features, product, choice, others), settles }
  prove if is_true_of(features, product) { lists_what_it_settles(wanted, product, choice) } by {
    current_photo_shows_differences(wanted.shows, product, choice.unresolved)
  }

  wanted
}

// Drops each feature that the others make up for, starting with those that rule out the fewest.
// One that's only kept for safety is tried again, since a weaker photo may be safe without it.
fn without_needless(
  features: Features,
  product: Features,
  choice: Choice,
  others: [BinChoice],
) -> Features {
  claim stands_in_for(result, features, choice)
  claim identical(result, features) or is_safe_in_all(others, result, product)

  var needed = copy features
  var to_try =
    features.entry_list().sorted_by(entry => count_ruled_out(entry.key, entry.value, choice))
  loop {
    invariant stands_in_for(needed, features, choice)
    invariant every each in to_try { features.get(each.key) == some(each.value) }

    size_before = needed.size
    for entry in replace(edit to_try, []) {
      invariant stands_in_for(needed, features, choice)

      rest = needed.filter((name, _) => name != entry.key)
      if makes_up_for(rest, entry.key, entry.value, choice.ruled_out)
          and makes_up_for(rest, entry.key, entry.value, choice.unresolved) {
        if first_at_risk(others, rest, product) is none {
          needed = rest
        } else {
          to_try.push(entry)
        }
      }
    }

    if needed.size == size_before { return needed }
  }
}

spec fn stands_in_for(fewer: Features, features: Features, choice: Choice) -> Bool {
  is_true_of(fewer, features)
    and (every neighbor in choice.ruled_out {
      rules_out(fewer, neighbor) == rules_out(features, neighbor)
    })
    and (every neighbor in choice.unresolved {
      rules_out(fewer, neighbor) == rules_out(features, neighbor)
    })
}

fn count_ruled_out(name: Str, value: Str, choice: Choice) -> Int {
  choice.ruled_out.count(neighbor => contradicts(neighbor.features, name, value))
    + choice.unresolved.count(neighbor => contradicts(neighbor.features, name, value))
}

// Whether `rest` rules out every neighbor that this one feature does.
fn makes_up_for(rest: Features, name: Str, value: Str, neighbors: [Neighbor]) -> Bool {
  neighbors.all(
    neighbor => not contradicts(neighbor.features, name, value) or rules_out(rest, neighbor)
  )
}
