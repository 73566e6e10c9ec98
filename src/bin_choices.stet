// The choice of photo in many of one product's bins at once, which says what a new photo would
// settle there, or could undo. A wanted photo needs the other bins, and a shot needs them all.
//
// Calling `unmarked_look_alikes` and `choose` for each would read a crowded cabinet once for every
// bin in it. So bins share the reading of their stretch, and each product is only compared once.
part lemmas/bin_choices

import ./choice {
  Choice, Neighbor, Photo, choose, confusions_settled, count_splits, has_each_once, is_ruled_out,
  is_safe, rank, shows_difference, usefulness,
}
import ./feature_sets {
  FeatureSet, differing_set, is_differing_set, is_shown_set, overlap, sets_overlap_on_a_difference,
  shown_set,
}
import ./features { Features, is_true_of }
import ./layout { Centimeters, Position, is_nearby, is_within_reach }
import ./likeness_and_marks { Subject, count_as_look_alikes, subject_of }
import ./shelves {
  Placement, Stretch, is_beside, is_stocked_at, other_positions, stock_along, stretch_around,
  unmarked_look_alikes,
}
import ./state { State }

// A bin's look-alikes, each as just the features that it differs on.
type Crowd = List<FeatureSet>

// The choice that's made in one bin. `present` is what its photo shows.
pub data BinChoice { present: Features, ruled_out: Crowd, unresolved: Crowd }

// A photo is safe if it rules out all that the present one does, or so few that it won't be chosen.
// A tie isn't enough, since it might be the smaller file.
pub fn BinChoice.is_safe_from(self, shown: FeatureSet) -> Bool {
  kept = count_ruled_out(shown, @ruled_out)
  kept == @ruled_out.size or kept + count_ruled_out(shown, @unresolved) < @ruled_out.size
}

// How many confusions a safe photo settles. If it loses any that's ruled out now, it isn't chosen.
pub fn BinChoice.settled_by(self, shown: FeatureSet) -> Int {
  keeps_all = count_ruled_out(shown, @ruled_out) == @ruled_out.size
  if keeps_all { count_ruled_out(shown, @unresolved) } else { 0 }
}

fn count_ruled_out(shown: FeatureSet, crowd: Crowd) -> Int {
  crowd.count(differing => overlap(shown, differing))
}

pub spec fn is_safe_in_all(others: [BinChoice], shows: Features, product: Features) -> Bool {
  opaque
  any shown: FeatureSet {
    is_shown_set(shown, shows, product) and every other in others { other.is_safe_from(shown) }
  }
}

// Finds a bin where a photo of these features isn't safe.
pub fn first_at_risk(others: [BinChoice], shows: Features, product: Features) -> read BinChoice? {
  claim if result is none { is_safe_in_all(others, shows, product) }

  shown = shown_set(shows, product)
  others.first_where(other => not other.is_safe_from(shown))
}

// Bins with the same crowd are listed once. With no photo, they have nothing to lose.
pub fn other_bins_of(state: State, placement: Placement, reach: Centimeters) -> List<BinChoice> {
  subject = subject_of(state, placement.sku)
  candidates = candidates_among(state.photos_of(placement.sku), subject.features)
  if candidates.is_empty() { return [] }
  other_crowds(state, placement, reach, subject).map(crowd => choice_for(crowd, candidates))
}

// The choice in each of the product's bins, in order of their names. A shot says what it settles in
// each, so none is left out. That order may come back to a stretch, so the survey keeps them all.
pub fn choices_by_bin(state: State, sku: Str, reach: Centimeters) -> Map<Text, BinChoice> {
  claim result.keys() == state.bins_holding(sku)
  claim every bin: Text { result.has(bin) == state.holds(bin, sku) }
  claim state.products.row(sku) is some(stored) and every bin, told in result {
    is_choice_in(told, state, Placement { bin, sku }, reach, stored.features, state.photos_of(sku))
  }

  subject = subject_of(state, sku)
  product = subject.features
  photos = state.photos_of(sku)
  candidates = candidates_among(photos, product)
  bins = state.bins_holding(sku)
  var choices = Map<Text, BinChoice>()
  var survey = Survey {}
  for at, bin in bins {
    invariant choices.keys() == bins[..at] and survey.is_true_to(state, subject)
    invariant every done, told in choices {
      is_choice_in(told, state, Placement { bin: done, sku }, reach, product, photos)
    }

    choice = choice_for(survey.crowd_at(state, subject, state.position_of(bin), reach), candidates)
    prove is_choice_in(choice, state, Placement { bin, sku }, reach, product, photos)
    choices[bin] = choice
  }

  choices
}

// A photo that isn't outdated.
data Candidate { photo: Photo, shown: FeatureSet }

fn candidates_among(photos: [Photo], product: Features) -> List<Candidate> {
  claim are_current_photos(result, photos, product)

  photos
    .filter(photo => photo.is_current(product))
    .map(photo => Candidate { photo, shown: shown_set(photo.shows, product) })
}

// With no photo, the whole crowd is unresolved.
fn choice_for(crowd: Crowd, candidates: [Candidate]) -> BinChoice {
  claim is_split_of(result, crowd, candidates)

  best = candidates.min_by(each => rank(each.photo, count_ruled_out(each.shown, crowd)))
    else return BinChoice { present: Features(), ruled_out: [], unresolved: crowd }
  BinChoice {
    present: best.photo.shows,
    ruled_out: crowd.filter(differing => overlap(best.shown, differing)),
    unresolved: crowd.filter(differing => not overlap(best.shown, differing)),
  }
}

// A wanted photo only has to be safe, so this needs each different crowd just once, with no names.
// That lets it finish one stretch before the next, and hold just one at a time.
fn other_crowds(
  state: State,
  placement: Placement,
  reach: Centimeters,
  subject: Subject,
) -> Set<Crowd> {
  proved require subject.sku == placement.sku, subject.is_as_stored(state)

  spec product = subject.features
  claim every bin: Text {
    if bin != placement.bin and state.holds(bin, placement.sku) {
      state.bins.row(bin) is some(here)
        and has_crowd_at(result, state, here, reach, placement.sku, product)
    }
  }

  var crowds = Set<Crowd>(), survey = Survey {}
  groups = other_positions(state, placement, reach)
  for _, ours in groups {
    invariant survey.is_true_to(state, subject)
    invariant every done, positions in groups {
      _rest.has(done) or has_crowds_at(crowds, state, positions, reach, placement.sku, product)
    }

    spec earlier = crowds
    for at, here in ours {
      invariant survey.is_true_to(state, subject)
      invariant every crowd in earlier { crowds.has(crowd) }
      invariant has_crowds_at(crowds, state, ours[..at], reach, placement.sku, product)

      crowds.add(survey.crowd_at(state, subject, here, reach))
    }

    survey.stretches.clear()
  }

  crowds
}

// A look-alike, and where it is in one stretch.
data Shelved { sku: Text, differing: FeatureSet, positions: List<Position> }

// What's been found so far around one product's bins, so that it isn't worked out again.
data Survey {
  compared: Map<Text, FeatureSet?> = Map(),  // what `compare` gave for each SKU
  stretches: Map<Stretch, List<Shelved>> = Map(),
}

fn Survey.crowd_at(
  edit self,
  state: State,
  subject: Subject,
  here: Position,
  reach: Centimeters,
) -> Crowd {
  proved require subject.is_as_stored(state), @is_true_to(state, subject)

  claim @is_true_to(state, subject)
  claim is_crowd_at(result, state, here, reach, subject.sku, subject.features)

  stretch = stretch_around(here, reach)
  if not @stretches.has(stretch) {
    @stretches[stretch] = look_alikes_along(state, stretch, subject, edit @compared)
  }

  crowd_among(@stretches[stretch], here, reach)
}

fn look_alikes_along(
  state: State,
  stretch: Stretch,
  subject: Subject,
  edit compared: Map<Text, FeatureSet?>,
) -> List<Shelved> {
  proved require subject.is_as_stored(state), are_comparisons(compared, state, subject)

  claim are_comparisons(compared, state, subject)
  claim are_look_alikes_along(result, state, stretch, subject.sku, subject.features)

  stock = stock_along(state, stretch)
  for sku, _ in stock {
    invariant are_comparisons(compared, state, subject)
    invariant every seen, _ in stock { _rest.has(seen) or compared.has(seen) }

    if not compared.has(sku) { compared[sku] = compare(state, sku, subject) }
  }

  stock.filter_map((sku, positions) => {
    if sku == subject.sku { none } else { Shelved { sku, differing: try compared[sku], positions } }
  })
}

// Returns none if it isn't a look-alike.
fn compare(state: State, sku: Str, subject: Subject) -> FeatureSet? {
  proved require subject.is_as_stored(state)

  claim is_comparison(result, state, sku, subject.sku, subject.features)

  theirs = state.stocked_product(sku).features
  if not subject.counts_as_look_alike(sku, theirs) { return none }
  differing_set(theirs, subject.features)
}

fn crowd_among(look_alikes: [Shelved], here: Position, reach: Centimeters) -> Crowd {
  claim result == those_near(look_alikes, here, reach).map(shelved => shelved.differing)

  look_alikes.filter_map(shelved => {
    is_near = shelved.positions.any(there => is_nearby(here, there, reach))
    if is_near { shelved.differing } else { none }
  })
}
