// What a new photo could undo in the other bins that hold its product.
//
// Calling `neighbors_of` and `choose` for each of them would read a crowded cabinet once for every
// bin in it. So bins share the reading of their stretch, and each product is only compared once.
import ./choice { Photo, is_current, rank }
import ./feature_sets { FeatureSet, differing_set, overlap, shown_set }
import ./features { Features, look_alike }
import ./layout { Centimeters, Position, is_nearby }
import ./shelves { Placement, other_positions, stock_along }
import ./state { State }

// A bin's look-alikes, each as just the features that it differs on.
type Crowd = List<FeatureSet>

// The choice that's made in another bin. `present` is what its photo shows.
pub data OtherBin { present: Features, ruled_out: Crowd, unresolved: Crowd }

// A photo is safe if it rules out all that the present one does, or so few that it won't be chosen.
// A tie isn't enough, since it might be the smaller file.
fn OtherBin.is_safe_from(self, shown: FeatureSet) -> Bool {
  kept = count_ruled_out(shown, @ruled_out)
  kept == @ruled_out.size or kept + count_ruled_out(shown, @unresolved) < @ruled_out.size
}

fn count_ruled_out(shown: FeatureSet, crowd: Crowd) -> Int {
  crowd.count(differing => overlap(shown, differing))
}

// Finds a bin where a photo of these features isn't safe.
pub fn first_at_risk(others: [OtherBin], shows: Features, product: Features) -> read OtherBin? {
  shown = shown_set(shows, product)
  others.first_where(other => not other.is_safe_from(shown))
}

// Bins with the same crowd are listed once. With no photo, they have nothing to lose.
pub fn other_bins_of(state: State, placement: Placement, reach: Centimeters) -> List<OtherBin> {
  product = state.stocked_product(placement.sku).features
  photos = state.photos_of(placement.sku)
    .filter(photo => is_current(photo.shows, product))
    .map(photo => Candidate { photo, shown: shown_set(photo.shows, product) })

  if photos.is_empty() { return [] }
  other_crowds(state, placement, reach, product).filter_map(crowd => choice_for(crowd, photos))
}

data Candidate { photo: Photo, shown: FeatureSet }

fn choice_for(crowd: Crowd, candidates: [Candidate]) -> OtherBin? {
  best = try candidates.min_by(each => rank(each.photo, count_ruled_out(each.shown, crowd)))
  OtherBin {
    present: best.photo.shows,
    ruled_out: crowd.filter(differing => overlap(best.shown, differing)),
    unresolved: crowd.filter(differing => not overlap(best.shown, differing)),
  }
}

// A look-alike, and where it is in one stretch.
data Shelved { sku: Text, differing: FeatureSet, positions: List<Position> }

fn other_crowds(
  state: State,
  placement: Placement,
  reach: Centimeters,
  product: Features,
) -> Set<Crowd> {
  var crowds = Set<Crowd>(), compared = Map<Text, FeatureSet?>()
  for stretch, ours in other_positions(state, placement, reach) {
    var look_alikes = List<Shelved>()
    for sku, positions in stock_along(state, stretch) {
      if sku != placement.sku
          and compared.get_or_insert_by(sku, () => compare(state, sku, product))
            is some(differing) {
        look_alikes.push(Shelved { sku, differing, positions })
      }
    }

    for here in ours { crowds.add(crowd_at(here, reach, look_alikes)) }
  }

  crowds
}

// Returns none if it isn't a look-alike.
fn compare(state: State, sku: Str, product: Features) -> FeatureSet? {
  theirs = state.stocked_product(sku).features
  if look_alike(product, theirs) { differing_set(theirs, product) } else { none }
}

fn crowd_at(here: Position, reach: Centimeters, look_alikes: [Shelved]) -> Crowd {
  look_alikes.filter_map(shelved => {
    is_near = shelved.positions.any(there => is_nearby(here, there, reach))
    if is_near { shelved.differing } else { none }
  })
}
