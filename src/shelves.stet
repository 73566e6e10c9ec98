// Finds what's shelved around a place.
import ./choice { Neighbor, has_each_once }
import ./layout { Centimeters, Position, is_nearby, is_within_reach }
import ./likeness_and_marks { count_as_look_alikes, subject_of }
import ./state { State }

// One product in one bin. Each has its own neighbors, and so its own photo.
pub data Placement { bin: Text, sku: Text }

// The claims' own terms read the stored rows, and use no index.
spec fn is_bin_near(state: State, here: Position, reach: Int, bin: Text) -> Bool {
  state.bins.row(bin) is some(there) and is_within_reach(here, there, reach)
}

// Whether a bin within reach of the placement holds this other product.
pub spec fn is_beside(
  state: State,
  placement: Placement,
  reach: Int,
  bin: Text,
  sku: Text,
) -> Bool {
  sku != placement.sku
    and state.holds(bin, sku)
    and state.bins.row(placement.bin) is some(here)
    and is_bin_near(state, here, reach, bin)
}

// A length of one aisle, at any height and on either side.
pub data Stretch { aisle: Text, from_cm: Int, through_cm: Int }

pub spec fn Stretch.takes_in(self, there: Position) -> Bool {
  there.aisle == @aisle and @from_cm <= there.along_cm <= @through_cm
}

pub spec fn Stretch.surrounds(self, here: Position, reach: Int) -> Bool {
  here.aisle == @aisle and @from_cm + reach <= here.along_cm <= @through_cm - reach
}

fn bins_along(state: State, stretch: Stretch) -> List<Text> {
  claim every bin: Text {
    result.has(bin) == (state.bins.row(bin) is some(there) and stretch.takes_in(there))
  }

  state.bins
    .all_by(it => it.along)
    .from((stretch.aisle, stretch.from_cm))
    .through((stretch.aisle, stretch.through_cm))
    .keys()
}

fn bins_near(state: State, here: Position, reach: Centimeters) -> List<Text> {
  claim every bin: Text { result.has(bin) == is_bin_near(state, here, reach, bin) }

  (from_cm, through_cm) = (here.along_cm - reach, here.along_cm + reach)
  stretch = bins_along(state, Stretch { aisle: here.aisle, from_cm, through_cm })

  // The index leaves out only bins that are out of reach.
  prove every bin: Text {
    if state.bins.row(bin) is some(there)
        and there.aisle == here.aisle
        and here.along_cm - reach <= there.along_cm <= here.along_cm + reach {
      stretch.has(bin)
    }
  }

  prove every bin: Text {
    if state.bins.row(bin) is some(there) and is_within_reach(here, there, reach) {
      is_nearby(here, there, reach) and stretch.has(bin)
    }
  }

  stretch.filter(bin => is_nearby(here, state.position_of(bin), reach))
}

// In order along the aisle, and then by bin and SKU.
pub fn stock_near(state: State, here: Position, reach: Centimeters) -> List<Placement> {
  claim every other: Placement {
    result.has(other)
      == (state.holds(other.bin, other.sku) and is_bin_near(state, here, reach, other.bin))
  }

  stock_in(state, bins_near(state, here, reach))
}

fn stock_in(state: State, bins: [Text]) -> List<Placement> {
  claim every other: Placement {
    result.has(other) == (state.holds(other.bin, other.sku) and bins.has(other.bin))
  }

  bins.flat_map(bin => state.skus_in(bin).map(sku => Placement { bin, sku }))
}

// The look-alikes that are shelved nearby, apart from any whose mark with this one takes effect.
pub fn unmarked_look_alikes(
  state: State,
  placement: Placement,
  reach: Centimeters,
) -> List<Neighbor> {
  claim identical(
    result,
    products_beside(state, placement, reach)
      .filter(neighbor => count_as_look_alikes(state, placement.sku, neighbor.sku)),
  )

  claim every neighbor in result {
    state.products.row(neighbor.sku) is some(product)
      and identical(neighbor.features, product.features)
  }

  claim has_each_once(result)

  subject = subject_of(state, placement.sku)
  var neighbors = products_beside(state, placement, reach)
  neighbors.retain(neighbor => subject.counts_as_look_alike(neighbor.sku, neighbor.features))
  neighbors
}

// Lists each other product once, however many nearby bins it's in.
fn products_beside(state: State, placement: Placement, reach: Centimeters) -> List<Neighbor> {
  // It finds every product that's shelved nearby.
  claim every other: Placement {
    if is_beside(state, placement, reach, other.bin, other.sku) {
      any neighbor in result { neighbor.sku == other.sku and neighbor.bins.has(other.bin) }
    }
  }

  // It finds no other, and describes each as the catalog does.
  claim every neighbor in result {
    state.products.row(neighbor.sku) is some(product)
      and neighbor.name == product.name
      and identical(neighbor.features, product.features)
  }

  claim every neighbor in result {
    neighbor.bins.size > 0
      and every bin in neighbor.bins { is_beside(state, placement, reach, bin, neighbor.sku) }
  }

  claim has_each_once(result)

  var bins_by_sku = Map<Text, List<Text>>()
  nearby = stock_near(state, state.position_of(placement.bin), reach)
  for at, other in nearby {
    invariant every seen in nearby[..at] {
      seen.sku == placement.sku or (bins_by_sku.get(seen.sku) is some(bins) and bins.has(seen.bin))
    }

    invariant every sku, bins in bins_by_sku {
      bins.size > 0 and every bin in bins { is_beside(state, placement, reach, bin, sku) }
    }

    if other.sku != placement.sku { bins_by_sku.get_or_insert(other.sku, []).push(other.bin) }
  }

  bins_by_sku.map((sku, bins) => {
    product = state.stocked_product(sku)
    Neighbor { sku, name: product.name, features: product.features, bins }
  })
}

// It takes in all that's within reach. It's rounded outward, so that bins close together share one.
pub fn stretch_around(here: Position, reach: Centimeters) -> Stretch {
  claim result.surrounds(here, reach)

  start = here.along_cm - here.along_cm % (reach + 1)
  Stretch { aisle: here.aisle, from_cm: start - reach, through_cm: start + 2 * reach }
}

// Where the product's other bins are, by the stretch around them.
pub fn other_positions(
  state: State,
  placement: Placement,
  reach: Centimeters,
) -> Map<Stretch, List<Position>> {
  claim every bin: Text {
    if bin != placement.bin and state.holds(bin, placement.sku) {
      state.bins.row(bin) is some(here)
        and any stretch, ours in result { ours.has(here) and stretch.surrounds(here, reach) }
    }
  }

  bins = state.bins_holding(placement.sku).filter(bin => bin != placement.bin)
  by_stretch(bins.map(bin => state.position_of(bin)), reach)
}

fn by_stretch(positions: [Position], reach: Centimeters) -> Map<Stretch, List<Position>> {
  claim every here in positions {
    any stretch, ours in result { ours.has(here) and stretch.surrounds(here, reach) }
  }

  positions.group_by(here => stretch_around(here, reach))
}

pub spec fn is_stocked_at(state: State, sku: Text, there: Position) -> Bool {
  any bin: Text { state.holds(bin, sku) and state.bins.row(bin) == some(there) }
}

// Where each product is in the stretch, by its SKU.
pub fn stock_along(state: State, stretch: Stretch) -> Map<Text, List<Position>> {
  claim every other: Placement {
    if state.holds(other.bin, other.sku)
        and state.bins.row(other.bin) is some(there)
        and stretch.takes_in(there) {
      result.get(other.sku) is some(found) and found.has(there)
    }
  }

  claim every sku, found in result {
    every there in found { is_stocked_at(state, sku, there) }
  }

  var positions = Map<Text, List<Position>>()
  stock = stock_in(state, bins_along(state, stretch))
  for at, other in stock {
    invariant every seen in stock[..at] {
      state.bins.row(seen.bin) is some(there)
        and positions.get(seen.sku) is some(found)
        and found.has(there)
    }

    positions.get_or_insert(other.sku, []).push(state.position_of(other.bin))
  }

  positions
}

// How many placements are in the stretches around the product's other bins.
pub fn count_stock_elsewhere(state: State, placement: Placement, reach: Centimeters) -> Int {
  other_positions(state, placement, reach)
    .keys()
    .sum(stretch => bins_along(state, stretch).sum(bin => state.stock.count_under(bin)))
}
