// Finds what's shelved around a place.
import ./choice { Neighbor }
import ./layout { Centimeters, Position, is_nearby }
import ./state { State }

// One product in one bin. Each has its own neighbors, and so its own photo.
pub data Placement { bin: Text, sku: Text }

fn bins_near(state: State, here: Position, reach: Centimeters) -> List<Text> {
  stretch = state.bins
    .all_by(it => it.along)
    .from((here.aisle, here.along_cm - reach))
    .through((here.aisle, here.along_cm + reach))

  stretch.keys().filter(bin => is_nearby(here, state.position_of(bin), reach))
}

// In order along the aisle, and then by bin and SKU.
pub fn stock_near(state: State, here: Position, reach: Centimeters) -> List<Placement> {
  bins_near(state, here, reach)
    .flat_map(bin => state.skus_in(bin).map(sku => Placement { bin, sku }))
}

// Lists each other product once, however many nearby bins it's in.
pub fn neighbors_of(state: State, placement: Placement, reach: Centimeters) -> List<Neighbor> {
  var bins_by_sku = Map<Text, List<Text>>()
  for other in stock_near(state, state.position_of(placement.bin), reach) {
    if other.sku != placement.sku { bins_by_sku.get_or_insert(other.sku, []).push(other.bin) }
  }

  bins_by_sku.map((sku, bins) => {
    product = state.stocked_product(sku)
    Neighbor { sku, name: product.name, features: product.features, bins }
  })
}
