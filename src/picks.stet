// What a picker's scanner is told about a product in a bin.
part answer_rules, lemmas/picks

import error
import json { Json }
import server/http { Request, SignedIn }
import server/verbs { Verbs }
import ./bin_choices { BinChoice, other_bins_of, other_bins_tell_what_is_safe }
import ./choice {
  Choice, Neighbor, Photo, choose, confusions_settled, has_all_of, has_each_once, is_ruled_out,
  is_safe, order_never_changes_safety, order_never_changes_the_photo, rules_out,
  safe_photo_keeps_what_is_ruled_out, safe_photo_settles_exactly, shows_difference,
  some_photo_could_settle, still_rules_out, usefulness,
}
import ./features { Features, differ_on, differences, features_look_alike, is_true_of }
import ./layout { Centimeters }
import ./likeness_and_marks { count_as_look_alikes }
import ./names { Code }
import ./photos { PhotoView }
import ./reach { configured_reach }
import ./shelves { Placement, is_beside, unmarked_look_alikes }
import ./state { State, database }
import ./wanted { WantedPhoto, beats_present_photo, first_settles_all, wanted_photos }

pub fn add_routes(edit router: http.Router<Text>) { router.read("GET /bins/:bin/stock/:sku", show) }

pub data LookAlike { sku: Text, name: Text, bins: List<Text>, differs_on: List<Text> }

pub data Answer {
  bin: Text,
  sku: Text,
  name: Text,
  features: Features,
  photo: PhotoView?,
  ruled_out: List<LookAlike>,
  unresolved: List<LookAlike>,
  wanted_photos: List<WantedPhoto>,
}

pub Answer is Json { writes_null = true }

// This is worked out on each request and never stored, so no change can leave it stale.
pub fn answer(state: State, placement: Placement, reach: Centimeters) -> Answer {
  // It's about the product that was asked for, as the catalog has it now.
  claim result.bin == placement.bin and result.sku == placement.sku
  claim state.products.row(placement.sku) is some(stored)
    and result.name == stored.name
    and identical(result.features, stored.features)

  // It passes on the whole choice, which is made from all of the photos and look-alikes.
  spec made = choose(
    result.features,
    state.photos_of(placement.sku),
    unmarked_look_alikes(state, placement, reach),
  )
  claim identical(result.photo.map(view => view.photo()), made.photo)
  claim if result.photo is some(view) {
    view.url == "/products/{placement.sku}/photos/{view.id}"
      and not view.is_outdated
      and state.has_photo(placement.sku, view.photo())
  }

  claim names_all(result.ruled_out, made.ruled_out, result.features)
  claim names_all(result.unresolved, made.unresolved, result.features)
  claim identical(
    result.wanted_photos,
    wanted_photos(
      result.features,
      made,
      bins_to_check(state, placement, reach, result.features, made),
    ),
  )

  product = state.stocked_product(placement.sku)
  look_alikes = unmarked_look_alikes(state, placement, reach)
  choice = choose(product.features, state.photos_of(placement.sku), look_alikes)
  others = bins_to_check(state, placement, reach, product.features, choice)
  Answer {
    bin: placement.bin,
    sku: placement.sku,
    name: product.name,
    features: product.features,
    photo: choice.photo.map(photo => photos.view(placement.sku, product.features, photo)),
    ruled_out: choice.ruled_out.map(neighbor => describe(neighbor, product.features)),
    unresolved: choice.unresolved.map(neighbor => describe(neighbor, product.features)),
    wanted_photos: wanted_photos(product.features, choice, others),
  }
}

// The product's other bins are only read if a new photo could help in this one.
fn bins_to_check(
  state: State,
  placement: Placement,
  reach: Centimeters,
  product: Features,
  choice: Choice,
) -> List<BinChoice> {
  claim if choice.unresolved.any(neighbor => some_photo_could_settle(product, neighbor)) {
    other_bins_of(state, placement, reach) returns _
      and identical(result, other_bins_of(state, placement, reach))
  }

  could_help = choice.unresolved.any(neighbor => rules_out(product, neighbor))
  if could_help { other_bins_of(state, placement, reach) } else { [] }
}

spec fn names_all(listed: [LookAlike], neighbors: [Neighbor], product: Features) -> Bool {
  listed.size == neighbors.size
    and every at, named in listed { names(named, neighbors[at], product) }
}

spec fn names(named: LookAlike, neighbor: Neighbor, product: Features) -> Bool {
  named.sku == neighbor.sku
    and named.name == neighbor.name
    and named.bins == neighbor.bins
    and every name: Text {
      named.differs_on.has(name) == differ_on(name, product, neighbor.features)
    }
}

fn describe(neighbor: Neighbor, product: Features) -> LookAlike {
  claim names(result, neighbor, product)

  LookAlike {
    sku: neighbor.sku,
    name: neighbor.name,
    bins: neighbor.bins,
    differs_on: differences(product, neighbor.features),
  }
}

fn show(_: SignedIn<Text>, request: Request, bin: Code, sku: Code) -> Answer {
  reach = configured_reach()
  database.read(request, state => {
    if not state.stock.has((bin, sku)) { fail error.not_found("That product isn't in that bin.") }
    answer(state, Placement { bin, sku }, reach)
  })
}
