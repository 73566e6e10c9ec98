import ./choice { Photo }
import ./feature_sets { differing_set }
import ./samples { choose_beside, features_of, ink, neighbor, photo, shelf }

// Each text has the features that a photo has to show, and then what it settles. `elsewhere` has
// the neighbors of each other bin that holds the product.
fn asked_for(
  product: Features,
  photos: [Photo],
  neighbors: [Neighbor],
  elsewhere: [List<Neighbor>] = [],
) -> List<Text> {
  others = elsewhere
    .map(there => choose_beside(product, photos, there))
    .filter_map(made => BinChoice {
      present: try made.photo?.shows,
      ruled_out: made.ruled_out.map(each => differing_set(each.features, product)),
      unresolved: made.unresolved.map(each => differing_set(each.features, product)),
    })

  wanted_photos(product, choose_beside(product, photos, neighbors), others).map(wanted => {
    "{wanted.shows.keys().join(" ")}: {wanted.settles.join(" ")}"
  })
}

test "a new photo has to keep what the present one rules out, and no more of it" {
  expect asked_for(ink(), [photo("1", 10, "cap=red body=tall")], shelf()) == ["cap tip: broad"]
}

test "the photo that settles everything comes before the easier ones" {
  expect asked_for(ink(), [], shelf()) == ["cap tip: blue broad", "cap: blue", "tip: broad"]
}

test "one feature is enough if it tells the product from them all" {
  product = features_of("cap=red tip=fine body=tall label=1")
  neighbors = [
    neighbor("blue", "cap=blue tip=fine body=tall label=2"),
    neighbor("broad", "cap=red tip=broad body=tall label=3"),
  ]

  expect asked_for(product, [photo("1", 10, "cap=red")], neighbors)
    == ["label: broad", "cap tip: broad"]
}

test "nothing is asked for if all is settled, or if no photo could help" {
  expect asked_for(ink(), [photo("1", 10, "cap=red tip=fine")], shelf()).is_empty()
  expect asked_for(ink(), [], [neighbor("twin", "cap=red tip=fine")]).is_empty()
  expect asked_for(ink(), [], []).is_empty()
}

const pen = "cap=red clip=steel body=tall tip=fine"

// Each SKU names the feature that its pen differs on, as "tip" and "tip-2" do.
fn pens_with_another(skus: Str) -> List<Neighbor> {
  skus.words().map(sku => neighbor(sku, "{pen} {sku.cut('-').0}=other"))
}

test "two photos that become the same once they're safe are listed once" {
  photos = [photo("1", 10, "cap=red"), photo("2", 20, "clip=steel"), photo("3", 30, "tip=fine")]
  elsewhere = [pens_with_another("clip clip-2 cap tip"), pens_with_another("tip tip-2 cap clip")]
  expect asked_for(features_of(pen), photos, pens_with_another("cap clip tip"), elsewhere)
    == ["cap clip tip: clip tip"]
}

// The cap's photo brings in the body. The clip is only needed for as long as the body is shown.
test "a feature that safety needed goes, once another has gone and it no longer does" {
  photos = [photo("1", 20, "cap=red body=tall"), photo("2", 10, "clip=steel")]
  elsewhere = [pens_with_another("cap tip"), pens_with_another("clip body")]
  expect asked_for(features_of(pen), photos, pens_with_another("tip"), elsewhere)
    == ["cap tip: tip"]
}
