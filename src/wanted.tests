import ./choice { Photo, choose }
import ./samples { features_of, ink, neighbor, photo, shelf }

// Each text has the features that a photo has to show, and then what it settles.
fn asked_for(product: Features, photos: [Photo], neighbors: [Neighbor]) -> List<Text> {
  wanted_photos(product, choose(product, photos, neighbors)).map(wanted => {
    "{wanted.shows.keys().join(" ")}: {wanted.settles.join(" ")}"
  })
}

test "a new photo has to keep what the present one rules out, and no more of it" {
  expect asked_for(ink(), [photo("1", 10, "cap=red body=tall")], shelf()) == ["cap tip: broad"]
}

test "the photo that settles everything comes before the easier ones" {
  expect asked_for(ink(), [], shelf()) == ["cap tip: blue broad", "cap: blue", "tip: broad"]
}

test "one feature is enough if it tells the product from them all" {
  product = features_of("cap=red tip=fine body=tall label=1")
  neighbors = [
    neighbor("blue", "cap=blue tip=fine body=tall label=2"),
    neighbor("broad", "cap=red tip=broad body=tall label=3"),
  ]

  expect asked_for(product, [photo("1", 10, "cap=red")], neighbors)
    == ["label: broad", "cap tip: broad"]
}

test "nothing is asked for if all is settled, or if no photo could help" {
  expect asked_for(ink(), [photo("1", 10, "cap=red tip=fine")], shelf()).is_empty()
  expect asked_for(ink(), [], [neighbor("twin", "cap=red tip=fine")]).is_empty()
  expect asked_for(ink(), [], []).is_empty()
}
