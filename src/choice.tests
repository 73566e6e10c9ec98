import ./samples { choose_beside, features_of, ink, neighbor, photo, shelf }

// Returns the photo's id, what it rules out and what's unresolved.
fn outcome(photos: [Photo], neighbors: [Neighbor]) -> Text {
  choice = choose_beside(ink(), photos, neighbors)
  "{choice.photo?.id else "none"} / {skus(choice.ruled_out)} / {skus(choice.unresolved)}"
}

fn skus(neighbors: [Neighbor]) -> Text { neighbors.map(each => copy each.sku).join(" ") }

test "the photo that rules out the most wins, however large or late" {
  expect outcome([photo("1", 10, "cap=red"), photo("2", 99, "cap=red tip=fine")], shelf())
    == "2 / blue broad / "
}

test "a tie goes to the smaller photo, and then to the earlier, in any order" {
  photos = [photo("1", 20, "cap=red"), photo("2", 10, "tip=fine"), photo("3", 10, "cap=red")]
  expect outcome(photos, shelf()) == "2 / broad / blue"
  expect outcome(photos.reversed(), shelf()) == "2 / broad / blue"
}

test "ruling out a product that isn't a look-alike counts for nothing" {
  expect outcome([photo("1", 20, "body=tall"), photo("2", 10, "")], shelf()) == "2 /  / blue broad"
}

test "a feature that isn't recorded for the neighbor doesn't rule it out" {
  expect outcome([photo("1", 10, "cap=red")], [neighbor("vague", "tip=fine")]) == "1 /  / vague"
}

test "an outdated photo is never chosen" {
  outdated = photo("1", 10, "cap=green tip=fine")
  expect outcome([outdated], shelf()) == "none /  / blue broad"
  expect outcome([outdated, photo("2", 99, "cap=red")], shelf()) == "2 / blue / broad"
}

test "with no photos every look-alike is named, and with no neighbors the smallest photo wins" {
  expect outcome([], shelf()) == "none /  / blue broad"
  expect outcome([photo("1", 20, "cap=red"), photo("2", 10, "")], []) == "2 /  / "
}

// Any kind of product has a brand and a color, and two or three features that only its kind has.
type Kind = pen | cable | bottle
data Item { kind: Kind, brand: Bool, color: Bool, shape: Bool, size: Bool, finish: Bool? }

fn Item.features(self) -> Text {
  finish = @finish.map(value => "{@kind}_finish={value}") else ""
  "brand={@brand} color={@color} {@kind}_shape={@shape} {@kind}_size={@size} {finish}"
}

test "other kinds of product never change a choice" (ours: Item, others: List<Item>) {
  product = features_of(ours.features())
  photos = product.map((name, value) => photo(name, 10, "{name}={value}"))
  var everything = List<Neighbor>(), same_kind = List<Neighbor>()
  for at, other in others {
    shelved = neighbor("{other.kind}{at}", other.features())
    everything.push(shelved)
    if other.kind == ours.kind { same_kind.push(shelved) }
  }

  expect choose_beside(product, photos, everything) == choose_beside(product, photos, same_kind)
}
