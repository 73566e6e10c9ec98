// Each rule is broken on purpose, so that it's noticed if one is weakened or removed.
import server/attachments { fake_file }
import ./samples { features_of, ink }

fn catalog() -> State {
  var state = State {}
  state.products.put("ink", Product { name: "Ink", features: Features() })
  state
}

fn allows(before: State, change: fn(edit State)) -> Bool {
  var after = copy before, tx = saved_state.fake_tx("ann", Moment.epoch())
  change(edit after)
  saved_state.run_rules(before, after, edit tx)
  tx.broken_rule is none
}

test "a product keeps its id until it's deleted" {
  var before = State {}
  first = Product { name: "Ink", features: ink(), id: "1" }
  before.products.put("ink", first)
  expect allows(before, state => state.products.put("ink", Product { ..first, name: "Pen" }))
  expect allows(before, state => state.products.remove("ink"))
  for id in ["", "2"] {
    expect not allows(before, state => state.products.put("ink", Product { ..first, id }))
  }
}

test "every photo has its product" {
  photo = StoredPhoto { file: fake_file(), media_type: "image/png", shows: Features() }
  var before = catalog()
  expect allows(before, state => state.photos.put(("ink", "1"), photo))
  expect not allows(before, state => state.photos.put(("glue", "1"), photo))
  before.photos.put(("ink", "1"), photo)
  expect not allows(before, state => state.products.remove("ink"))
}

test "a photo's picture is never replaced" {
  photo = StoredPhoto { file: fake_file(), media_type: "image/png", shows: Features() }
  key = ("ink", "1")
  var before = catalog()
  before.photos.put(key, photo)
  expect allows(before, state => state.photos.put(key, StoredPhoto { ..photo, shows: ink() }))
  expect allows(before, state => state.photos.remove(key))
  for other in [
    StoredPhoto { ..photo, file: fake_file("other") },
    StoredPhoto { ..photo, media_type: "image/gif" },
  ] {
    expect not allows(before, state => state.photos.put(key, other))
  }
}

test "all stock has its product and its bin" {
  var before = catalog()
  before.bins.put("A1", Position { aisle: "A", along_cm: 0, across_cm: 0, height_cm: 0 })
  expect allows(before, state => state.stock.put(("A1", "ink"), Stocked {}))
  expect not allows(before, state => state.stock.put(("A2", "ink"), Stocked {}))
  expect not allows(before, state => state.stock.put(("A1", "glue"), Stocked {}))
  before.stock.put(("A1", "ink"), Stocked {})
  expect not allows(before, state => state.products.remove("ink"))
  expect not allows(before, state => state.bins.remove("A1"))
}

test "every view has some of its product's features, and no others" {
  of_cap = StoredViews { by_name: Map.of_pairs([("front", ["cap"])]) }
  var before = catalog()
  expect not allows(before, state => state.views.put("ink", of_cap))
  before.products.put("ink", Product { name: "Ink", features: ink() })
  expect allows(before, state => state.views.put("ink", of_cap))
  expect not allows(before, state => state.views.put("glue", of_cap))
  of_nothing = StoredViews { by_name: Map.of_pairs([("front", [])]) }
  expect not allows(before, state => state.views.put("ink", of_nothing))
  before.views.put("ink", of_cap)
  expect not allows(before, state => state.products.remove("ink"))
  capless = Product { name: "Ink", features: features_of("tip=fine") }
  expect not allows(before, state => state.products.put("ink", capless))
}

test "every mark has its two products, in order" {
  var before = catalog()
  before.products.put("pen", Product { name: "Pen", features: Features() })
  expect allows(before, state => state.marks.put(("ink", "pen"), Mark {}))
  for (first, second) in [("pen", "ink"), ("ink", "ink"), ("glue", "ink"), ("ink", "tape")] {
    expect not allows(before, state => state.marks.put((first, second), Mark {}))
  }

  before.mark("pen", "ink")
  for sku in ["ink", "pen"] {
    expect not allows(before, state => state.products.remove(sku))
  }
}

test "an old product and its photo lose their invisible characters, and nothing else" {
  saved = features_of("cap=\u{feff}red tip=fine label=\u{200b} body=tall")
  product = Product.upgrade(ProductV1 { name: "Ink", features: saved })
  expect product == Product { name: "Ink", features: ink() }

  (file, media_type) = (fake_file(), "image/png")
  photo = StoredPhoto.upgrade(StoredPhotoV1 { file, media_type, shows: saved })
  expect photo == StoredPhoto { file, media_type, shows: ink() }
}
