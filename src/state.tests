// Each test breaks a rule on purpose, so that it's noticed if the rule is weakened or removed.
import server/attachments { fake_file }
import ./samples { ink }

fn catalog() -> State {
  var state = State {}
  state.products.put("ink", Product { name: "Ink", features: Features() })
  state
}

fn allows(before: State, change: fn(edit State)) -> Bool {
  var after = copy before, tx = saved_state.fake_tx("ann", Moment.epoch())
  change(edit after)
  saved_state.run_rules(before, after, edit tx)
  tx.broken_rule is none
}

test "every photo has its product" {
  photo = StoredPhoto { file: fake_file(), media_type: "image/png", shows: Features() }
  var before = catalog()
  expect allows(before, state => state.photos.put(("ink", "1"), photo))
  expect not allows(before, state => state.photos.put(("glue", "1"), photo))
  before.photos.put(("ink", "1"), photo)
  expect not allows(before, state => state.products.remove("ink"))
}

test "a photo's picture is never replaced" {
  photo = StoredPhoto { file: fake_file(), media_type: "image/png", shows: Features() }
  key = ("ink", "1")
  var before = catalog()
  before.photos.put(key, photo)
  expect allows(before, state => state.photos.put(key, StoredPhoto { ..photo, shows: ink() }))
  expect allows(before, state => state.photos.remove(key))
  for other in [
    StoredPhoto { ..photo, file: fake_file("other") },
    StoredPhoto { ..photo, media_type: "image/gif" },
  ] {
    expect not allows(before, state => state.photos.put(key, other))
  }
}

test "all stock has its product and its bin" {
  var before = catalog()
  before.bins.put("A1", Position { aisle: "A", along_cm: 0, across_cm: 0, height_cm: 0 })
  expect allows(before, state => state.stock.put(("A1", "ink"), Stocked {}))
  expect not allows(before, state => state.stock.put(("A2", "ink"), Stocked {}))
  expect not allows(before, state => state.stock.put(("A1", "glue"), Stocked {}))
  before.stock.put(("A1", "ink"), Stocked {})
  expect not allows(before, state => state.products.remove("ink"))
  expect not allows(before, state => state.bins.remove("A1"))
}
