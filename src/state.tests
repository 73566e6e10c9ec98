// Each test breaks a rule on purpose, so that it's noticed if the rule is weakened or removed.
import server/attachments { fake_file }

fn catalog() -> State {
  var state = State {}
  state.products.put("ink", Product { name: "Ink", features: Features() })
  state
}

fn allows(before: State, change: fn(edit State)) -> Bool {
  var after = copy before, tx = saved_state.fake_tx("ann", Moment.epoch())
  change(edit after)
  saved_state.run_rules(before, after, edit tx)
  tx.broken_rule is none
}

test "every photo has its product" {
  photo = StoredPhoto { file: fake_file(), media_type: "image/png", shows: Features() }
  var before = catalog()
  expect allows(before, state => state.photos.put(("ink", "1"), photo))
  expect not allows(before, state => state.photos.put(("glue", "1"), photo))
  before.photos.put(("ink", "1"), photo)
  expect not allows(before, state => state.products.remove("ink"))
}
