import server/scenarios
import ./layout { Position }
import ./samples { ink }
import ./scenes { placements_at, staff, stock_inks, upload_photo, with_server }
import ./state { Product, Stocked }

test "the list has each unresolved placement, in pages" with scenarios {
  with_server(() => {
    stock_inks()
    first = staff().get("/confusions?limit=2")
    expect placements_at(first, "answers") == ["A1/broad", "A1/ink"]
    second = staff().get("/confusions?limit=2&after={first.text_at("next")}")
    expect placements_at(second, "answers") == ["A2/blue"] and second.json_at("next") == "null"
    expect staff().get("/confusions?after=A1").status() == 400

    _ = upload_photo("ink", "cap tip", 900)
    expect placements_at(staff().get("/confusions"), "answers") == ["A1/broad", "A2/blue"]
  })
}

test "a confusion that comes after a page of settled stock is still reached" {
  var state = State {}
  for sku in ["ink", "twin"] {
    state.products.put(sku, Product { name: sku, features: ink() })
  }

  for n in 1_000..=2_000 {
    state.bins.put("{n}", Position { aisle: "{n}", along_cm: 0, across_cm: 0, height_cm: 0 })
    state.stock.put(("{n}", "ink"), Stocked {})
  }

  state.stock.put(("2000", "twin"), Stocked {})
  first = page(state, Paging { after: none }, 150)
  expect first.answers.is_empty() and first.next == "1999/ink"
  expect page(state, Paging { after: first.next }, 150).answers.size == 2
}
