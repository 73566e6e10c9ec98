import server/attachments { fake_file }
import server/scenarios
import ./inks { with_red_and_blue }
import ./layout { Position }
import ./samples { features_of, ink }
import ./scenes { picker, placements_at, put_bin, staff, stock_inks, upload_photo, with_server }
import ./state { Product, Stocked, StoredPhoto }

test "the list has each unresolved placement, in pages" with scenarios {
  with_server(() => {
    stock_inks()
    first = staff().get("/confusions?limit=2")
    expect placements_at(first, "answers") == ["A1/broad", "A1/ink"]
    second = staff().get("/confusions?limit=2&after={first.text_at("next")}")
    expect placements_at(second, "answers") == ["A2/blue"] and second.json_at("next") == "null"
    expect staff().get("/confusions?after=A1").status() == 400

    _ = upload_photo("ink", "cap tip", 900)
    expect placements_at(staff().get("/confusions"), "answers") == ["A1/broad", "A2/blue"]
  })
}

test "a full page has a `next` even if nothing follows, and a limit is 1 to 50" with scenarios {
  with_red_and_blue(() => {
    expect put_bin("A1", "A", 1_000_000).status() == 200
    full = staff().get("/confusions?limit=2")
    expect placements_at(full, "answers") == ["A1/blue", "A1/red"]
    expect full.text_at("next") == "A1/red"
    expect staff().get("/confusions?limit=2&after=A1/red").body == `{"answers":[],"next":null}`
    for limit in [0, 51] {
      refused = staff().get("/confusions?limit={limit}")
      expect refused.status() == 400 and refused.text_at("field") == "limit"
    }
  })
}

fn expect_unknown(query: Str, name: Str) {
  refused = staff().get("/confusions?{query}")
  expect refused.status() == 400 and refused.text_at("error") == "unknown_name"
  expect refused.text_at("field") == name
}

test "the list refuses a parameter that it doesn't know" with scenarios {
  with_red_and_blue(() => {
    expect_unknown("aisle=Z", "aisle")
    expect_unknown("next=A1/blue", "next")
    expect_unknown("limit=1&Limit=2&x=1", "Limit")
    expect picker().get("/confusions?aisle=Z").status() == 403

    first = staff().get("/confusions?limit=1")
    expect placements_at(first, "answers") == ["A1/blue"]
    second = staff().get("/confusions?limit=1&after={first.text_at("next")}")
    expect placements_at(second, "answers") == ["A1/red"]
    expect picker().get("/bins/A1/stock/red?t=1").status() == 200
  })
}

type OtherName = Text where 1 <= it.size <= 20 and it is not "after" | "limit"

test "the first unknown parameter is named, whatever comes with it" (
  name: OtherName,
  later: OtherName,
) with scenarios {
  with_red_and_blue(() => {
    for known in ["", "after=A1/blue&", "%6cimit=1&", "limit=0&", "after=nonsense&"] {
      for value in ["", "=", "=1", "=1&{later.percent_encode()}=2"] {
        expect_unknown(known + name.percent_encode() + value, name)
      }
    }
  })
}

test "a confusion that comes after a page of settled stock is still reached" {
  var state = State {}
  for sku in ["ink", "twin"] {
    state.products.put(sku, Product { name: sku, features: ink() })
  }

  for n in 1_000..=2_000 {
    state.bins.put("{n}", Position { aisle: "{n}", along_cm: 0, across_cm: 0, height_cm: 0 })
    state.stock.put(("{n}", "ink"), Stocked {})
  }

  state.stock.put(("2000", "twin"), Stocked {})
  first = page(state, Paging { after: none }, 150)
  expect first.answers.is_empty() and first.next == "1999/ink"
  expect page(state, Paging { after: first.next }, 150).answers.size == 2
}

// No two products that are `unlike` are confused, and all `twins` are.
type Crowd = unlike | twins | a_few_twins

// The SKUs count up from 1000, so that they sort as numbers do.
fn crowded_bin(crowd: Crowd, size: Int) -> State {
  var state = State {}
  state.bins.put("A1", Position { aisle: "A", along_cm: 0, across_cm: 0, height_cm: 0 })
  for n in 1_000..1_000 + size {
    is_twin = crowd == :twins or (crowd == :a_few_twins and n % 25 == 0)
    features = if is_twin { ink() } else { features_of("plug={n} length={n}") }
    state.products.put("{n}", Product { name: "{n}", features })
    state.stock.put(("A1", "{n}"), Stocked {})
  }

  state
}

test "in any crowd, a page does limited work, and the pages list every confusion once" {
  size = each(40, 200, 333)
  state = crowded_bin(each(Crowd.all), size)
  var paging = Paging { after: none, limit: each(3, 50) }, listed = List<Text>(), first = 1_000
  loop {
    found = page(state, paging, 150)
    listed.extend(found.answers.map(told => copy told.sku))
    last = found.next?.trim_prefix("A1/").to_int() else (999 + size)

    // Each placement is compared with the whole bin, and only the last may pass the limit.
    expect (last - first) * size < 25_000 and found.answers.size <= paging.limit
    paging.after = found.next else break
    expect last >= first
    first = last + 1
  }

  expect listed == state.skus_in("A1").filter(sku => state.stocked_product(sku).features == ink())
}

test "a page also ends sooner if its product's other bins are in crowds" {
  var state = State {}
  state.products.put("ink", Product { name: "Ink", features: ink() })
  state.products.put("bold", Product { name: "Bold", features: features_of("cap=red tip=bold") })
  for (sku, shown) in [("ink", "cap=red"), ("bold", "tip=bold")] {
    photo = StoredPhoto { file: fake_file(), media_type: "image/png", shows: features_of(shown) }
    state.photos.put((sku, "1"), photo)
  }

  for n in 0..498 {
    state.products.put("{n}", Product { name: "Cable", features: features_of("plug={n}") })
  }

  // Each bin has an aisle to itself. The first 50 are quiet, and the rest hold 10,000 placements.
  for n in 10..80 {
    state.bins.put("{n}", Position { aisle: "{n}", along_cm: 0, across_cm: 0, height_cm: 0 })
    skus: List<Text> = if n < 60 { ["bold", "ink"] } else { state.products.all().keys() }
    for sku in skus { state.stock.put(("{n}", sku), Stocked {}) }
  }

  first = page(state, Paging { after: none }, 150)
  expect first.answers.size == 25 and first.next == "34/ink"
}
