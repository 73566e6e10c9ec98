import server/access_test { Customer }
import server/request_search
import server/scenarios { anonymous }
import ./scenes {
  mark, pick, picker, post_move, put_bin, put_product, put_views, staff, upload_photo, with_server,
}

with scenarios

test "strangers can't read, and pickers can't write" {
  with_server(() => {
    expect anonymous().get("/products/ink").status() == 401
    expect picker().put("/products/ink", `{"name":"Ink","features":{"cap":"red"}}`).status() == 403
  })
}

// The next two tests find every route by themselves, starting from these requests.
fn set_up_warehouse(name: Str) -> Customer {
  bin = "{name}-bin"
  _ = put_bin(bin, "A", 0)
  for (sku, features) in [
    ("{name}-red", `{"cap":"red"}`),
    ("{name}-blue", `{"cap":"blue"}`),
    ("{name}-green", `{"cap":"green"}`),
  ] {
    _ = put_product(sku, features)
    _ = put_views(sku, `{"front":["cap"],"top":["cap"]}`)
    _ = post_move(sku, to: bin)
    _ = pick(bin, sku)
  }

  _ = mark("{name}-red", "{name}-green")
  url = upload_photo("{name}-red", "", 100).text_at("url")
  _ = staff().patch(url, `{"shows":["cap"]}`)
  Customer {
    people: [staff(), picker()],
    refused: [
      (picker(), "POST PUT PATCH DELETE /*"),
      (picker(), "GET /confusions"),
      (picker(), "GET /shots"),
    ],
  }
}

test "every route needs a token, and every write a staff token" {
  set_time_limit(5m)
  access_test.run(scene => with_server(scene), set_up_warehouse, [:shared("/*")])
}

test "no sequence of requests breaks a rule, panics or gets a 500" (seed: request_search.Seed) {
  request_search.run(scene => with_server(scene), seed, set_up_warehouse)
}
