import tasks
import server/scenarios { Reply, TestClient, power_loss, start, stored_rows, wait }
import ./scenes { pick, picker, picture, put_product, put_views, staff, stock_inks, with_server }

with scenarios

const red = `{"cap":"red","clip":"steel","ink":"gel","tip":"fine"}`
const red_without_tip = `{"cap":"red","clip":"steel","ink":"gel"}`
const three_views = `{"back":["clip"],"front":["cap"],"nib":["tip"]}`

fn views_of_red() -> Text { picker().get("/products/red/views").json_at("views") }

fn with_red(scene: fn()) {
  with_server(() => {
    expect put_product("red", red).status() == 201 and views_of_red() == `{}`
    expect put_views("red", three_views).status() == 200
    scene()
  })
}

fn numbered_views(count: Size) -> Text {
  json.encode(Map.of_pairs(List.filled_by(count, n => ("v{n}", ["cap"]))))
}

test "views are replaced together, and read back sorted with each feature once" {
  with_red(() => {
    saved = put_views("red", `{"side":["tip","cap","cap"],"_":["ink"],"9":["ink"]}`)
    expect saved.status() == 200
    expect saved.body == `{"views":{"9":["ink"],"_":["ink"],"side":["cap","tip"]}}`
    expect picker().get("/products/red/views").body == saved.body
    expect put_views("red", numbered_views(8)).json_at("views") == numbered_views(8)
    expect put_views("red", `{}`).status() == 200 and views_of_red() == `{}`
  })
}

test "bad views are refused, and change nothing" {
  with_red(() => {
    for views in [
      numbered_views(9),
      `{"side":[]}`,
      `{"Top":["cap"]}`,
      `{"":["cap"]}`,
      `{"front":["cap"],"side":["cap","label"]}`,
      `{"side":["cap"],"side":["tip"]}`,
      `{"side":"cap"}`,
      `{"side":null}`,
      "null",
    ] {
      expect put_views("red", views).status() == 400
    }

    expect staff().put("/products/red/views", `{}`).status() == 400
    expect picker().put("/products/red/views", `{"views":{}}`).status() == 403
    expect views_of_red() == three_views
  })
}

test "an unknown product has no views to read or change" {
  with_server(() => {
    expect picker().get("/products/red/views").status() == 404
    expect put_views("red", each(three_views, `{}`)).status() == 404
  })
}

test "a feature that a product loses goes from its views for good, as does an empty view" {
  with_red(() => {
    _ = put_product("red", red.replace(`"red"`, `"pink"`))
    expect views_of_red() == three_views
    _ = put_views("red", three_views.replace("}", `,"side":["tip","cap","cap"]}`))
    for features in [red_without_tip, red] { expect put_product("red", features).status() == 200 }
    narrowed = `{"back":["clip"],"front":["cap"],"side":["cap"]}`
    expect views_of_red() == narrowed
    power_loss()
    start([])
    expect views_of_red() == narrowed
  })
}

test "a product that's deleted and made again has no views" {
  with_red(() => {
    expect staff().delete("/products/red").status() == 204
    expect put_product("red", red).status() == 201 and views_of_red() == `{}`
  })
}

test "a view never keeps a feature that's removed at the same time" {
  with_red(() => {
    statuses = simulate(only: [], () => tasks.map_index(2, at => {
      if at == 0 { return put_product("red", red_without_tip).status() }
      put_views("red", `{"side":["cap","tip"]}`).status()
    }))

    expect (statuses, views_of_red()) == ([200, 200], `{"side":["cap"]}`)
      or (statuses, views_of_red()) == ([200, 400], `{"back":["clip"],"front":["cap"]}`)
  })
}

test "recording views doesn't change a picker's answer" {
  with_server(() => {
    stock_inks()
    before = pick("A1", "ink").body
    for sku in ["ink", "blue"] { expect put_views(sku, `{"front":["cap"]}`).status() == 200 }
    expect pick("A1", "ink").body == before
  })
}

fn upload(client: TestClient, query: Str) -> Reply {
  client.call_with_bytes("POST", "/products/red/photos?{query}", picture(10_000))
}

test "an upload shows all that its views and its `shows` name" {
  (query, shows) = each(
    ("view=front&view=nib", `{"cap":"red","tip":"fine"}`),
    ("view=nib&shows=ink", `{"ink":"gel","tip":"fine"}`),
    ("view=nib&shows=tip&view=nib", `{"tip":"fine"}`),
  )

  with_red(() => expect upload(staff(), query).json_at("shows") == shows)
}

test "an upload with an unknown view is refused, and saves nothing" {
  with_red(() => {
    expect upload(staff(), "view=front&view=side").text_at("error") == "unknown_view"
    for query in ["view=cap", "view=Front", "view=", "view=nib&shows=label"] {
      expect upload(staff(), query).status() == 400
    }

    expect stored_rows("photos").is_empty() and stored_rows("kit_files").is_empty()
    _ = staff().delete("/products/red")
    expect upload(staff(), "view=front").status() == 404
  })
}

test "clearing views changes no photo, nor the reply to a repeated upload" {
  with_red(() => {
    (client, query) = (staff().with_header("idempotency-key", "first"), "view=nib&shows=ink")
    first = upload(client, query)
    expect first.json_at("is_outdated") == "false"
    expect upload(client, "view=front&shows=ink").text_at("error") == "key_reused"
    _ = put_views("red", `{}`)
    again = upload(client, query)
    expect again.status() == 201 and again.body == first.body
    expect upload(staff().with_header("idempotency-key", "second"), query).status() == 400
    expect staff().get("/products/red/photos").json_at("photos") == "[{first.body}]"
  })
}

// Staff make the change while a photo of the nib is halfway there.
fn upload_nib_during(change: concurrent fn() -> Reply) -> Reply {
  replies = tasks.map_index(2, at => {
    if at == 0 { return upload(staff().with_slow_body(10s), "view=nib") }
    wait(5s)
    change()
  })

  expect replies[1].status() == 200
  replies[0]
}

test "an upload keeps what its view had when it began" {
  views = each(`{}`, `{"nib":["cap","ink"]}`)
  with_red(() => {
    expect upload_nib_during(() => put_views("red", views)).json_at("shows") == `{"tip":"fine"}`
  })
}

test "an upload is refused if its product loses the view's feature meanwhile" {
  with_red(() => {
    refused = upload_nib_during(() => put_product("red", red_without_tip))
    expect refused.text_at("error") == "unknown_feature" and stored_rows("photos").is_empty()
  })
}
