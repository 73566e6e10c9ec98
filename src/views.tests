import tasks
import server/scenarios { power_loss, start, stored_rows }
import ./inks { three_views, upload_during, upload_red }
import ./scenes {
  pick, picker, picture, put_product, put_views, staff, staff_with_key, stock_inks, with_server,
}

with scenarios

const red = `{"cap":"red","clip":"steel","ink":"gel","tip":"fine"}`
const red_without_tip = `{"cap":"red","clip":"steel","ink":"gel"}`

fn views_of_red() -> Text { picker().get("/products/red/views").json_at("views") }

fn with_views_of_red(scene: fn()) {
  with_server(() => {
    expect put_product("red", red).status() == 201 and views_of_red() == `{}`
    expect put_views("red", three_views).status() == 200
    scene()
  })
}

fn numbered_views(count: Size) -> Text {
  json.encode(Map.of_pairs(List.filled_by(count, n => ("v{n}", ["cap"]))))
}

test "views are replaced together, and read back sorted with each feature once" {
  with_views_of_red(() => {
    saved = put_views("red", `{"side":["tip","cap","cap"],"_":["ink"],"9":["ink"]}`)
    expect saved.status() == 200
    expect saved.body == `{"views":{"9":["ink"],"_":["ink"],"side":["cap","tip"]}}`
    expect picker().get("/products/red/views").body == saved.body
    expect put_views("red", numbered_views(8)).json_at("views") == numbered_views(8)
    expect put_views("red", `{}`).status() == 200 and views_of_red() == `{}`
  })
}

test "bad views are refused, and change nothing" {
  with_views_of_red(() => {
    for views in [
      numbered_views(9),
      `{"side":[]}`,
      `{"Top":["cap"]}`,
      `{"":["cap"]}`,
      `{"front":["cap"],"side":["cap","label"]}`,
      `{"side":["cap"],"side":["tip"]}`,
      `{"side":"cap"}`,
      `{"side":null}`,
      "null",
    ] {
      expect put_views("red", views).status() == 400
    }

    expect staff().put("/products/red/views", `{}`).status() == 400
    expect picker().put("/products/red/views", `{"views":{}}`).status() == 403
    expect views_of_red() == three_views
  })
}

test "an unknown product has no views to read or change" {
  with_server(() => {
    expect picker().get("/products/red/views").status() == 404
    expect put_views("red", each(three_views, `{}`)).status() == 404
  })
}

test "a feature that a product loses goes from its views for good, as does an empty view" {
  with_views_of_red(() => {
    _ = put_product("red", red.replace(`"red"`, `"pink"`))
    expect views_of_red() == three_views
    _ = put_views("red", three_views.replace("}", `,"side":["tip","cap","cap"]}`))
    for features in [red_without_tip, red] { expect put_product("red", features).status() == 200 }
    narrowed = `{"back":["clip"],"front":["cap"],"side":["cap"]}`
    expect views_of_red() == narrowed
    power_loss()
    start([])
    expect views_of_red() == narrowed
  })
}

test "a product that's deleted and made again has no views" {
  with_views_of_red(() => {
    expect staff().delete("/products/red").status() == 204
    expect put_product("red", red).status() == 201 and views_of_red() == `{}`
  })
}

test "a view never keeps a feature that's removed at the same time" {
  with_views_of_red(() => {
    statuses = simulate(only: [], () => tasks.map_index(2, at => {
      if at == 0 { return put_product("red", red_without_tip).status() }
      put_views("red", `{"side":["cap","tip"]}`).status()
    }))

    expect (statuses, views_of_red()) == ([200, 200], `{"side":["cap"]}`)
      or (statuses, views_of_red()) == ([200, 400], `{"back":["clip"],"front":["cap"]}`)
  })
}

test "recording views doesn't change a picker's answer" {
  with_server(() => {
    stock_inks()
    before = pick("A1", "ink").body
    for sku in ["ink", "blue"] { expect put_views(sku, `{"front":["cap"]}`).status() == 200 }
    expect pick("A1", "ink").body == before
  })
}

test "an upload shows all that its views and its `shows` name" {
  (query, shows) = each(
    ("view=front&view=nib", `{"cap":"red","tip":"fine"}`),
    ("view=nib&shows=ink", `{"ink":"gel","tip":"fine"}`),
    ("view=nib&shows=tip&view=nib", `{"tip":"fine"}`),
  )

  with_views_of_red(() => expect upload_red(staff(), query, picture(100)).json_at("shows") == shows)
}

test "an upload with an unknown view is refused, and saves nothing" {
  with_views_of_red(() => {
    expect upload_red(staff(), "view=front&view=side", picture(100)).text_at("error")
      == "unknown_view"
    for query in ["view=cap", "view=Front", "view=", "view=nib&shows=label"] {
      expect upload_red(staff(), query, picture(100)).status() == 400
    }

    expect stored_rows("photos").is_empty() and stored_rows("kit_files").is_empty()
    _ = staff().delete("/products/red")
    expect upload_red(staff(), "view=front", picture(100)).status() == 404
  })
}

test "clearing views changes no photo, nor the reply to a repeated upload" {
  with_views_of_red(() => {
    (client, query) = (staff_with_key("first"), "view=nib&shows=ink")
    first = upload_red(client, query, picture(100))
    expect first.json_at("is_outdated") == "false"
    expect upload_red(client, "view=front&shows=ink", picture(100)).text_at("error") == "key_reused"
    _ = put_views("red", `{}`)
    again = upload_red(client, query, picture(100))
    expect again.status() == 201 and again.body == first.body
    expect upload_red(staff_with_key("second"), query, picture(100)).status() == 400
    expect staff().get("/products/red/photos").json_at("photos") == "[{first.body}]"
  })
}

test "an upload keeps what its view had when it began" {
  views = each(`{}`, `{"nib":["cap","ink"]}`)
  with_views_of_red(() => {
    uploaded = upload_during(staff(), "view=nib", picture(10_000), () => {
      expect put_views("red", views).status() == 200
    })

    expect uploaded.json_at("shows") == `{"tip":"fine"}`
  })
}

test "an upload is refused if its product loses the view's feature meanwhile" {
  with_views_of_red(() => {
    refused = upload_during(staff(), "view=nib", picture(10_000), () => {
      expect put_product("red", red_without_tip).status() == 200
    })

    expect refused.text_at("error") == "unknown_feature" and stored_rows("photos").is_empty()
  })
}
