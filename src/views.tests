import tasks
import server/scenarios { power_loss, start }
import ./scenes { pick, picker, put_product, put_views, staff, stock_inks, with_server }

with scenarios

const red = `{"cap":"red","clip":"steel","ink":"gel","tip":"fine"}`
const red_without_tip = `{"cap":"red","clip":"steel","ink":"gel"}`
const three_views = `{"back":["clip"],"front":["cap"],"nib":["tip"]}`

fn views_of_red() -> Text { picker().get("/products/red/views").json_at("views") }

fn with_red(scene: fn()) {
  with_server(() => {
    expect put_product("red", red).status() == 201 and views_of_red() == `{}`
    expect put_views("red", three_views).status() == 200
    scene()
  })
}

fn numbered_views(count: Size) -> Text {
  json.encode(Map.of_pairs(List.filled_by(count, n => ("v{n}", ["cap"]))))
}

test "views are replaced together, and read back sorted with each feature once" {
  with_red(() => {
    saved = put_views("red", `{"side":["tip","cap","cap"],"_":["ink"],"9":["ink"]}`)
    expect saved.status() == 200
    expect saved.body == `{"views":{"9":["ink"],"_":["ink"],"side":["cap","tip"]}}`
    expect picker().get("/products/red/views").body == saved.body
    expect put_views("red", numbered_views(8)).json_at("views") == numbered_views(8)
    expect put_views("red", `{}`).status() == 200 and views_of_red() == `{}`
  })
}

test "bad views are refused, and change nothing" {
  with_red(() => {
    for views in [
      numbered_views(9),
      `{"side":[]}`,
      `{"Top":["cap"]}`,
      `{"":["cap"]}`,
      `{"front":["cap"],"side":["cap","label"]}`,
      `{"side":["cap"],"side":["tip"]}`,
      `{"side":"cap"}`,
      `{"side":null}`,
      "null",
    ] {
      expect put_views("red", views).status() == 400
    }

    expect staff().put("/products/red/views", `{}`).status() == 400
    expect picker().put("/products/red/views", `{"views":{}}`).status() == 403
    expect views_of_red() == three_views
  })
}

test "an unknown product has no views to read or change" {
  with_server(() => {
    expect picker().get("/products/red/views").status() == 404
    expect put_views("red", each(three_views, `{}`)).status() == 404
  })
}

test "a feature that a product loses goes from its views for good, as does an empty view" {
  with_red(() => {
    _ = put_product("red", red.replace(`"red"`, `"pink"`))
    expect views_of_red() == three_views
    _ = put_views("red", three_views.replace("}", `,"side":["tip","cap","cap"]}`))
    for features in [red_without_tip, red] { expect put_product("red", features).status() == 200 }
    narrowed = `{"back":["clip"],"front":["cap"],"side":["cap"]}`
    expect views_of_red() == narrowed
    power_loss()
    start([])
    expect views_of_red() == narrowed
  })
}

test "a product that's deleted and made again has no views" {
  with_red(() => {
    expect staff().delete("/products/red").status() == 204
    expect put_product("red", red).status() == 201 and views_of_red() == `{}`
  })
}

test "a view never keeps a feature that's removed at the same time" {
  with_red(() => {
    statuses = simulate(only: [], () => tasks.map_index(2, at => {
      if at == 0 { return put_product("red", red_without_tip).status() }
      put_views("red", `{"side":["cap","tip"]}`).status()
    }))

    expect (statuses, views_of_red()) == ([200, 200], `{"side":["cap"]}`)
      or (statuses, views_of_red()) == ([200, 400], `{"back":["clip"],"front":["cap"]}`)
  })
}

test "recording views doesn't change a picker's answer" {
  with_server(() => {
    stock_inks()
    before = pick("A1", "ink").body
    for sku in ["ink", "blue"] { expect put_views(sku, `{"front":["cap"]}`).status() == 200 }
    expect pick("A1", "ink").body == before
  })
}
