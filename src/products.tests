import server/scenarios { kill, start }
import ./scenes { picker, put_product, staff, upload_photo, with_server }

with scenarios

test "a product survives a crash, with one spelling for each value" {
  with_server(() => {
    expect put_product("ink", `{"cap":"blue"}`).status() == 201
    expect put_product("ink", `{"cap":" Dark \u00a0RED "}`).status() == 200
    kill()
    start([])
    expect picker().get("/products/ink").json_at("features") == `{"cap":"dark red"}`
    expect picker().get("/products/glue").status() == 404
  })
}

test "a product needs well-formed features" {
  with_server(() => {
    for features in [
      `{}`,
      `{"Cap":"red"}`,
      `{"":"red"}`,
      `{"cap":" "}`,
      `{"cap":1}`,
      `{"cap":"red","cap":"blue"}`,
    ] {
      expect put_product("ink", features).status() == 400
    }
  })
}

test "deleting a product deletes its photos, and no others" {
  with_server(() => {
    urls = ["ink", "ink2"].map(sku => {
      _ = put_product(sku, `{"cap":"red"}`)
      upload_photo(sku, "cap", 100).text_at("url")
    })

    expect staff().delete("/products/ink").status() == 204
    expect urls.map(url => picker().get(url).status()) == [404, 200]
  })
}
