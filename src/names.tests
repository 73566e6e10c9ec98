// What a request gets if its SKU or its bin breaks the naming rule.
import server/scenarios { Reply }
import ./scenes { picker, put_bin, put_product, staff, with_server }

with scenarios

fn expect_rule(reply: Reply, field: Str) {
  expect reply.status() == 400 and reply.text_at("error") == "bad_request"
  expect reply.text_at("field") == field
  expect reply.text_at("message")
    == "{field}: must be 1 to 64 letters, digits, dots, hyphens or underscores, with no dot first"
}

test "saving under a bad name gives the naming rule" {
  with_server(() => {
    for sku in ["AB+12", ".a", "a".repeat(65)] {
      expect_rule(put_product(sku, `{"cap":"red"}`), "sku")
    }

    expect put_product("a".repeat(64), `{"cap":"red"}`).status() == 201
    expect_rule(put_bin("A%201", "A", 0), "bin")

    // The name comes before the body.
    expect_rule(staff().put("/products/AB+12", "\{"), "sku")
    expect_rule(staff().put("/bins/A%201", "\{"), "bin")
  })
}

test "a bad name isn't found by any other request" {
  with_server(() => {
    for path in ["/products/AB+12", "/bins/A%201"] {
      expect staff().get(path).status() == 404 and staff().delete(path).status() == 404
      expect picker().put(path, "\{}").status() == 403
    }

    expect staff().put("/products/AB+12/views", `{"views":{}}`).status() == 404
  })
}
