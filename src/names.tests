// What a request gets if its SKU or its bin breaks the naming rule.
import server/scenarios { Reply }
import ./scenes { picker, post_move, put_bin, put_product, staff, with_server }

with scenarios

fn expect_rule(reply: Reply, field: Str) {
  expect reply.status() == 400 and reply.text_at("error") == "bad_request"
  expect reply.text_at("field") == field
  expect reply.text_at("message")
    == "{field}: must be 1 to 64 letters, digits, dots, hyphens or underscores, with no dot first"
}

test "saving under a bad name gives the naming rule" {
  with_server(() => {
    for sku in ["AB+12", ".a", "a".repeat(65), "%EF%BF%BD"] {
      expect_rule(put_product(sku, `{"cap":"red"}`), "sku")
    }

    expect put_product("a".repeat(64), `{"cap":"red"}`).status() == 201
    expect_rule(put_bin("A%201", "A", 0), "bin")

    // The name comes before the body.
    expect_rule(staff().put("/products/AB+12", "\{"), "sku")
    expect_rule(staff().put("/bins/A%201", "\{"), "bin")
  })
}

// The library refuses these before any route sees them, since a proxy might read them another way.
fn makes_an_odd_path(name: Str) -> Bool {
  name.split_in(ascii_set("/\\;")).any(part => part is "." | "..")
    or name.bytes.any(byte => byte < 32 or byte == 127)
}

fn expect_judged_as_in_a_move(name: Str) {
  product = put_product(name.percent_encode(), `{"cap":"red"}`)
  bin = put_bin(name.percent_encode(), "A", 0)
  moved = post_move(name, to: name)
  if moved.status() == 200 {
    expect product.text_at("sku") == name and bin.text_at("bin") == name
  } else {
    expect_rule(moved, "sku")
    expect_rule(product, "sku")
    expect_rule(bin, "bin")
  }
}

test "a name is saved if a move would take it, and otherwise gets the rule" (drawn: Text) {
  if drawn.is_empty() or "/products/{drawn.percent_encode()}".size > 4096 { return }
  with_server(() => {
    if makes_an_odd_path(drawn) {
      expect put_product(drawn.percent_encode(), `{"cap":"red"}`).text_at("error") == "odd_path"
    } else {
      expect_judged_as_in_a_move(drawn)
    }
  })
}

test "a name that can't be in a path is refused before any route sees it" {
  with_server(() => {
    expect_judged_as_in_a_move("a".repeat(4086))
    expect put_product("a".repeat(4087), `{"cap":"red"}`).status() == 414
    for name in [".", "..", ".%2F", "a%5C..", "a;.", "a%0A", "a%7F"] {
      expect put_product(name, `{"cap":"red"}`).text_at("error") == "odd_path"
    }
  })
}

test "each character of ASCII is judged as in a move, first in a name or later" {
  with_server(() => {
    for byte in u8(32)..127 {
      for name in ["{Char(byte)}a", "a{Char(byte)}"] { expect_judged_as_in_a_move(name) }
    }
  })
}

test "a bad name isn't found by any other request" {
  with_server(() => {
    for path in ["/products/AB+12", "/bins/A%201"] {
      expect staff().get(path).status() == 404 and staff().delete(path).status() == 404
      expect picker().put(path, "\{}").status() == 403
    }

    expect staff().put("/products/AB+12/views", `{"views":{}}`).status() == 404
  })
}

test "only a save reads a name with a slash in it, and never as a longer path" {
  with_server(() => {
    _ = put_product("ink", `{"cap":"red"}`)
    expect_rule(staff().put("/products/ink%2Fviews", `{"views":{}}`), "sku")
    for reply in [
      staff().get("/products/AC%2FDC"),
      staff().delete("/bins/A%2F1"),
      staff().put("/products/AC%2FDC/views", `{"views":{}}`),
    ] {
      expect reply.text_at("error") == "odd_path"
    }
  })
}
