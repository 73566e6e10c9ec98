import json
import server/scenarios { kill, start, stored_rows }
import ./samples { unseen_chars }
import ./scenes { picker, put_product, staff, upload_photo, with_server }

with scenarios

test "a product survives a crash, with one spelling for each value" {
  with_server(() => {
    expect put_product("ink", `{"cap":"blue"}`).status() == 201
    expect put_product("ink", `{"cap":" Dark \u00a0RED "}`).status() == 200
    kill()
    start([])
    expect picker().get("/products/ink").json_at("features") == `{"cap":"dark red"}`
    expect picker().get("/products/glue").status() == 404
  })
}

test "a product needs well-formed features" {
  with_server(() => {
    for features in [
      `{}`,
      `{"Cap":"red"}`,
      `{"":"red"}`,
      `{"cap":" "}`,
      `{"cap":1}`,
      `{"cap":"red","cap":"blue"}`,
    ] {
      expect put_product("ink", features).status() == 400
    }
  })
}

fn put_named(name: Str, feature_count: Size = 1) -> scenarios.Reply {
  features = Map.of_pairs(List.filled_by(feature_count, at => ("f{at}", copy "red")))
  staff().put("/products/ink", json.object().put("name", name).put("features", features).finish())
}

test "a product may have 32 features and a name of 200 bytes, and no more" {
  longest = "é".repeat(100)
  with_server(() => {
    saved = put_named(longest, 32)
    expect saved.status() == 201
    for (refused, field) in [
      (put_named(longest, 33), "features"),
      (put_named("{longest}a", 32), "name"),
    ] {
      expect refused.status() == 400 and refused.text_at("field") == field
    }

    expect picker().get("/products/ink").body == saved.body
  })
}

test "a blank name is refused, and any other is kept as it was sent" {
  with_server(() => {
    expect put_named(" Red  Ink").status() == 201
    for blank in ["  ", "\u{200b}"] {
      refused = put_named(blank)
      expect refused.status() == 400 and refused.text_at("field") == "name"
    }

    expect picker().get("/products/ink").text_at("name") == " Red  Ink"
  })
}

test "no name is made just of characters that leave no mark" {
  for unseen in unseen_chars() {
    expect Name.of("{unseen}") is none and Name.of(" {unseen}\u{200b}{unseen}") is none
    expect Name.of("{unseen}a{unseen}") is not none
  }
}

test "any character that leaves a mark makes a name" (char: Char) {
  if not unseen_chars().has(char) { expect Name.of(" {char}\u{200b}") is not none }
}

test "deleting a product deletes its photos, and no others" {
  with_server(() => {
    urls = ["ink", "ink2"].map(sku => {
      _ = put_product(sku, `{"cap":"red"}`)
      upload_photo(sku, "cap", 100).text_at("url")
    })

    expect staff().delete("/products/ink").status() == 204
    expect urls.map(url => picker().get(url).status()) == [404, 200]
  })
}

fn with_label(value: Str) -> Text { json.object().put("label", value).finish() }

fn expect_can_be_sent_back(sku: Str) {
  saved = staff().get("/products/{sku}")
  body = `{"name":` + saved.json_at("name") + `,"features":` + saved.json_at("features") + "}"
  expect staff().put("/products/{sku}", body).status() == 200
  expect staff().get("/products/{sku}").body == saved.body
}

test "a value has to fit in 100 bytes both as it's sent and as it's kept" {
  too_long = each("İ".repeat(34), "İ".repeat(50), "a" + " ".repeat(100))
  with_server(() => {
    saved = put_product("ink", with_label("İ".repeat(33) + "a"))
    expect saved.status() == 201 and saved.text_at("features.label").size == 100
    expect_can_be_sent_back("ink")

    refused = put_product("ink", with_label(too_long))
    expect refused.status() == 400 and refused.text_at("message").starts_with("features.label: ")
    expect staff().get("/products/ink").body == saved.body
  })
}

// Some of these grow as they're kept, some shrink, and some join the character before them.
const odd_pieces: List<Str> = [
  "İ",
  "ß",
  "ŉ",
  "ΐ",
  "\u{fb2c}",
  "K",
  "\u{301}",
  "\u{345}",
  " ",
  "\u{200b}",
  "\"",
  "a",
]

type Piece = odd(u8) | any(Char)
type Spare = Int where 0 <= it < 100

test "any product that's saved can be sent back as it was read" (
  pieces: [Piece; 3],
  spare_bytes: Spare,
  name: Name,
) {
  var pattern = ""
  for piece in pieces {
    text: Text = match piece {
      :odd(at) => odd_pieces[at % odd_pieces.size]
      :any(char) => "{char}"
    }

    pattern.add(text)
  }

  repeated = pattern.repeat(100)
  value = repeated.first_bytes(100 - spare_bytes)
  body = json.object().put("name", name).object("features", json.object().put("label", value))
  with_server(() => {
    status = staff().put("/products/ink", body.finish()).status()
    if status == 201 {
      expect_can_be_sent_back("ink")
    } else {
      expect status == 400 and stored_rows("products").is_empty()
    }
  })
}
