// Helpers for the tests that run the real server on a simulated network, disk and clock.
import json
import server/scenarios { Reply, TestClient, as_user }
import ./main
import ./sample_pictures { png_chunk, png_of }

pub const tokens: List<Str> = [
  "STAFF_TOKENS=ann:[REDACTED]", "PICKER_TOKENS=bo:[REDACTED]",
]

pub fn with_server(settings: [Str] = [], scene: fn()) {
  scenarios.run(main.main, settings: tokens + settings, scene)
}

pub fn staff() -> TestClient {
  as_user("ann").with_header("authorization", "Bearer [REDACTED]")
}

pub fn staff_with_key(key: Str = "key") -> TestClient {
  staff().with_header("idempotency-key", key)
}

pub fn picker() -> TestClient {
  as_user("bo").with_header("authorization", "Bearer [REDACTED]")
}

pub fn put_product(sku: Str, features: Str) -> Reply {
  staff().put("/products/{sku}", `{"name":"Ink","features":` + features + "}")
}

pub fn put_views(sku: Str, views: Str) -> Reply {
  staff().put("/products/{sku}/views", `{"views":` + views + "}")
}

pub fn mark(sku: Str, other: Str) -> Reply { staff().put("/products/{sku}/unlike/{other}", "") }

pub fn unmark(sku: Str, other: Str) -> Reply { staff().delete("/products/{sku}/unlike/{other}") }

pub fn marks_of(sku: Str) -> List<Text> {
  json.decode<List<Text>>(picker().get("/products/{sku}/unlike").json_at("unlike"))
}

// A whole PNG of this size, most of which is one chunk.
pub fn picture(bytes: Size) -> List<u8> {
  png_of(png_chunk("IDAT", List.filled(bytes - 32, u8(0xff))))
}

// `shows` has spaces between the features' names.
pub fn upload_photo(sku: Str, shows: Str, bytes: Size) -> Reply {
  query = shows.words().map(name => "shows={name}").join("&")
  staff().call_with_bytes("POST", "/products/{sku}/photos?{query}", picture(bytes))
}

pub fn put_bin(bin: Str, aisle: Str, along_cm: Int) -> Reply {
  position = json.object().put("aisle", aisle).put("along_cm", along_cm).put("height_cm", 100)
  staff().put("/bins/{bin}", position.finish())
}

pub fn post_move(sku: Str, from: Str? = none, to: Str? = none) -> Reply {
  staff().post("/moves", json.object().put("sku", sku).put("from", from).put("to", to).finish())
}

pub fn pick(bin: Str, sku: Str) -> Reply { picker().get("/bins/{bin}/stock/{sku}") }

pub fn skus_at(reply: Reply, list: Str) -> List<Text> {
  List.filled_by(reply.int_at("{list}.size"), at => reply.text_at("{list}.{at}.sku"))
}

// Each is written as "bin/sku".
pub fn placements_at(reply: Reply, list: Str) -> List<Text> {
  List.filled_by(reply.int_at("{list}.size"), at => {
    "{reply.text_at("{list}.{at}.bin")}/{reply.text_at("{list}.{at}.sku")}"
  })
}

// "ink" shares A1 with "broad", "blue" is just within reach in A2, and B1 is empty. Only "ink" has
// photos: a small one of its cap, which rules out "blue", and a larger one of its tip, for "broad".
pub fn stock_inks() {
  for (bin, aisle, along_cm) in [("A1", "A", 0), ("A2", "A", 150), ("B1", "B", 0)] {
    expect put_bin(bin, aisle, along_cm).status() == 201
  }

  shelve("ink", `{"cap":"red","tip":"fine"}`, "A1")
  shelve("broad", `{"cap":"RED","tip":"broad"}`, "A1")
  shelve("blue", `{"cap":"blue","tip":"fine"}`, "A2")
  expect upload_photo("ink", "tip", 200).status() == 201
  expect upload_photo("ink", "cap", 100).status() == 201
}

pub fn shelve(sku: Str, features: Str, bin: Str) {
  expect put_product(sku, features).status() == 201
  expect post_move(sku, to: bin).status() == 200
}

pub fn expect_refusal(reply: Reply, status: Int, code: Str) {
  expect reply.status() == status and reply.text_at("error") == code
}
