// Helpers for the tests that run the real server on a simulated network, disk and clock.
import json
import server/scenarios { Reply, TestClient, as_user }
import ./main

const tokens: List<Str> = [
  "STAFF_TOKENS=ann:[REDACTED]", "PICKER_TOKENS=bo:[REDACTED]",
]

pub fn with_server(scene: fn()) { scenarios.run(main.main, settings: tokens, scene) }

pub fn staff() -> TestClient {
  as_user("ann").with_header("authorization", "Bearer [REDACTED]")
}

pub fn picker() -> TestClient {
  as_user("bo").with_header("authorization", "Bearer [REDACTED]")
}

pub fn put_product(sku: Str, features: Str) -> Reply {
  staff().put("/products/{sku}", `{"name":"Ink","features":` + features + "}")
}

// A file of this size that begins as a PNG does.
pub fn picture(bytes: Size) -> List<u8> {
  var file: List<u8> = [0x89, 'P', 'N', 'G', 13, 10, 26, 10, 0, 0, 0, 13, 'I', 'H', 'D', 'R']
  file.grow_to(bytes, 0xff)
  file
}

// `shows` has spaces between the features' names.
pub fn upload_photo(sku: Str, shows: Str, bytes: Size) -> Reply {
  query = shows.words().map(name => "shows={name}").join("&")
  staff().call_with_bytes("POST", "/products/{sku}/photos?{query}", picture(bytes))
}

pub fn put_bin(bin: Str, aisle: Str, along_cm: Int) -> Reply {
  position = json.object().put("aisle", aisle).put("along_cm", along_cm).put("height_cm", 100)
  staff().put("/bins/{bin}", position.finish())
}

pub fn post_move(sku: Str, from: Str? = none, to: Str? = none) -> Reply {
  staff().post("/moves", json.object().put("sku", sku).put("from", from).put("to", to).finish())
}
