// The inks that scenes start from, and ways to upload a picture of the red one.
import json { Json }
import tasks
import server/scenarios { Reply, TestClient, wait }
import ./samples { features_of }
import ./scenes {
  pick, picker, post_move, put_bin, put_product, put_views, shelve, staff, upload_photo,
  with_server,
}

pub const red = `{"cap":"red","tip":"fine"}`

// Red is in the catalog, and on no shelf.
pub fn with_red(scene: fn()) {
  with_server(() => {
    expect put_product("red", red).status() == 201
    scene()
  })
}

// They share A1, and differ only on their caps.
pub fn with_red_and_blue(scene: fn()) {
  with_server(() => {
    expect put_bin("A1", "A", 0).status() == 201
    shelve("red", red, "A1")
    shelve("blue", `{"cap":"blue","tip":"fine"}`, "A1")
    scene()
  })
}

pub fn upload_red(client: TestClient, query: Str, file: [u8]) -> Reply {
  path = if query.is_empty() { "/products/red/photos" } else { "/products/red/photos?{query}" }
  client.call_with_bytes("POST", path, file)
}

// `meanwhile` runs when the file is halfway there.
pub fn upload_during(
  client: TestClient,
  query: Str,
  file: [u8],
  meanwhile: concurrent fn(),
) -> Reply {
  replies = tasks.map_index(2, at => {
    if at == 0 {
      return some(upload_red(client.with_slow_body(10s), query, file))
    }

    wait(5s)
    meanwhile()
    none
  })

  replies[0] else panic("the first task uploads")
}

pub fn count_photos() -> Int { picker().get("/products/red/photos").int_at("photos.size") }

// Each has its SKU, and how it differs from a red one of four features.
pub const inks: List<(Text, Text)> = [
  ("red", ""),
  ("twin", ""),
  ("blue", "cap=blue"),
  ("green", "cap=green"),
  ("bold", "tip=bold"),
  ("medium", "tip=medium"),
  ("gold", "clip=gold"),
  ("brass", "clip=brass"),
]

pub const three_views = `{"back":["clip"],"front":["cap"],"nib":["tip"]}`

pub fn put_ink(sku: Str, difference: Str) {
  features = features_of("cap=red clip=steel ink=gel tip=fine {difference}")
  body = json.object().put("name", "Ink {sku}").put("features", features)
  expect staff().put("/products/{sku}", body.finish()).status() is 200 | 201
}

// Each text names what shares a bin with red. The bins are A1, B1 and C1, in aisles A, B and C.
pub fn stock_red_beside(others: [Str]) {
  for (sku, difference) in inks { put_ink(sku, difference) }
  for at, skus in others {
    aisle = ["A", "B", "C"][at]
    expect put_bin("{aisle}1", aisle, 0).status() == 201
    for sku in "red {skus}".words() { expect post_move(sku, to: "{aisle}1").status() == 200 }
  }
}

// Red has a photo of its cap and three views, and the others have neither.
pub fn with_red_beside(others: [Str], scene: fn()) {
  with_server(() => {
    stock_red_beside(others)
    expect upload_photo("red", "cap", 100).status() == 201
    expect put_views("red", three_views).status() == 200
    scene()
  })
}

data Wanted is Json { shows: Map<Text, Text>, settles: List<Text> }

// Red's wanted photos in A1, each as its features and then what it settles.
pub fn wants() -> List<Text> {
  json.decode<List<Wanted>>(pick("A1", "red").json_at("wanted_photos"))
    .map(wanted => "{wanted.shows.keys().join(" ")}: {wanted.settles.join(" ")}")
}
