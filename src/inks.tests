// The inks that scenes start from, and ways to upload a picture of the red one.
import tasks
import server/scenarios { Reply, TestClient, wait }
import ./scenes { picker, picture, put_bin, put_product, shelve, staff, with_server }

pub const red = `{"cap":"red","tip":"fine"}`

// Red is in the catalog, and on no shelf.
pub fn with_red(scene: fn()) {
  with_server(() => {
    expect put_product("red", red).status() == 201
    scene()
  })
}

// They share A1, and differ only on their caps.
pub fn with_red_and_blue(scene: fn()) {
  with_server(() => {
    expect put_bin("A1", "A", 0).status() == 201
    shelve("red", red, "A1")
    shelve("blue", `{"cap":"blue","tip":"fine"}`, "A1")
    scene()
  })
}

pub fn upload_red(client: TestClient, query: Str, file: [u8]) -> Reply {
  path = if query.is_empty() { "/products/red/photos" } else { "/products/red/photos?{query}" }
  client.call_with_bytes("POST", path, file)
}

// `meanwhile` runs when the file is halfway there.
pub fn upload_during(
  client: TestClient,
  query: Str,
  file: [u8],
  meanwhile: concurrent fn(),
) -> Reply {
  replies = tasks.map_index(2, at => {
    if at == 0 {
      return some(upload_red(client.with_slow_body(10s), query, file))
    }

    wait(5s)
    meanwhile()
    none
  })

  replies[0] else panic("the first task uploads")
}

pub fn count_photos() -> Int { picker().get("/products/red/photos").int_at("photos.size") }
