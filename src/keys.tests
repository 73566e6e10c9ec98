// How long an idempotency key is remembered. test/many_keys.py checks how many there can be.
import server/scenarios { Reply, TestClient, day, kill, start, wait }
import ./sample_pictures { OnePixel }
import ./scenes { picker, post_move, put_bin, shelve, staff, with_server }

with scenarios

fn with_inks(scene: fn()) {
  with_server(() => {
    for (bin, aisle) in [("A1", "A"), ("B1", "B")] { _ = put_bin(bin, aisle, 0) }
    shelve("red", `{"cap":"red","tip":"fine"}`, "A1")
    shelve("blue", `{"cap":"blue","tip":"fine"}`, "A1")
    scene()
  })
}

fn under(key: Str) -> TestClient { staff().with_header("idempotency-key", key) }

fn upload_under(key: Str, sample: OnePixel = :png) -> Reply {
  under(key).call_with_bytes("POST", "/products/red/photos?shows=cap", sample.file())
}

fn move_under(key: Str) -> Reply {
  under(key).post("/moves", `{"sku":"red","from":"A1","to":"B1"}`)
}

fn stock_in(bin: Str) -> Text { picker().get("/bins/{bin}").json_at("stock") }

fn count_photos() -> Int { picker().get("/products/red/photos").int_at("photos.size") }

test "an upload and a move that are retried days later aren't made again" {
  with_inks(() => {
    id = upload_under("k1").text_at("id")
    expect move_under("k2").status() == 200
    expect post_move("red", from: "B1", to: "A1").status() == 200
    kill()
    start([])

    // These end after 25 hours, after three days, and after six days and 23 hours.
    for pause in [25h, 47h, 3 * day + 23h] {
      wait(pause)
      again = upload_under("k1")
      expect again.status() == 201 and again.text_at("id") == id
      expect move_under("k2").status() == 200
      expect count_photos() == 1
      expect stock_in("A1") == `["blue","red"]` and stock_in("B1") == "[]"
    }

    refused = upload_under("k1", :gif)
    expect refused.status() == 409 and refused.text_at("error") == "key_reused"
  })
}
