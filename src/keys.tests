// How long an idempotency key is remembered. test/many_keys.py checks how many there can be.
import server/scenarios { Reply, StoredRow, day, kill, power_loss, start, stored_rows, wait }
import ./inks { count_photos, upload_red, with_red_and_blue }
import ./sample_pictures { OnePixel }
import ./scenes { picker, post_move, put_bin, put_product, put_views, staff_with_key, unmark }

with scenarios

fn upload_under(key: Str, sample: OnePixel = :png) -> Reply {
  upload_red(staff_with_key(key), "shows=cap", sample.file())
}

fn move_under(key: Str) -> Reply {
  staff_with_key(key).post("/moves", `{"sku":"red","from":"A1","to":"B1"}`)
}

fn stock_in(bin: Str) -> Text { picker().get("/bins/{bin}").json_at("stock") }

test "an upload and a move that are retried days later aren't made again" {
  with_red_and_blue(() => {
    expect put_bin("B1", "B", 0).status() == 201
    id = upload_under("k1").text_at("id")
    expect move_under("k2").status() == 200
    expect post_move("red", from: "B1", to: "A1").status() == 200
    kill()
    start([])

    // These end after 25 hours, after three days, and after six days and 23 hours.
    for pause in [25h, 47h, 3 * day + 23h] {
      wait(pause)
      again = upload_under("k1")
      expect again.status() == 201 and again.text_at("id") == id
      expect move_under("k2").status() == 200
      expect count_photos() == 1
      expect stock_in("A1") == `["blue","red"]` and stock_in("B1") == "[]"
    }

    refused = upload_under("k1", :gif)
    expect refused.status() == 409 and refused.text_at("error") == "key_reused"
  })
}

type Write = upload | move | save_product | save_views | save_bin | save_mark

fn Write.send(self) -> Reply {
  client = staff_with_key(@name)
  match self {
    :upload => upload_under(@name)
    :move => move_under(@name)
    :save_product => client.put("/products/blue", `{"name":"Ink","features":{"cap":"navy"}}`)
    :save_views => client.put("/products/red/views", `{"views":{"front":["cap"]}}`)
    :save_bin => client.put("/bins/B1", `{"aisle":"C","along_cm":0,"height_cm":0}`)
    :save_mark => client.put("/products/red/unlike/blue", "")
  }
}

// After this, it would show if any of those writes were made again.
fn undo_writes() {
  expect post_move("red", from: "B1", to: "A1").status() == 200
  expect put_product("blue", `{"cap":"blue","tip":"fine"}`).status() == 200
  expect put_views("red", `{}`).status() == 200
  expect put_bin("B1", "B", 0).status() == 200
  expect unmark("red", "blue").status() == 204
}

fn warehouse() -> List<List<StoredRow>> {
  ["products", "photos", "bins", "stock", "views", "marks"].map(table => stored_rows(table))
}

type Minutes = Int where 0 <= it < 7 * 24 * 60
type Meanwhile = nothing | crash | power_failure

test "no write is made twice under its key, at any time in seven days" (
  retries: [(Minutes, Meanwhile); 3],
) {
  set_time_limit(120s)
  last_minute: (Minutes, Meanwhile) = (7 * 24 * 60 - 1, :crash)
  with_red_and_blue(() => {
    expect put_bin("B1", "B", 0).status() == 201
    first_use = Clock.now()
    statuses = Write.all.map(write => write.send().status())
    undo_writes()
    before = warehouse()
    for (minutes, meanwhile) in retries.sorted_by(retry => retry.0) + [last_minute] {
      wait(max(first_use + 1m * minutes - Clock.now(), 0s), jumps: 5)
      if meanwhile != :nothing {
        if meanwhile == :crash { kill() } else { power_loss() }
        start([])
      }

      expect Write.all.map(write => write.send().status()) == statuses
      expect warehouse() == before
    }
  })
}
