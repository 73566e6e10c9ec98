import tasks
import server/scenarios { Reply, TestClient, kill, start, stored_rows, wait }
import ./scenes { picture, put_product, staff, upload_during, with_server }

with scenarios

fn with_ink(scene: fn()) {
  with_server(() => {
    expect put_product("ink", `{"cap":"red"}`).status() == 201
    scene()
  })
}

fn with_key() -> TestClient { staff().with_header("idempotency-key", "key") }

fn send(client: TestClient, file: [u8]) -> Reply {
  client.call_with_bytes("POST", "/products/ink/photos", file)
}

// There are this many photos, and no other file is kept.
fn expect_saved(count: Int) {
  expect stored_rows("photos").size == count and stored_rows("kit_files").size == count
  expect stored_rows("unclaimed_files").is_empty()
}

test "of uploads that share a key and overlap, one is saved and just its twins get its reply" {
  files = [picture(100), picture(100), picture(101), copy picture(100)[..99]]
  with_ink(() => {
    replies = simulate(
      only: [],
      () => tasks.map_index(4, at => send(with_key().with_slow_body(1s), files[at])),
    )
    saved = staff().get("/products/ink/photos").json_at("photos.0")
    expect_saved(1)
    for at in 0..3 {
      if saved.contains(`"bytes":` + "{files[at].size}") {
        expect replies[at].status() == 201 and replies[at].body == saved
      } else {
        expect replies[at].text_at("error") == "key_reused"
      }
    }

    // It's a different request if the key was used before it began.
    expect replies[3].text_at("error") is "incomplete_picture" | "key_reused"
  })
}

test "an upload that's overtaken under its key isn't saved" {
  is_twin = each(true, false)
  with_ink(() => {
    replies = tasks.map_index(2, at => {
      if at == 0 { return send(with_key().with_slow_body(10s), picture(10_000)) }
      wait(5s)
      send(with_key(), picture(if is_twin { 10_000 } else { 100 }))
    })

    expect replies[1].status() == 201
    expect if is_twin {
      replies[0].body == replies[1].body
    } else {
      replies[0].text_at("error") == "key_reused"
    }

    expect_saved(1)
  })
}

test "a key that another route has used is refused, and the other way around" {
  product = `{"name":"Glue","features":{"cap":"red"}}`
  is_upload_first = each(true, false)
  with_ink(() => {
    if is_upload_first {
      expect send(with_key(), picture(100)).status() == 201
      expect with_key().put("/products/glue", product).text_at("error") == "key_reused"
    } else {
      expect with_key().put("/products/glue", product).status() == 201
      expect send(with_key(), picture(100)).text_at("error") == "key_reused"
    }
  })
}

test "an upload that's refused once its picture has arrived leaves no file" {
  with_ink(() => {
    statuses = tasks.map_index(2, at => {
      if at == 0 {
        return send(staff().with_slow_body(10s), picture(10_000)).status()
      }

      wait(5s)
      staff().delete("/products/ink").status()
    })

    expect statuses == [404, 204]
    expect_saved(0)
  })
}

const of_cap = "/products/ink/photos?shows=cap"

test "a deleted product's picture doesn't land on its successor" {
  successor = each(`{"cap":"red","tip":"chisel"}`, `{"cap":"red"}`)
  with_ink(() => {
    refused = upload_during(with_key(), of_cap, () => {
      expect staff().delete("/products/ink").status() == 204
      expect put_product("ink", successor).status() == 201
    })

    expect refused.status() == 404
    expect_saved(0)
    expect with_key().call_with_bytes("POST", of_cap, picture(10_000)).status() == 201
    expect_saved(1)
  })
}

test "an upload that's overtaken under its key is a repeat, even if its product was replaced" {
  with_ink(() => {
    overtaken = upload_during(with_key(), of_cap, () => {
      expect staff().delete("/products/ink").status() == 204
      expect put_product("ink", `{"cap":"red"}`).status() == 201
      expect with_key().call_with_bytes("POST", of_cap, picture(10_000)).status() == 201
    })

    expect overtaken.body == staff().get("/products/ink/photos").json_at("photos.0")
    expect_saved(1)
  })
}

test "a product that's only saved during an upload gets its photo" {
  with_ink(() => {
    uploaded = upload_during(with_key(), of_cap, () => {
      expect put_product("ink", `{"cap":"red","tip":"broad"}`).status() == 200
    })

    expect uploaded.status() == 201 and uploaded.json_at("is_outdated") == "false"
  })
}

type Change = delete_ink | save_same_ink | save_capless_ink | delete_glue | save_glue

fn Change.make(self) {
  _ = match self {
    :delete_ink => staff().delete("/products/ink")
    :save_same_ink => put_product("ink", `{"cap":"red"}`)
    :save_capless_ink => put_product("ink", `{"tip":"fine"}`)
    :delete_glue => staff().delete("/products/glue")
    :save_glue => put_product("glue", `{"cap":"red"}`)
  }
}

test "whatever happens to the catalog during an upload, its photo goes to no other product" {
  set_time_limit(120s)
  changes = [each(Change.all), each(Change.all), each(Change.all)]
  last_save = changes.last_where(change => change is :save_same_ink | :save_capless_ink)
  status = if changes.has(:delete_ink) {
    404
  } else if last_save is some(:save_capless_ink) {
    400
  } else {
    201
  }

  with_ink(() => {
    uploaded = upload_during(with_key(), of_cap, () => {
      for change in changes { change.make() }
    })

    expect uploaded.status() == status
    expect_saved(if status == 201 { 1 } else { 0 })

    // A refused upload has left its key free.
    Change.save_same_ink.make()
    expect send(with_key(), picture(100)).status() == if status == 201 { 409 } else { 201 }
  })
}

test "whatever fails during an upload, no file is left over after the next start" {
  set_time_limit(120s)
  with_ink(() => {
    _ = simulate(() => send(with_key(), picture(100)))
    kill()
    start([])
    expect send(with_key(), picture(100)).status() == 201
    expect_saved(1)
  })
}

test "the body has to be the file itself" {
  (name, value, status) = each(
    ("content-range", "bytes 0-99/200", 400),
    ("content-encoding", "gzip", 415),
    ("content-encoding", "Identity", 201),
  )

  with_ink(() => expect send(staff().with_header(name, value), picture(100)).status() == status)
}
