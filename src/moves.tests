import tasks
import server/scenarios
import ./scenes {
  pick, picker, placements_at, post_move, put_bin, put_product, shelve, staff, stock_inks,
  with_server,
}

with scenarios

// The ink starts in A1.
fn with_three_bins(scene: fn()) {
  with_server(() => {
    _ = put_product("ink", `{"cap":"red"}`)
    for at in 1..=3 { _ = put_bin("A{at}", "A", at * 100) }
    expect post_move("ink", to: "A1").status() == 200
    scene()
  })
}

fn stocked_bins() -> List<Text> {
  bins: List<Text> = ["A1", "A2", "A3"]
  bins.filter(bin => picker().get("/bins/{bin}").json_at("stock") == `["ink"]`)
}

test "stock can move, spread, merge and leave" {
  with_three_bins(() => {
    _ = post_move("ink", from: "A1", to: "A2")
    expect stocked_bins() == ["A2"]
    _ = post_move("ink", to: "A3")
    expect stocked_bins() == ["A2", "A3"]
    _ = post_move("ink", from: "A2", to: "A3")
    expect stocked_bins() == ["A3"]
    _ = post_move("ink", from: "A3")
    expect stocked_bins().is_empty()
  })
}

test "a move that's refused changes nothing" {
  with_three_bins(() => {
    expect post_move("ink").status() == 400
    expect post_move("ink", from: "A1", to: "A1").status() == 400
    expect post_move("glue", to: "A1").status() == 404
    expect post_move("ink", from: "A1", to: "Z9").status() == 404
    expect post_move("ink", from: "A2", to: "A3").status() == 409
    expect stocked_bins() == ["A1"]
  })
}

test "a product or a bin can only be deleted once its stock has gone" {
  with_three_bins(() => {
    for path in ["/products/ink", "/bins/A1"] { expect staff().delete(path).status() == 409 }
    _ = post_move("ink", from: "A1")
    for path in ["/products/ink", "/bins/A1"] {
      expect staff().delete(path).status() == 204
      expect staff().delete(path).status() == 404
    }
  })
}

test "when two people move the same stock, it ends up in one place" {
  with_three_bins(() => {
    statuses = simulate(only: [], () => {
      tasks.map_index(2, i => post_move("ink", from: "A1", to: "A{i + 2}").status())
    })

    expect statuses.sorted() == [200, 409]
    expect stocked_bins() == [if statuses[1] == 409 { "A2" } else { "A3" }]
  })
}

test "whatever fails, an acknowledged move is kept and a retry succeeds" {
  with_three_bins(() => {
    client = staff().with_header("idempotency-key", "key")
    body = `{"sku":"ink","from":"A1","to":"A2"}`
    first = simulate(() => client.post("/moves", body))
    expect stocked_bins().size == 1
    if first.end is :status(200) { expect stocked_bins() == ["A2"] }
    expect client.post("/moves", body).status() == 200
    expect stocked_bins() == ["A2"]
  })
}

test "a move chooses again at both ends, and lists the photos that are still wanted" {
  with_server(() => {
    stock_inks()
    shelve("green", `{"cap":"green","tip":"fine"}`, "B1")
    shelve("cable", `{"plug":"usb"}`, "B1")
    away = post_move("blue", from: "A2", to: "B1")
    expect placements_at(away, "answers") == ["B1/blue", "B1/green", "A1/ink"]
    expect away.json_at("answers.1.wanted_photos")
      == `[{"shows":{"cap":"green"},"settles":["blue"]}]`
    expect away.json_at("answers.2.photo.shows") == `{"tip":"fine"}`
    expect away.json_at("answers.2") == pick("A1", "ink").body
  })
}

test "a move on a crowded shelf names each placement that it affects, once" {
  with_three_bins(() => {
    for n in 10..61 { shelve("ink{n}", `{"cap":"blue"}`, "A1") }
    moved = post_move("ink", from: "A1", to: "A2")
    expect moved.int_at("answers.size") == 50 and moved.int_at("answers.0.unresolved.size") == 51
    expect placements_at(moved, "also_affected") == ["A1/ink59", "A1/ink60"]
  })
}

test "a repeated move isn't made again, even once its product has been deleted" {
  with_three_bins(() => {
    client = staff().with_header("idempotency-key", "key")
    body = `{"sku":"ink","from":"A1","to":"A2"}`
    expect client.post("/moves", body).status() == 200
    expect client.post("/moves", `{"sku":"ink","to":"A3"}`).status() == 409
    _ = post_move("ink", from: "A2")
    for path in ["/bins/A2", "/products/ink"] {
      expect staff().delete(path).status() == 204
      expect client.post("/moves", body).json_at("answers") == "[]"
    }
  })
}
