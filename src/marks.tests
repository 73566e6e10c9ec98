import tasks
import server/scenarios { power_loss, start, stored_rows }
import ./scenes {
  mark, marks_of, pick, picker, placements_at, post_move, put_bin, put_product, put_views, skus_at,
  staff, unmark, upload_photo, with_server,
}

with scenarios

const red = `{"cap":"red","clip":"steel","ink":"gel","tip":"fine"}`

fn with_catalog(scene: fn()) {
  catalog: List<(Text, Text)> = [
    ("red", red),
    ("blue", red.replace("red", "blue")),
    ("green", red.replace("red", "green")),
    ("bold", red.replace("fine", "bold")),
    ("bottle", `{"brand":"acme","color":"white","volume":"250"}`),
    ("cable", `{"brand":"acme","color":"white","length":"1m"}`),
  ]

  with_server(() => {
    for (sku, features) in catalog { expect put_product(sku, features).status() == 201 }
    scene()
  })
}

test "either order names the same mark" {
  with_catalog(() => {
    expect mark("bottle", "cable").status() == 204 and mark("cable", "bottle").status() == 204
    expect picker().get("/products/cable/unlike").body == `{"unlike":["bottle"]}`
    expect marks_of("bottle") == ["cable"]
    (sku, other) = each(("bottle", "cable"), ("cable", "bottle"))
    expect unmark(sku, other).status() == 204 and unmark(other, sku).status() == 404
    expect marks_of("bottle") == [] and marks_of("cable") == []
  })
}

test "marks are sorted by bytes, and aren't shared with an SKU that begins the same" {
  sorted: List<Text> = ["-", "10", "9", "Red", "_", "re", "red-", "red.", "red0", "red_", "z"]
  with_catalog(() => {
    for sku in reverse sorted {
      _ = put_product(sku, red)
      expect mark("red", sku).status() == 204
    }

    expect marks_of("red") == sorted
    for sku in sorted { expect marks_of(sku) == ["red"] }
    expect staff().delete("/products/re").status() == 204
    expect marks_of("red") == sorted.filter(sku => sku != "re")
  })
}

test "marks outlast a save and a restart, and are deleted with either product" {
  with_catalog(() => {
    for (sku, other) in [("red", "green"), ("red", "blue"), ("blue", "red")] {
      expect mark(sku, other).status() == 204
    }

    expect marks_of("red") == ["blue", "green"]
    expect put_product("blue", red.replace("red", "navy")).status() == 200
    power_loss()
    start([])
    expect marks_of("red") == ["blue", "green"] and marks_of("blue") == ["red"]
    expect staff().delete("/products/green").status() == 204
    expect put_product("green", red.replace("red", "green")).status() == 201
    expect marks_of("green") == [] and marks_of("red") == ["blue"]

    for other in ["blue", "red"] { _ = mark("green", other) }
    expect staff().delete("/products/green").status() == 204
    expect marks_of("blue") == ["red"] and marks_of("red") == ["blue"]
  })
}

test "a mark takes staff, and two products that exist" {
  with_catalog(() => {
    expect mark("red", "red").status() == 400
    for (sku, other) in [("red", "glue"), ("glue", "red"), ("glue", "glue")] {
      expect mark(sku, other).status() == 404 and unmark(sku, other).status() == 404
    }

    expect picker().get("/products/glue/unlike").status() == 404
    expect unmark("red", "blue").status() == 404 and unmark("red", "red").status() == 404
    expect picker().put("/products/red/unlike/blue", "").status() == 403
    expect picker().delete("/products/red/unlike/blue").status() == 403
    expect picker().get("/products/red/unlike").body == `{"unlike":[]}`
    expect stored_rows("marks").is_empty()
  })
}

test "a mark never outlives a product that's deleted at the same time" {
  with_catalog(() => {
    statuses = simulate(only: [], () => tasks.map_index(2, at => {
      if at == 0 { staff().delete("/products/red").status() } else { mark("red", "blue").status() }
    }))

    expect statuses == [204, 204] or statuses == [204, 404]
    expect marks_of("blue") == []
  })
}

test "when two people take a mark off, just one of them finds it" {
  with_catalog(() => {
    _ = mark("red", "blue")
    pair = ["red", "blue"]
    statuses =
      simulate(only: [], () => tasks.map_index(2, at => unmark(pair[at], pair[1 - at]).status()))
    expect statuses.sorted() == [204, 404] and marks_of("red") == []
  })
}

// A bin's aisle is its first letter.
fn fill(bin: Str, skus: Str) {
  _ = put_bin(bin, bin.first_bytes(1), 0)
  for sku in skus.words() { expect post_move(sku, to: bin).status() == 200 }
}

fn named_in(bin: Str, sku: Str) -> List<Text> {
  told = pick(bin, sku)
  skus_at(told, "ruled_out") + skus_at(told, "unresolved")
}

fn stuck() -> List<Text> {
  lists = staff().get("/shots")
  List.filled_by(lists.int_at("stuck.size"), at => {
    left = lists.int_at("stuck.{at}.left")
    "{lists.text_at("stuck.{at}.sku")} {left} {lists.text_at("stuck.{at}.reason")}"
  })
}

test "a marked pair leave each other's answers and the lists, wherever they move" {
  with_catalog(() => {
    fill("A1", "bottle cable")
    expect skus_at(pick("A1", "bottle"), "unresolved") == ["cable"]
    expect skus_at(pick("A1", "cable"), "unresolved") == ["bottle"]
    expect stuck() == ["bottle 1 no_difference", "cable 1 no_difference"]

    _ = mark("bottle", "cable")
    for bin in ["A1", "B1"] {
      if bin != "A1" { fill(bin, "bottle cable") }
      expect named_in(bin, "bottle") == [] and named_in(bin, "cable") == []
      expect staff().get("/confusions").body == `{"answers":[],"next":null}`
      expect staff().get("/shots").body == `{"shots":[],"stuck":[],"total_shots":0,"total_stuck":0}`
      expect marks_of("cable") == ["bottle"]
    }
  })
}

test "a marked product doesn't sway the photo, until the mark is taken off" {
  with_catalog(() => {
    fill("A1", "red blue green bold")
    cap = upload_photo("red", "cap", 200).body
    tip = upload_photo("red", "tip", 100).body
    (first, blues) = (pick("A1", "red"), pick("A1", "blue"))
    expect first.json_at("photo") == cap and skus_at(first, "unresolved") == ["bold"]

    _ = mark("green", "red")
    told = pick("A1", "red")
    expect told.json_at("photo") == tip
    expect skus_at(told, "ruled_out") == ["bold"] and skus_at(told, "unresolved") == ["blue"]
    expect told.json_at("wanted_photos")
      == `[{"shows":{"cap":"red","tip":"fine"},"settles":["blue"]}]`
    expect pick("A1", "blue").body == blues.body
    expect named_in("A1", "blue") == ["bold", "green", "red"]

    _ = unmark("red", "green")
    expect pick("A1", "red").body == first.body
  })
}

test "a marked product in another bin doesn't sway a wanted photo" {
  with_catalog(() => {
    fill("A1", "red bold")
    fill("B1", "red blue bold")
    _ = upload_photo("red", "cap", 100)
    expect pick("A1", "red").json_at("wanted_photos.0.shows") == `{"cap":"red","tip":"fine"}`
    _ = mark("red", "blue")
    expect pick("A1", "red").json_at("wanted_photos.0.shows") == `{"tip":"fine"}`
  })
}

test "a marked product doesn't sway a shot" {
  with_catalog(() => {
    fill("A1", "red bold")
    fill("B1", "red blue bold")
    _ = put_views("red", `{"front":["cap"],"nib":["tip"]}`)
    first = staff().get("/shots")
    expect first.json_at("shots.0.views") == `["front","nib"]`
    expect first.int_at("shots.0.settled") == 3

    _ = mark("red", "bold")
    expect staff().get("/shots").json_at("shots")
      == `[{"sku":"red","name":"Ink","views":["front"],"shows":{"cap":"red"},`
        + `"settled":1,"left":0,"by_bin":{"B1":1}}]`
    expect stuck() == ["blue 2 no_views", "bold 1 no_views"]
  })
}

test "a move's reply leaves out a product that's marked with the one that moved" {
  with_catalog(() => {
    fill("A1", "red bold")
    _ = mark("red", "blue")
    moved = post_move("blue", to: "A1")
    expect placements_at(moved, "answers") == ["A1/blue", "A1/bold"]
    expect skus_at(moved, "answers.0.unresolved") == ["bold"]
    expect skus_at(moved, "answers.1.unresolved") == ["blue", "red"]
    expect moved.json_at("also_affected") == "[]"
    expect placements_at(post_move("blue", from: "A1"), "answers") == ["A1/bold"]
  })
}

test "a mark has no effect while one product's features are all among the other's" {
  with_catalog(() => {
    twin = each(red, `{"cap":"red"}`)
    _ = put_product("twin", twin)
    fill("A1", "red")
    expect mark("red", "twin").status() == 204 and marks_of("red") == ["twin"]
    expect placements_at(post_move("twin", to: "A1"), "answers") == ["A1/twin", "A1/red"]
    expect named_in("A1", "red") == ["twin"] and named_in("A1", "twin") == ["red"]
    expect stuck() == ["red 1 no_difference", "twin 1 no_difference"]

    _ = put_product("twin", `{"cap":"red","clip":"steel","length":"1m"}`)
    expect named_in("A1", "red") == [] and named_in("A1", "twin") == [] and stuck() == []
    _ = put_product("twin", twin)
    expect named_in("A1", "red") == ["twin"]
  })
}

test "a picker who asks while a pair is marked gets the old answer or the new" {
  with_catalog(() => {
    fill("A1", "red blue bold")
    before = pick("A1", "red").body
    replies = simulate(only: [], () => tasks.map_index(2, at => {
      if at == 0 { pick("A1", "red") } else { mark("red", "blue") }
    }))

    after = pick("A1", "red").body
    expect after != before and (replies[0].body == before or replies[0].body == after)
  })
}
