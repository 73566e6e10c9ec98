import tasks
import server/scenarios { Reply, power_loss, start, stored_rows }
import ./scenes { mark, marks_of, picker, put_product, staff, unmark, with_server }

with scenarios

const red = `{"cap":"red","clip":"steel","ink":"gel","tip":"fine"}`

fn with_catalog(scene: fn()) {
  catalog: List<(Text, Text)> = [
    ("red", red),
    ("blue", red.replace("red", "blue")),
    ("green", red.replace("red", "green")),
    ("bold", red.replace("fine", "bold")),
    ("bottle", `{"brand":"acme","color":"white","volume":"250"}`),
    ("cable", `{"brand":"acme","color":"white","length":"1m"}`),
  ]

  with_server(() => {
    for (sku, features) in catalog { expect put_product(sku, features).status() == 201 }
    scene()
  })
}

test "either order names the same mark" {
  with_catalog(() => {
    expect mark("bottle", "cable").status() == 204 and mark("cable", "bottle").status() == 204
    expect picker().get("/products/cable/unlike").body == `{"unlike":["bottle"]}`
    expect marks_of("bottle") == ["cable"]
    (sku, other) = each(("bottle", "cable"), ("cable", "bottle"))
    expect unmark(sku, other).status() == 204 and unmark(other, sku).status() == 404
    expect marks_of("bottle") == [] and marks_of("cable") == []
  })
}

test "marks are sorted by bytes, and aren't shared with an SKU that begins the same" {
  sorted: List<Text> = ["-", "10", "9", "Red", "_", "re", "red-", "red.", "red0", "red_", "z"]
  with_catalog(() => {
    for sku in reverse sorted {
      _ = put_product(sku, red)
      expect mark("red", sku).status() == 204
    }

    expect marks_of("red") == sorted
    for sku in sorted { expect marks_of(sku) == ["red"] }
    expect staff().delete("/products/re").status() == 204
    expect marks_of("red") == sorted.filter(sku => sku != "re")
  })
}

test "marks outlast a save and a restart, and are deleted with either product" {
  with_catalog(() => {
    for (sku, other) in [("red", "green"), ("red", "blue"), ("blue", "red")] {
      expect mark(sku, other).status() == 204
    }

    expect marks_of("red") == ["blue", "green"]
    expect put_product("blue", red.replace("red", "navy")).status() == 200
    power_loss()
    start([])
    expect marks_of("red") == ["blue", "green"] and marks_of("blue") == ["red"]
    expect staff().delete("/products/green").status() == 204
    expect put_product("green", red.replace("red", "green")).status() == 201
    expect marks_of("green") == [] and marks_of("red") == ["blue"]

    for other in ["blue", "red"] { _ = mark("green", other) }
    expect staff().delete("/products/green").status() == 204
    expect marks_of("blue") == ["red"] and marks_of("red") == ["blue"]
  })
}

test "a mark takes staff, and two products that exist" {
  with_catalog(() => {
    expect mark("red", "red").status() == 400
    for (sku, other) in [("red", "glue"), ("glue", "red"), ("glue", "glue")] {
      expect mark(sku, other).status() == 404 and unmark(sku, other).status() == 404
    }

    expect picker().get("/products/glue/unlike").status() == 404
    expect unmark("red", "blue").status() == 404 and unmark("red", "red").status() == 404
    expect picker().put("/products/red/unlike/blue", "").status() == 403
    expect picker().delete("/products/red/unlike/blue").status() == 403
    expect picker().get("/products/red/unlike").body == `{"unlike":[]}`
    expect stored_rows("marks").is_empty()
  })
}

test "a mark never outlives a product that's deleted at the same time" {
  with_catalog(() => {
    statuses = simulate(only: [], () => tasks.map_index(2, at => {
      if at == 0 { staff().delete("/products/red").status() } else { mark("red", "blue").status() }
    }))

    expect statuses == [204, 204] or statuses == [204, 404]
    expect marks_of("blue") == []
  })
}

test "when two people take a mark off, just one of them finds it" {
  with_catalog(() => {
    _ = mark("red", "blue")
    pair = ["red", "blue"]
    statuses =
      simulate(only: [], () => tasks.map_index(2, at => unmark(pair[at], pair[1 - at]).status()))
    expect statuses.sorted() == [204, 404] and marks_of("red") == []
  })
}
