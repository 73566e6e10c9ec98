import server/scenarios { Reply }
import ./inks {
  inks, put_ink, stock_red_beside, three_views, upload_red, with_red_and_blue, with_red_beside,
}
import ./samples { features_of }
import ./scenes {
  pick, picker, picture, post_move, put_bin, put_views, staff, upload_photo, with_server,
}

with scenarios

fn lists(query: Str = "") -> Lists { json.decode<Lists>(staff().get("/shots?{query}").body) }

// Each has its views, how many confusions it settles and leaves, and where it settles them.
fn shots(query: Str = "") -> List<Text> {
  lists(query).shots.map(shot => {
    by_bin = shot.by_bin.map((bin, settled) => "{bin}={settled}").join(" ")
    "{shot.sku}: {shot.views.join(" ")}, settled {shot.settled}, left {shot.left}, {by_bin}"
  })
}

fn stuck(query: Str = "") -> List<Text> {
  lists(query).stuck.map(product => "{product.sku} {product.left} {product.reason.name}")
}

fn totals(query: Str = "") -> (Int, Int) { (lists(query).total_shots, lists(query).total_stuck) }

fn shoot_red(query: Str) -> Reply { upload_red(staff(), query, picture(5_000)) }

test "a listed shot is uploaded by its views, and its product leaves the lists" {
  with_red_beside(["bold blue"], () => {
    expect staff().get("/shots").body
      == `{"shots":[{"sku":"red","name":"Ink red","views":["front","nib"],`
        + `"shows":{"cap":"red","tip":"fine"},"settled":1,"left":0,"by_bin":{"A1":1}}],`
        + `"stuck":[{"sku":"blue","name":"Ink blue","left":2,"reason":"no_views"},`
        + `{"sku":"bold","name":"Ink bold","left":2,"reason":"no_views"}],`
        + `"total_shots":1,"total_stuck":2}`
    uploaded = shoot_red("view=front&view=nib")
    expect uploaded.json_at("shows") == `{"cap":"red","tip":"fine"}`
    expect pick("A1", "red").json_at("photo") == uploaded.body
    expect shots() == [] and stuck() == ["blue 2 no_views", "bold 2 no_views"]
  })
}

test "a shot only counts where it would be chosen, and isn't listed if it would tie" {
  with_red_beside(["bold", "blue green bold"], () => {
    expect shots() == ["red: front nib, settled 2, left 0, A1=1 B1=1"]
    _ = put_views("red", `{"back":["clip"],"nib":["tip"]}`)
    expect shots() == ["red: nib, settled 1, left 1, A1=1"]
    _ = post_move("green", from: "B1")
    expect shots() == [] and stuck().has("red 2 no_shot")
  })
}

test "a tie goes to the first names, and a shot has two views at most" {
  with_red_beside(["blue bold medium gold brass"], () => {
    expect shots() == ["red: back front, settled 2, left 2, A1=2"]
    _ = shoot_red("view=back&view=front")
    expect shots() == [] and stuck().last() == "red 2 no_shot"
    _ = put_views("red", three_views.replace("}", `,"side":["cap","clip","ink"]}`))
    expect shots() == ["red: nib side, settled 2, left 0, A1=2"]
    expect lists().shots[0].shows == features_of("cap=red clip=steel ink=gel tip=fine")
  })
}

test "shots are ranked before they're cut, and an aisle's products are judged in all their bins" {
  with_server(() => {
    stock_red_beside(["bold", "green blue"])
    for (sku, _) in inks { _ = put_views(sku, three_views) }
    all = shots()
    expect all == [
      "red: front nib, settled 3, left 0, A1=1 B1=2",
      "blue: front, settled 2, left 0, B1=2",
      "green: front, settled 2, left 0, B1=2",
      "bold: nib, settled 1, left 0, A1=1",
    ]
    expect stuck() == [] and totals() == (4, 0)
    expect shots("limit=2") == all[..2] and totals("limit=2") == (4, 0)
    for query in ["aisle=a", "aisle=A&limit=500"] {
      expect shots(query) == [all[0], all[3]] and totals(query) == (2, 0)
    }

    expect staff().get("/shots?aisle=Z").body
      == `{"shots":[],"stuck":[],"total_shots":0,"total_stuck":0}`
  })
}

test "stuck products are ranked with their reasons, and an outdated photo settles nothing" {
  with_red_beside(["twin blue"], () => {
    expect shots() == []
    expect stuck() == ["blue 2 no_views", "twin 2 no_views", "red 1 no_difference"]
    expect stuck("limit=1") == ["blue 2 no_views"] and totals("limit=1") == (0, 3)
    put_ink("red", "cap=pink")
    expect shots() == ["red: front, settled 2, left 0, A1=2"]
    expect lists().shots[0].shows == features_of("cap=pink")
  })
}

test "a product with the most photos keeps its shot, which fits once a photo is deleted" {
  with_red_beside(["bold blue"], () => {
    urls = List.filled_by(99, _ => upload_photo("red", "", 100).text_at("url"))
    expect shots() == ["red: front nib, settled 1, left 0, A1=1"]
    expect shoot_red("view=front&view=nib").text_at("error") == "too_many_photos"
    _ = staff().delete(urls[0])
    expect shoot_red("view=front&view=nib").status() == 201 and shots() == []
  })
}

test "only staff get the lists, and only by `limit` and `aisle`" {
  with_server(() => {
    expect picker().get("/shots?limit=0").status() == 403
    for query in [
      "limit=0", "limit=501", "limit=", "limit=two", "limit=1&limit=2", "aisle=", "aisle=a%2Fb",
      "aisle=A&aisle=B",
    ] {
      expect staff().get("/shots?{query}").status() == 400
    }

    for query in ["after=red", "Aisle=A", "limit=1&x"] {
      expect staff().get("/shots?{query}").text_at("error") == "unknown_name"
    }
  })
}

test "a list that's made during a move is of the old shelves or the new" {
  with_red_beside(["bold", "blue"], () => {
    before = staff().get("/shots").body
    replies = simulate(only: [], () => tasks.map_index(2, at => {
      if at == 0 { staff().get("/shots") } else { post_move("blue", from: "B1", to: "A1") }
    }))

    after = staff().get("/shots").body
    expect after != before and (replies[0].body == before or replies[0].body == after)
  })
}

test "an aisle's lists take in its very last centimeter" {
  with_red_and_blue(() => {
    expect put_bin("A1", "A", 1_000_000).status() == 200
    expect stuck("aisle=A") == ["blue 1 no_views", "red 1 no_views"]
  })
}
