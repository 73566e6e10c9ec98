import json
import tasks
import server/scenarios { kill, move_clock, start }
import ./inks { wants, with_red }
import ./scenes {
  pick, picker, picture, post_move, put_bin, put_product, shelve, skus_at, staff, stock_inks,
  upload_photo, with_server,
}

with scenarios

test "a picker gets one photo, and the name of each look-alike that it leaves" {
  with_server(() => {
    stock_inks()
    answer = pick("A1", "ink")
    expect picker().get(answer.text_at("photo.url")).bytes() == picture(100)
    expect skus_at(answer, "ruled_out") == ["blue"]
    expect answer.json_at("unresolved")
      == `[{"sku":"broad","name":"Ink","bins":["A1"],"differs_on":["tip"]}]`
    expect pick("A2", "ink").status() == 404
  })
}

test "a product with no photo still has its look-alikes named" {
  with_server(() => {
    stock_inks()
    answer = pick("A2", "blue")
    expect answer.json_at("photo") == "null" and skus_at(answer, "unresolved") == ["ink"]
  })
}

test "a product isn't its own look-alike, and one in two bins is named once" {
  with_server(() => {
    stock_inks()
    for sku in ["ink", "broad"] { _ = post_move(sku, to: "A2") }
    answer = pick("A1", "ink")
    expect skus_at(answer, "unresolved") == ["broad"]
    expect answer.json_at("unresolved.0.bins") == `["A1","A2"]`
  })
}

test "the choice follows a change to the stock, the layout, the features or the photos" {
  with_server(() => {
    stock_inks()
    before = pick("A1", "ink")
    expect before.json_at("photo.shows") == `{"cap":"red"}`
    _ = match each(0..5) {
      0 => post_move("blue", from: "A2", to: "B1")
      1 => put_bin("A2", "A", 151)
      2 => put_bin("A2", "B", 150)
      3 => put_product("blue", `{"plug":"usb"}`)
      else => staff().delete(before.text_at("photo.url"))
    }

    expect pick("A1", "ink").json_at("photo.shows") == `{"tip":"fine"}`
  })
}

test "during a move a picker gets the old answer or the new, and after it only the new" {
  with_server(() => {
    stock_inks()
    before = pick("A1", "ink")
    seen = simulate(only: [], () => {
      tasks.map_index(3, at => {
        if at == 0 {
          expect post_move("blue", from: "A2", to: "B1").status() == 200
        }

        pick("A1", "ink").body
      })
    })

    after = pick("A1", "ink")
    expect before.contains("blue") and not after.contains("blue")
    expect seen[0] == after.body
    expect seen.all(body => body == before.body or body == after.body)
  })
}

test "the operator can change what counts as nearby" {
  with_server(settings: ["NEARBY_CM=149"], () => {
    stock_inks()
    expect not pick("A1", "ink").contains("blue")
  })
}

test "the earlier upload wins a tie, even if the clock was set back between them" {
  with_server(() => {
    stock_inks()
    earlier = pick("A1", "ink").text_at("photo.id")
    kill()
    move_clock(-1h)
    start([])
    expect upload_photo("ink", "cap", 100).status() == 201
    expect pick("A1", "ink").text_at("photo.id") == earlier
  })
}

test "taking the photo that's asked for settles the confusion" {
  with_server(() => {
    stock_inks()
    expect pick("A1", "ink").json_at("wanted_photos")
      == `[{"shows":{"cap":"red","tip":"fine"},"settles":["broad"]}]`
    id = upload_photo("ink", "cap tip", 900).text_at("id")
    answer = pick("A1", "ink")
    expect answer.text_at("photo.id") == id
    expect answer.json_at("unresolved") == "[]" and answer.json_at("wanted_photos") == "[]"
  })
}

test "a character that nobody can see doesn't rule out a neighbor" {
  with_server(() => {
    stock_inks()
    expect put_product("broad", `{"cap":"red\u200b","tip":"fine"}`).status() == 200
    answer = pick("A1", "ink")
    expect skus_at(answer, "ruled_out") == ["blue"] and skus_at(answer, "unresolved") == ["broad"]
  })
}

test "a character that nobody can see doesn't hide a look-alike" {
  with_server(() => {
    stock_inks()
    expect put_product("broad", `{"cap":"\ufeffred","tip":"broad"}`).status() == 200
    expect skus_at(pick("A1", "ink"), "unresolved") == ["broad"]
  })
}

test "look-alikes are named in order along the aisle, and then by bin and by SKU" {
  with_red(() => {
    for sku in ["zed", "ant", "bee", "cat"] {
      expect put_product(sku, json.object().put("cap", sku).put("tip", "fine").finish()).status()
        == 201
    }

    for (bin, aisle, along_cm, skus) in [
      ("a1", "a", 200, "bee ant"),
      ("A1", "A", 200, "zed cat"),
      ("Z1", "A", 0, "zed"),
      ("M1", "A", 100, "red"),
    ] {
      expect put_bin(bin, aisle, along_cm).status() == 201
      for sku in skus.words() { expect post_move(sku, to: bin).status() == 200 }
    }

    answer = pick("M1", "red")
    expect skus_at(answer, "unresolved") == ["zed", "cat", "ant", "bee"]
    expect List.filled_by(4, at => answer.json_at("unresolved.{at}.bins"))
      == [`["Z1","A1"]`, `["A1"]`, `["a1"]`, `["a1"]`]
    expect answer.json_at("wanted_photos")
      == `[{"shows":{"cap":"red"},"settles":["zed","cat","ant","bee"]}]`
  })
}

test "the order of a product's features decides between equally good wanted photos" {
  with_server(() => {
    expect put_bin("A1", "A", 0).status() == 201
    shelve("red", `{"cap":"red","tip":"fine","clip":"steel","ink":"gel"}`, "A1")
    shelve("x", `{"cap":"blue","tip":"bold","clip":"steel","ink":"gel"}`, "A1")
    shelve("y", `{"cap":"red","tip":"fine","clip":"gold","ink":"gel"}`, "A1")
    expect wants() == ["tip clip: x y", "cap: x", "tip: x", "clip: y"]
    _ = put_product("red", `{"tip":"fine","cap":"red","clip":"steel","ink":"gel"}`)
    expect wants() == ["cap clip: x y", "tip: x", "cap: x", "clip: y"]
  })
}
