// Uploads: what they note, when they're refused, their keys, and what may happen while one arrives.
// picture_files.tests has which files are accepted, and views.tests has uploading by a view.
import json
import tasks
import server/scenarios { kill, start, stored_rows }
import ./inks { count_photos, red, upload_during, upload_red, with_red }
import ./sample_pictures { OnePixel }
import ./samples { features_of }
import ./scenes {
  expect_refusal, picker, picture, put_product, put_views, staff, staff_with_key, upload_photo,
}

with scenarios

// There are this many photos, and no other file is kept.
fn expect_saved(count: Int) {
  expect stored_rows("photos").size == count and stored_rows("kit_files").size == count
  expect stored_rows("unclaimed_files").is_empty()
}

test "an upload has to be a picture of a known product's features" {
  with_red(() => {
    expect upload_photo("glue", "cap", 100).status() == 404
    expect upload_photo("red", "cap plug", 100).text_at("error") == "unknown_feature"
    for body in ["", "<svg onload='alert(1)'/>"] {
      expect upload_red(staff(), "", body).status() == 415
    }

    expect count_photos() == 0
  })
}

test "of two uploads for a product's last place, one is refused" {
  with_red(() => {
    for _ in 0..99 { expect upload_photo("red", "", 100).status() == 201 }
    statuses = tasks.map_index(2, _ => upload_photo("red", "", 100).status())
    expect statuses.sorted() == [201, 409]
  })
}

test "an upload that races with its product's deletion leaves no photo behind" {
  with_red(() => {
    statuses = simulate(only: [], () => {
      tasks.map_index(2, at => {
        reply = if at == 0 {
          upload_photo("red", "cap", 100)
        } else {
          staff().delete("/products/red")
        }

        reply.status()
      })
    })

    expect statuses == [201, 204] or statuses == [404, 204]
    expect put_product("red", `{"cap":"red"}`).status() == 201
    expect count_photos() == 0
  })
}

test "whatever fails, an acknowledged photo is kept and a retry doesn't store it twice" {
  with_red(() => {
    client = staff_with_key()
    first = simulate(() => upload_red(client, "shows=cap", picture(100)))
    if first.end is :status(201) {
      expect picker().get(first.text_at("url")).bytes() == picture(100)
    }

    retry = upload_red(client, "shows=cap", picture(100))
    expect picker().get(retry.text_at("url")).bytes() == picture(100)
    expect count_photos() == 1
  })
}

test "a photo of the old cap is outdated, if the cap changed while it was being sent" {
  with_red(() => {
    uploaded = upload_during(staff(), "shows=cap", picture(10_000), () => {
      expect put_product("red", `{"cap":"blue","tip":"fine"}`).status() == 200
    })

    expect uploaded.json_at("shows") == `{"cap":"red"}`
    expect uploaded.json_at("is_outdated") == "true"
  })
}

test "whatever changes during an upload, the photo only shows what staff noted" {
  with_red(() => {
    cap = each("cap=red", "cap=blue", "")
    others = each("tip=fine", "tip=broad", "body=tall")
    uploaded = upload_during(staff(), "shows=cap", picture(10_000), () => {
      expect put_product("red", json.encode(features_of("{cap} {others}"))).status() == 200
    })

    gallery = staff().get("/products/red/photos")
    if cap.is_empty() {
      expect uploaded.text_at("error") == "unknown_feature" and gallery.json_at("photos") == "[]"
    } else {
      expect gallery.json_at("photos.0") == uploaded.body
      expect uploaded.json_at("shows") == `{"cap":"red"}`
      expect uploaded.json_at("is_outdated") == "{cap != "cap=red"}"
    }
  })
}

test "a repeated upload gets its first reply, even once its product has been deleted" {
  with_red(() => {
    client = staff_with_key()
    first = upload_red(client, "shows=cap", picture(100))
    expect first.status() == 201 and staff().delete("/products/red").status() == 204
    expect upload_red(client, "shows=cap", picture(100)).body == first.body
  })
}

test "a picture that's cut off leaves its idempotency key for the whole one" {
  with_red(() => {
    client = staff_with_key()
    png = OnePixel.png.file()
    expect_refusal(upload_red(client, "shows=cap", png[..60]), 415, "incomplete_picture")
    first = upload_red(client, "shows=cap", png)
    kill()
    start([])
    again = upload_red(client, "shows=cap", png)
    expect first.status() == 201 and again.status() == 201 and again.body == first.body
    expect_refusal(upload_red(client, "shows=cap", OnePixel.gif.file()), 409, "key_reused")
    expect count_photos() == 1
  })
}

test "of uploads that share a key and overlap, one is saved and just its twins get its reply" {
  files = [picture(100), picture(100), picture(101), copy picture(100)[..99]]
  with_red(() => {
    replies = simulate(
      only: [],
      () => tasks.map_index(
        4,
        at => upload_red(staff_with_key().with_slow_body(1s), "", files[at]),
      ),
    )
    saved = staff().get("/products/red/photos").json_at("photos.0")
    expect_saved(1)
    for at in 0..3 {
      if saved.contains(`"bytes":` + "{files[at].size}") {
        expect replies[at].status() == 201 and replies[at].body == saved
      } else {
        expect replies[at].text_at("error") == "key_reused"
      }
    }

    // It's a different request if the key was used before it began.
    expect replies[3].text_at("error") is "incomplete_picture" | "key_reused"
  })
}

test "an upload that's overtaken under its key isn't saved" {
  is_twin = each(true, false)
  with_red(() => {
    overtaken = upload_during(staff_with_key(), "", picture(10_000), () => {
      file = picture(if is_twin { 10_000 } else { 100 })
      expect upload_red(staff_with_key(), "", file).status() == 201
    })

    expect if is_twin {
      overtaken.body == staff().get("/products/red/photos").json_at("photos.0")
    } else {
      overtaken.text_at("error") == "key_reused"
    }

    expect_saved(1)
  })
}

test "a key that another route has used is refused, and the other way around" {
  product = `{"name":"Glue","features":{"cap":"red"}}`
  is_upload_first = each(true, false)
  with_red(() => {
    if is_upload_first {
      expect upload_red(staff_with_key(), "", picture(100)).status() == 201
      expect staff_with_key().put("/products/glue", product).text_at("error") == "key_reused"
    } else {
      expect staff_with_key().put("/products/glue", product).status() == 201
      expect upload_red(staff_with_key(), "", picture(100)).text_at("error") == "key_reused"
    }
  })
}

test "an upload that's refused once its picture has arrived leaves no file" {
  with_red(() => {
    refused = upload_during(staff(), "", picture(10_000), () => {
      expect staff().delete("/products/red").status() == 204
    })

    expect refused.status() == 404
    expect_saved(0)
  })
}

test "a deleted product's picture doesn't land on its successor" {
  successor = each(`{"cap":"red","tip":"chisel"}`, red)
  with_red(() => {
    refused = upload_during(staff_with_key(), "shows=cap", picture(10_000), () => {
      expect staff().delete("/products/red").status() == 204
      expect put_product("red", successor).status() == 201
    })

    expect refused.status() == 404
    expect_saved(0)
    expect upload_red(staff_with_key(), "shows=cap", picture(10_000)).status() == 201
    expect_saved(1)
  })
}

test "an upload that's overtaken under its key is a repeat, even if its product was replaced" {
  with_red(() => {
    overtaken = upload_during(staff_with_key(), "shows=cap", picture(10_000), () => {
      expect staff().delete("/products/red").status() == 204
      expect put_product("red", red).status() == 201
      expect upload_red(staff_with_key(), "shows=cap", picture(10_000)).status() == 201
    })

    expect overtaken.body == staff().get("/products/red/photos").json_at("photos.0")
    expect_saved(1)
  })
}

test "a product that's only saved during an upload gets its photo" {
  with_red(() => {
    uploaded = upload_during(staff_with_key(), "shows=cap", picture(10_000), () => {
      expect put_product("red", `{"cap":"red","tip":"broad"}`).status() == 200
    })

    expect uploaded.status() == 201 and uploaded.json_at("is_outdated") == "false"
  })
}

type Change = delete_red | save_same_red | save_capless_red | delete_glue | save_glue

fn Change.make(self) {
  _ = match self {
    :delete_red => staff().delete("/products/red")
    :save_same_red => put_product("red", red)
    :save_capless_red => put_product("red", `{"tip":"fine"}`)
    :delete_glue => staff().delete("/products/glue")
    :save_glue => put_product("glue", `{"cap":"red"}`)
  }
}

test "whatever happens to the catalog during an upload, its photo goes to no other product" {
  set_time_limit(120s)
  changes = [each(Change.all), each(Change.all), each(Change.all)]
  last_save = changes.last_where(change => change is :save_same_red | :save_capless_red)
  status = if changes.has(:delete_red) {
    404
  } else if last_save is some(:save_capless_red) {
    400
  } else {
    201
  }

  with_red(() => {
    uploaded = upload_during(staff_with_key(), "shows=cap", picture(10_000), () => {
      for change in changes { change.make() }
    })

    expect uploaded.status() == status
    expect_saved(if status == 201 { 1 } else { 0 })

    // A refused upload has left its key free.
    Change.save_same_red.make()
    expect upload_red(staff_with_key(), "", picture(100)).status()
      == if status == 201 { 409 } else { 201 }
  })
}

test "whatever fails during an upload, no file is left over after the next start" {
  set_time_limit(120s)
  with_red(() => {
    _ = simulate(() => upload_red(staff_with_key(), "", picture(100)))
    kill()
    start([])
    expect upload_red(staff_with_key(), "", picture(100)).status() == 201
    expect_saved(1)
  })
}

test "an upload and its repeat have the picture's hash, and a form or too large a body is refused" {
  png = OnePixel.png.file()
  with_red(() => {
    for _ in 0..2 {
      uploaded = upload_red(staff_with_key("k1"), "", png)
      expect uploaded.status() == 201
      expect uploaded.header("x-picture-sha256")
        == "ebf4f635a17d10d6eb46ba680b70142419aa3220f228001a036d311a22ee9d2a"
    }

    as_form = staff().with_header("content-type", "multipart/form-data; boundary=x")
    expect_refusal(upload_red(as_form, "", png), 415, "bad_type")
    expect_refusal(upload_red(staff(), "", picture((20 << 20) + 1)), 413, "too_large")
    expect count_photos() == 1
  })
}

// Returns their URLs.
fn add_photos(count: Size) -> List<Text> {
  List.filled_by(count, _ => upload_red(staff(), "", OnePixel.png.file()).text_at("url"))
}

test "an upload whose product fills up meanwhile is refused as partly done, and leaves its key" {
  png = OnePixel.png.file()
  with_red(() => {
    urls = add_photos(99)
    refused = upload_during(staff_with_key("k1"), "", png, () => _ = add_photos(1))
    expect_refusal(refused, 409, "too_many_photos")
    expect refused.contains("x-partly-done")
    expect staff().delete(urls[0]).status() == 204
    expect upload_red(staff_with_key("k1"), "", png).status() == 201
  })
}

test "an upload's views, its features and the room for it are checked in turn, before its picture" {
  png = OnePixel.png.file()
  with_red(() => {
    _ = add_photos(100)
    expect put_views("red", `{"front":["cap"]}`).status() == 200
    for (query, status, code) in [
      ("shows=plug&view=side", 400, "unknown_view"),
      ("shows=plug&view=front", 400, "unknown_feature"),
      ("view=front", 409, "too_many_photos"),
    ] {
      for size in [67, 60] {
        refused = upload_red(staff(), query, png[..size])
        expect_refusal(refused, status, code)
        expect not refused.contains("x-partly-done")
      }
    }
  })
}

test "a feature may go and come back during an upload, and the photo shows it as it first was" {
  with_red(() => {
    uploaded = upload_during(staff(), "shows=cap", OnePixel.png.file(), () => {
      expect put_product("red", `{"tip":"fine"}`).status() == 200
      expect put_product("red", `{"cap":"blue","tip":"fine"}`).status() == 200
    })

    expect uploaded.status() == 201 and uploaded.json_at("shows") == `{"cap":"red"}`
    expect uploaded.json_at("is_outdated") == "true"
    expect put_product("red", red).status() == 200
    expect staff().get("/products/red/photos").json_at("photos.0.is_outdated") == "false"
  })
}

test "a picture that's cut off is refused as that, even if its product is deleted meanwhile" {
  with_red(() => {
    refused = upload_during(staff(), "shows=cap", OnePixel.png.file()[..60], () => {
      expect staff().delete("/products/red").status() == 204
    })

    expect_refusal(refused, 415, "incomplete_picture")
  })
}

test "an upload with a misspelled parameter is refused" {
  (query, name) = each(
    ("show=cap", "show"),
    ("views=front", "views"),
    ("Shows=cap", "Shows"),
    ("shows[]=cap", "shows[]"),
    ("shows=cap&show=tip", "show"),
    ("shows=Not%20a%20name&show=tip", "show"),
  )

  with_red(() => {
    refused = upload_red(staff(), query, OnePixel.png.file())
    expect_refusal(refused, 400, "unknown_name")
    expect refused.text_at("message").starts_with("{name}: ") and count_photos() == 0
  })
}

test "an upload may show nothing, or several features" {
  with_red(() => {
    expect upload_red(staff(), "", OnePixel.png.file()).json_at("shows") == "\{}"
    expect upload_red(staff(), "shows=cap&shows=tip", OnePixel.png.file()).json_at("shows")
      == `{"cap":"red","tip":"fine"}`
  })
}

type ShortText = Text where it.size <= 20
type Parameter = cap | escaped_tip | other(name: ShortText, value: ShortText?)

test "every parameter of an upload is either noted, or named in its refusal" (
  parameters: List<Parameter>,
) {
  var pairs = List<Text>(), shown = Set<Text>(), unknown = List<Text>()
  for parameter in parameters.first_items(5) {
    match parameter {
      :cap => {
        pairs.push("shows=cap")
        shown.add("cap")
      }
      :escaped_tip => {
        pairs.push("%73hows=tip")
        shown.add("tip")
      }
      :other(name, value) => if name is not "shows" | "view" and (name != "" or value is not none) {
        pairs.push(name.percent_encode() + (value.map(text => "={text.percent_encode()}") else ""))
        unknown.push(name)
      }
    }
  }

  with_red(() => {
    reply = upload_red(staff(), pairs.join("&"), picture(100))
    if unknown.first() is some(name) {
      expect_refusal(reply, 400, "unknown_name")
      expect reply.text_at("message").contains(name) and count_photos() == 0
    } else {
      expect Set.of(json.decode<Map<Text, Text>>(reply.json_at("shows")).keys()) == shown
    }
  })
}
