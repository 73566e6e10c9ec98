import json
import tasks
import server/scenarios { kill, power_loss, start, stored_rows }
import ./inks { count_photos, upload_during, upload_red, with_red, with_red_and_blue }
import ./sample_pictures { Drawn, OnePixel, png_chunk, webp_chunk, webp_of }
import ./samples { features_of }
import ./scenes {
  expect_refusal, pick, picker, picture, put_product, skus_at, staff, staff_with_key, upload_photo,
}

with scenarios

test "a photo comes back as it was sent, even after a power failure" {
  with_red(() => {
    uploaded = upload_photo("red", "cap", 100)
    expect uploaded.status() == 201 and uploaded.int_at("bytes") == 100
    expect uploaded.json_at("shows") == `{"cap":"red"}`
    power_loss()
    start([])
    served = picker().get(uploaded.text_at("url"))
    expect served.bytes() == picture(100) and served.header("content-type") == "image/png"
  })
}

test "an upload has to be a picture of a known product's features" {
  with_red(() => {
    expect upload_photo("glue", "cap", 100).status() == 404
    expect upload_photo("red", "cap plug", 100).text_at("error") == "unknown_feature"
    for body in ["", "<svg onload='alert(1)'/>"] {
      expect upload_red(staff(), "", body).status() == 415
    }

    expect count_photos() == 0
  })
}

test "a photo of a feature that has changed is outdated until it's noted again" {
  with_red(() => {
    url = upload_photo("red", "cap tip", 100).text_at("url")
    _ = upload_photo("red", "tip", 100)
    _ = put_product("red", each(`{"cap":"blue","tip":"fine"}`, `{"tip":"fine"}`))
    gallery = staff().get("/products/red/photos")
    expect gallery.json_at("photos.0.is_outdated") == "true"
    expect gallery.json_at("photos.1.is_outdated") == "false"

    expect staff().patch(url, `{"shows":["plug"]}`).status() == 400
    expect staff().patch(url, `{"shows":["tip"]}`).json_at("shows") == `{"tip":"fine"}`
    expect staff().get("/products/red/photos").json_at("photos.0.is_outdated") == "false"
  })
}

test "a deleted photo is gone" {
  with_red(() => {
    url = upload_photo("red", "", 100).text_at("url")
    expect staff().delete(url).status() == 204
    expect staff().delete(url).status() == 404 and picker().get(url).status() == 404
  })
}

test "of two uploads for a product's last place, one is refused" {
  with_red(() => {
    for _ in 0..99 { expect upload_photo("red", "", 100).status() == 201 }
    statuses = tasks.map_index(2, _ => upload_photo("red", "", 100).status())
    expect statuses.sorted() == [201, 409]
  })
}

test "an upload that races with its product's deletion leaves no photo behind" {
  with_red(() => {
    statuses = simulate(only: [], () => {
      tasks.map_index(2, at => {
        reply = if at == 0 {
          upload_photo("red", "cap", 100)
        } else {
          staff().delete("/products/red")
        }

        reply.status()
      })
    })

    expect statuses == [201, 204] or statuses == [404, 204]
    expect put_product("red", `{"cap":"red"}`).status() == 201
    expect count_photos() == 0
  })
}

test "whatever fails, an acknowledged photo is kept and a retry doesn't store it twice" {
  with_red(() => {
    client = staff_with_key()
    first = simulate(() => upload_red(client, "shows=cap", picture(100)))
    if first.end is :status(201) {
      expect picker().get(first.text_at("url")).bytes() == picture(100)
    }

    retry = upload_red(client, "shows=cap", picture(100))
    expect picker().get(retry.text_at("url")).bytes() == picture(100)
    expect count_photos() == 1
  })
}

test "a photo of the old cap is outdated, if the cap changed while it was being sent" {
  with_red(() => {
    uploaded = upload_during(staff(), "shows=cap", picture(10_000), () => {
      expect put_product("red", `{"cap":"blue","tip":"fine"}`).status() == 200
    })

    expect uploaded.json_at("shows") == `{"cap":"red"}`
    expect uploaded.json_at("is_outdated") == "true"
  })
}

test "whatever changes during an upload, the photo only shows what staff noted" {
  with_red(() => {
    cap = each("cap=red", "cap=blue", "")
    others = each("tip=fine", "tip=broad", "body=tall")
    uploaded = upload_during(staff(), "shows=cap", picture(10_000), () => {
      expect put_product("red", json.encode(features_of("{cap} {others}"))).status() == 200
    })

    gallery = staff().get("/products/red/photos")
    if cap.is_empty() {
      expect uploaded.text_at("error") == "unknown_feature" and gallery.json_at("photos") == "[]"
    } else {
      expect gallery.json_at("photos.0") == uploaded.body
      expect uploaded.json_at("shows") == `{"cap":"red"}`
      expect uploaded.json_at("is_outdated") == "{cap != "cap=red"}"
    }
  })
}

test "a repeated upload gets its first reply, even once its product has been deleted" {
  with_red(() => {
    client = staff_with_key()
    first = upload_red(client, "shows=cap", picture(100))
    expect first.status() == 201 and staff().delete("/products/red").status() == 204
    expect upload_red(client, "shows=cap", picture(100)).body == first.body
  })
}

test "a picture of one pixel in each format is served as what it is" {
  sample = each(OnePixel.all)
  with_red(() => {
    url = upload_red(staff(), "", sample.file()).text_at("url")
    served = picker().get(url)
    expect served.bytes() == sample.file()
      and served.header("content-type") == "image/{sample.name}"
  })
}

fn upload_file(file: [u8], query: Str = "shows=cap") -> scenarios.Reply {
  upload_red(staff(), query, file)
}

test "a picture that's cut off doesn't displace the whole one" {
  with_red_and_blue(() => {
    png = OnePixel.png.file()
    expect upload_file(png).status() == 201
    before = pick("A1", "red")
    expect before.int_at("photo.bytes") == 67 and skus_at(before, "ruled_out") == ["blue"]

    expect_refusal(upload_file(png[..60]), 415, "incomplete_picture")
    expect count_photos() == 1 and pick("A1", "red").body == before.body
  })
}

fn files_without_image_data() -> List<List<u8>> {
  (png, gif) = (OnePixel.png.file(), OnePixel.gif.file())
  [
    "RIFF\0\0\0\0WEBP",
    concat(["RIFF\0\0\0\0", OnePixel.webp.file()[8..]]),
    webp_of(webp_chunk("VP8X", [0; 10])),
    concat([png[..33], png[55..]]),
    concat([png[..33], png_chunk("IDAT", []), png[55..]]),
    concat([gif[..27], [0x3b]]),
    concat([gif[..38], [0, 0x3b]]),
    concat([OnePixel.jpeg.file()[..102], [0xff, 0xd9]]),
  ]
}

test "a file with no image data doesn't displace a good photo" {
  files = files_without_image_data()
  expect files.map(file => file.size) == [12, 34, 30, 45, 57, 28, 40, 104]
  with_red_and_blue(() => {
    good = upload_file(OnePixel.png.file())
    expect good.status() == 201
    for file in files {
      expect_refusal(upload_file(file), 415, "incomplete_picture")
      expect count_photos() == 1 and pick("A1", "red").json_at("photo") == good.body
    }
  })
}

test "image data counts after an empty or another kind of chunk, and in an animation" {
  png = OnePixel.png.file()
  (extended, lossless) = (webp_chunk("VP8X", [0; 10]), copy OnePixel.webp.file()[12..])
  frame = webp_chunk("ANMF", concat([[0; 16], lossless]))
  files = [
    concat([png[..33], png_chunk("IDAT", []), png[33..]]),
    webp_of(extended + lossless),
    webp_of(extended + webp_chunk("ANIM", [0; 6]) + frame),
  ]

  expect files.map(file => file.size) == [79, 52, 90]
  with_red(() => {
    for file in files {
      expect upload_file(file).status() == 201
      expect upload_file(concat([file, [0; 10]])).status() == 201
    }
  })
}

test "a thumbnail's end isn't its picture's" {
  jpeg = OnePixel.jpeg.file()
  file = concat([[0xff, 0xd8, 0xff, 0xe1, 0x00, 0x6d], jpeg, jpeg[2..]])
  with_red(() => {
    expect upload_file(file).int_at("bytes") == 218
    for size in [113, 217] {
      expect_refusal(upload_file(file[..size]), 415, "incomplete_picture")
    }
  })
}

test "a picture that's cut off leaves its idempotency key for the whole one" {
  with_red(() => {
    client = staff_with_key()
    png = OnePixel.png.file()
    expect_refusal(upload_red(client, "shows=cap", png[..60]), 415, "incomplete_picture")
    first = upload_red(client, "shows=cap", png)
    kill()
    start([])
    again = upload_red(client, "shows=cap", png)
    expect first.status() == 201 and again.status() == 201 and again.body == first.body
    expect_refusal(upload_red(client, "shows=cap", OnePixel.gif.file()), 409, "key_reused")
    expect count_photos() == 1
  })
}

test "no shorter beginning of a picture is saved" {
  (sample, signature_size) = each((OnePixel.png, 8), (:jpeg, 3), (:gif, 6), (:webp, 12))
  file = sample.file()
  with_red(() => {
    for size in 0..file.size {
      code = if size < signature_size { "bad_type" } else { "incomplete_picture" }
      expect_refusal(upload_file(file[..size]), 415, code)
    }

    expect count_photos() == 0 and stored_rows("kit_files").is_empty()
    expect upload_file(file).status() == 201
  })
}

test "the bytes after a picture's end are kept, served and counted" {
  (sample, bytes) = each((OnePixel.png, 77), (:jpeg, 117), (:gif, 52), (:webp, 44))
  file = concat([sample.file(), [0; 10]])
  with_red(() => {
    uploaded = upload_file(file)
    expect uploaded.status() == 201 and uploaded.int_at("bytes") == bytes
    expect picker().get(uploaded.text_at("url")).bytes() == file
  })
}

test "any picture is saved if it's whole, and not if it's cut off or has no image data" (
  drawn: Drawn,
  extra: List<u8>,
  cuts: List<u16>,
) {
  file = drawn.file()
  with_red(() => {
    for cut in cuts {
      expect upload_file(file[..file.size - 1 - cut % file.size]).status() == 415
    }

    expect count_photos() == 0
    uploaded = upload_file(file + extra)
    if drawn.has_image_data() {
      expect picker().get(uploaded.text_at("url")).bytes() == file + extra
    } else {
      expect_refusal(uploaded, 415, "incomplete_picture")
      expect stored_rows("photos").is_empty() and stored_rows("kit_files").is_empty()
    }
  })
}

test "an upload with a misspelled parameter is refused" {
  (query, name) = each(
    ("show=cap", "show"),
    ("views=front", "views"),
    ("Shows=cap", "Shows"),
    ("shows[]=cap", "shows[]"),
    ("shows=cap&show=tip", "show"),
    ("shows=Not%20a%20name&show=tip", "show"),
  )

  with_red(() => {
    refused = upload_file(OnePixel.png.file(), query)
    expect_refusal(refused, 400, "unknown_name")
    expect refused.text_at("message").starts_with("{name}: ") and count_photos() == 0
  })
}

test "an upload may show nothing, or several features" {
  with_red(() => {
    expect upload_file(OnePixel.png.file(), "").json_at("shows") == "\{}"
    expect upload_file(OnePixel.png.file(), "shows=cap&shows=tip").json_at("shows")
      == `{"cap":"red","tip":"fine"}`
  })
}

type ShortText = Text where it.size <= 20
type Parameter = cap | escaped_tip | other(name: ShortText, value: ShortText?)

test "every parameter of an upload is either noted, or named in its refusal" (
  parameters: List<Parameter>,
) {
  var pairs = List<Text>(), shown = Set<Text>(), unknown = List<Text>()
  for parameter in parameters.first_items(5) {
    match parameter {
      :cap => {
        pairs.push("shows=cap")
        shown.add("cap")
      }
      :escaped_tip => {
        pairs.push("%73hows=tip")
        shown.add("tip")
      }
      :other(name, value) => if name is not "shows" | "view" and (name != "" or value is not none) {
        pairs.push(name.percent_encode() + (value.map(text => "={text.percent_encode()}") else ""))
        unknown.push(name)
      }
    }
  }

  with_red(() => {
    reply = upload_file(picture(100), "{pairs.join("&")}")
    if unknown.first() is some(name) {
      expect_refusal(reply, 400, "unknown_name")
      expect reply.text_at("message").contains(name) and count_photos() == 0
    } else {
      expect Set.of(json.decode<Map<Text, Text>>(reply.json_at("shows")).keys()) == shown
    }
  })
}
