// Which files the server takes as whole pictures. The rest of an upload is tested in uploads.tests.
import server/scenarios { Reply, stored_rows }
import ./inks { count_photos, upload_red, with_red, with_red_and_blue }
import ./sample_pictures { Drawn, OnePixel, png_chunk, webp_chunk, webp_of }
import ./scenes { expect_refusal, pick, picker, picture, skus_at, staff }

with scenarios

fn upload_file(file: [u8]) -> Reply { upload_red(staff(), "shows=cap", file) }

test "a picture of one pixel in each format is served as what it is" {
  sample = each(OnePixel.all)
  with_red(() => {
    url = upload_red(staff(), "", sample.file()).text_at("url")
    served = picker().get(url)
    expect served.bytes() == sample.file()
      and served.header("content-type") == "image/{sample.name}"
  })
}

test "a picture that's cut off doesn't displace the whole one" {
  with_red_and_blue(() => {
    png = OnePixel.png.file()
    expect upload_file(png).status() == 201
    before = pick("A1", "red")
    expect before.int_at("photo.bytes") == 67 and skus_at(before, "ruled_out") == ["blue"]

    expect_refusal(upload_file(png[..60]), 415, "incomplete_picture")
    expect count_photos() == 1 and pick("A1", "red").body == before.body
  })
}

fn files_without_image_data() -> List<List<u8>> {
  (png, gif) = (OnePixel.png.file(), OnePixel.gif.file())
  [
    "RIFF\0\0\0\0WEBP",
    concat(["RIFF\0\0\0\0", OnePixel.webp.file()[8..]]),
    webp_of(webp_chunk("VP8X", [0; 10])),
    concat([png[..33], png[55..]]),
    concat([png[..33], png_chunk("IDAT", []), png[55..]]),
    concat([gif[..27], [0x3b]]),
    concat([gif[..38], [0, 0x3b]]),
    concat([OnePixel.jpeg.file()[..102], [0xff, 0xd9]]),
  ]
}

test "a file with no image data doesn't displace a good photo" {
  files = files_without_image_data()
  expect files.map(file => file.size) == [12, 34, 30, 45, 57, 28, 40, 104]
  with_red_and_blue(() => {
    good = upload_file(OnePixel.png.file())
    expect good.status() == 201
    for file in files {
      expect_refusal(upload_file(file), 415, "incomplete_picture")
      expect count_photos() == 1 and pick("A1", "red").json_at("photo") == good.body
    }
  })
}

test "image data counts after an empty or another kind of chunk, and in an animation" {
  png = OnePixel.png.file()
  (extended, lossless) = (webp_chunk("VP8X", [0; 10]), copy OnePixel.webp.file()[12..])
  frame = webp_chunk("ANMF", concat([[0; 16], lossless]))
  files = [
    concat([png[..33], png_chunk("IDAT", []), png[33..]]),
    webp_of(extended + lossless),
    webp_of(extended + webp_chunk("ANIM", [0; 6]) + frame),
  ]

  expect files.map(file => file.size) == [79, 52, 90]
  with_red(() => {
    for file in files {
      expect upload_file(file).status() == 201
      expect upload_file(concat([file, [0; 10]])).status() == 201
    }
  })
}

test "a thumbnail's end isn't its picture's" {
  jpeg = OnePixel.jpeg.file()
  file = concat([[0xff, 0xd8, 0xff, 0xe1, 0x00, 0x6d], jpeg, jpeg[2..]])
  with_red(() => {
    expect upload_file(file).int_at("bytes") == 218
    for size in [113, 217] {
      expect_refusal(upload_file(file[..size]), 415, "incomplete_picture")
    }
  })
}

test "no shorter beginning of a picture is saved" {
  (sample, signature_size) = each((OnePixel.png, 8), (:jpeg, 3), (:gif, 6), (:webp, 12))
  file = sample.file()
  with_red(() => {
    for size in 0..file.size {
      code = if size < signature_size { "bad_type" } else { "incomplete_picture" }
      expect_refusal(upload_file(file[..size]), 415, code)
    }

    expect count_photos() == 0 and stored_rows("kit_files").is_empty()
    expect upload_file(file).status() == 201
  })
}

test "the bytes after a picture's end are kept, served and counted" {
  (sample, bytes) = each((OnePixel.png, 77), (:jpeg, 117), (:gif, 52), (:webp, 44))
  file = concat([sample.file(), [0; 10]])
  with_red(() => {
    uploaded = upload_file(file)
    expect uploaded.status() == 201 and uploaded.int_at("bytes") == bytes
    expect picker().get(uploaded.text_at("url")).bytes() == file
  })
}

test "any picture is saved if it's whole, and not if it's cut off or has no image data" (
  drawn: Drawn,
  extra: List<u8>,
  cuts: List<u16>,
) {
  file = drawn.file()
  with_red(() => {
    for cut in cuts {
      expect upload_file(file[..file.size - 1 - cut % file.size]).status() == 415
    }

    expect count_photos() == 0
    uploaded = upload_file(file + extra)
    if drawn.has_image_data() {
      expect picker().get(uploaded.text_at("url")).bytes() == file + extra
    } else {
      expect_refusal(uploaded, 415, "incomplete_picture")
      expect stored_rows("photos").is_empty() and stored_rows("kit_files").is_empty()
    }
  })
}

test "the body has to be the file itself" {
  (name, value, status) = each(
    ("content-range", "bytes 0-99/200", 400),
    ("content-encoding", "gzip", 415),
    ("content-encoding", "Identity", 201),
  )

  with_red(() => {
    expect upload_red(staff().with_header(name, value), "", picture(100)).status() == status
  })
}
