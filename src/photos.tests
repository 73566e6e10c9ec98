// The photos that a product already has. Adding one is tested in uploads.tests.
import server/scenarios { power_loss, start }
import ./inks { with_red }
import ./scenes { picker, picture, put_product, staff, upload_photo }

with scenarios

test "a photo comes back as it was sent, even after a power failure" {
  with_red(() => {
    uploaded = upload_photo("red", "cap", 100)
    expect uploaded.status() == 201 and uploaded.int_at("bytes") == 100
    expect uploaded.json_at("shows") == `{"cap":"red"}`
    power_loss()
    start([])
    served = picker().get(uploaded.text_at("url"))
    expect served.bytes() == picture(100) and served.header("content-type") == "image/png"
  })
}

test "a photo of a feature that has changed is outdated until it's noted again" {
  with_red(() => {
    url = upload_photo("red", "cap tip", 100).text_at("url")
    _ = upload_photo("red", "tip", 100)
    _ = put_product("red", each(`{"cap":"blue","tip":"fine"}`, `{"tip":"fine"}`))
    gallery = staff().get("/products/red/photos")
    expect gallery.json_at("photos.0.is_outdated") == "true"
    expect gallery.json_at("photos.1.is_outdated") == "false"

    expect staff().patch(url, `{"shows":["plug"]}`).status() == 400
    expect staff().patch(url, `{"shows":["tip"]}`).json_at("shows") == `{"tip":"fine"}`
    expect staff().get("/products/red/photos").json_at("photos.0.is_outdated") == "false"
  })
}

test "a deleted photo is gone" {
  with_red(() => {
    url = upload_photo("red", "", 100).text_at("url")
    expect staff().delete(url).status() == 204
    expect staff().delete(url).status() == 404 and picker().get(url).status() == 404
  })
}
