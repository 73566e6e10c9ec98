// Starts the server on data that it would no longer accept, saved as an earlier release saved it.
import json { Json }
import server/attachments
import server/auth
import server/config
import server/http { Request, Response, Staff }
import server/rules
import server/saved_state
import server/scenarios { Reply, kill, start, wait }
import server/verbs { Verbs }
import ./features { Features, one_spelling }
import ./inks { count_photos, upload_during, upload_red }
import ./main
import ./sample_pictures { OnePixel }
import ./scenes {
  pick, picker, picture, post_move, put_bin, put_product, shelve, skus_at, staff, staff_with_key,
  tokens, upload_photo,
}
import ./state { Product, StoredPhoto, database }
import ./uploads

with scenarios

// Neither its name nor its cap is checked.
data AnyProduct is Json { name: Text, cap: Text }

fn save_any_product(caller: Staff<Text>, request: Request, sku: Str, new: AnyProduct) -> Response {
  features: Features = Map.of_pairs([("cap", one_spelling(new.cap))])
  database.write(request, caller, (state, _) => {
    state.products.put(sku, Product { name: new.name, features })
    http.empty(204)
  })
}

fn upload_any_picture(caller: Staff<Text>, edit out: http.Stream, request: Request, sku: Str) {
  attachments.receive_only(
    [:png, :webp],
    request,
    rules.staff(caller),
    database.upload_folder(),
    1000,
    edit out,
    database,
    (_, _) => "catalog",
    (state, tx, file, file_type) => {
      id = tx.new_id()
      state.photos.insert((sku, id), StoredPhoto {
        file,
        media_type: file_type.media_type,
        shows: Features(),
      })

      http.text(201, "/products/{sku}/photos/{id}")
    },
  )
}

fn add_earlier_routes(edit router: http.Router<Text>) {
  router.write("PUT /products/:sku", save_any_product)

  // The last release to keep keys for just a day saved an upload as this one does.
  if Env.get("UPLOADS") == "as now" { return uploads.add_routes(edit router) }
  router.with(http.Options { stream_body: true }, group => {
    group.write_stream("POST /products/:sku/photos", upload_any_picture)
  })
}

fn serve_earlier_routes() {
  staff_tokens = config.tokens_from_env("STAFF_TOKENS")
  with saved_state.Store = database.open() {
    http.serve(
      "127.0.0.1",
      8090,
      http.Config { staff_role: 1 },
      request => auth.by_proof(auth.verify_token(request.bearer(), staff_tokens), 1),
      http.coded_errors,
      add_earlier_routes,
      store: database.upkeep(),
    )
  }
}

fn either_release() -> u8 {
  if Env.get("RELEASE") != "earlier" { return main.main() }
  serve_earlier_routes() catch e {
    Log.line("{e}")
    return 1
  }

  0
}

fn with_earlier_release(settings: [Str] = [], scene: fn()) {
  scenarios.run(either_release, settings: tokens + ["RELEASE=earlier"] + settings, scene)
}

fn upgrade() {
  kill()
  start(["RELEASE=this"])
}

fn put_unchecked(sku: Str, name: Str = "Ink", cap: Str = "red") {
  expect staff().put("/products/{sku}", json.encode(AnyProduct { name, cap })).status() == 204
}

fn upload_under_key(file: [u8]) -> Reply { upload_red(staff_with_key(), "", file) }

test "a saved photo that's cut off or empty is still listed, served and deleted" {
  file: List<u8> = each(copy OnePixel.png.file()[..60], "RIFF\0\0\0\0WEBP")
  with_earlier_release(() => {
    put_unchecked("red")
    url = upload_under_key(file).body
    upgrade()
    expect staff().get("/products/red/photos").text_at("photos.0.url") == url
    expect picker().get(url).bytes() == file
    expect staff().delete(url).status() == 204
  })
}

test "an upload that's repeated after an upgrade gets its first reply" {
  with_earlier_release([each("UPLOADS=unchecked", "UPLOADS=as now")], () => {
    put_unchecked("red")
    first = upload_under_key(OnePixel.png.file())
    wait(1h)
    upgrade()
    again = upload_under_key(OnePixel.png.file())
    expect again.status() == 201 and again.body == first.body
    expect upload_under_key(OnePixel.gif.file()).text_at("error") == "key_reused"
    expect count_photos() == 1
  })
}

test "a saved value of over 100 bytes still reads back, and tells products apart" {
  with_earlier_release(() => {
    put_unchecked("long", cap: "İ".repeat(50))
    upgrade()
    expect picker().get("/products/long").text_at("features.cap") == "i\u{307}".repeat(50)
    _ = put_bin("A1", "A", 0)
    shelve("red", `{"cap":"red"}`, "A1")
    expect post_move("long", to: "A1").status() == 200
    expect upload_photo("long", "cap", 100).text_at("shows.cap").size == 150
    expect skus_at(pick("A1", "long"), "ruled_out") == ["red"]
  })
}

test "a saved name that's blank still reads back and works, but has to be replaced at the next save" {
  with_earlier_release(() => {
    put_unchecked("blue", name: "  ", cap: "blue")
    upgrade()
    refused = staff().put("/products/blue", `{"name":"  ","features":{"cap":"blue"}}`)
    expect refused.status() == 400 and refused.text_at("field") == "name"
    expect picker().get("/products/blue").text_at("name") == "  "
    _ = put_bin("A1", "A", 0)
    expect post_move("blue", to: "A1").status() == 200
    expect upload_photo("blue", "cap", 100).status() == 201
    expect pick("A1", "blue").text_at("name") == "  "
    expect put_product("blue", `{"cap":"blue"}`).status() == 200
  })
}

test "a product that an earlier release saved has no views and no marks" {
  with_earlier_release(() => {
    put_unchecked("red")
    upgrade()
    expect picker().get("/products/red/views").body == `{"views":{}}`
    expect picker().get("/products/red/unlike").body == `{"unlike":[]}`
  })
}

test "a product that an earlier release saved stays itself during an upload, until it's deleted" {
  is_deleted = each(true, false)
  with_earlier_release(() => {
    put_unchecked("red")
    upgrade()
    uploaded = upload_during(staff(), "shows=cap", picture(10_000), () => {
      if is_deleted { expect staff().delete("/products/red").status() == 204 }
      _ = put_product("red", `{"cap":"red"}`)
    })

    expect uploaded.status() == if is_deleted { 404 } else { 201 }
  })
}
