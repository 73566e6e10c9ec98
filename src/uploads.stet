// The route that adds a photo. It saves a picture once, however often it's sent under one key.
//
// `attachments.receive` would do most of this, but it gives no way to look at the bytes, and
// holding them in memory first would take 20 MiB for each upload. `attachments.create` lets us
// look, but ignores idempotency keys. So the file is created in one change, and the request's write
// claims it in another.
import codec
import error
import sha256
import server/attachments
import server/http { Created, Reply, Request, Response, Staff }
import server/rules
import server/verbs { Verbs }
import ./features { FeatureName, Features, Views }
import ./names { Code }
import ./photos { check_has_features, shown_features }
import ./picture_files { max_picture_bytes, store_whole_picture }
import ./queries { refuse_unknown_names }
import ./state { Product, State, StoredPhoto, database, max_photos_per_product }

pub fn add_routes(edit router: http.Router<Text>) {
  router.with(http.Options { max_body: max_picture_bytes, stream_body: true }, group => {
    group.write_stream("POST /products/:sku/photos", receive)
  })
}

// The library can't compare streamed bodies, so the reply that it keeps for a key has the hash.
const hash_header = "x-picture-sha256"

data Noted is http.Query { shows: List<FeatureName> = [], view: List<FeatureName> = [] }

// All that stood when an upload began. The product may change while the picture is on its way, and
// the picture doesn't change with it. None of this is checked until the key has been tried, since a
// repeat gets its first reply even if its product or its view has gone.
data Upload { sku: Text, noted: Noted, product: Product?, views: Views }

fn receive(
  caller: Staff<Text>,
  edit out: http.Stream,
  request: Request,
  sku: Code,
  query: http.Later<Noted>,
) {
  refuse_unknown_names(request, ["shows", "view"])
  noted = query.read()
  upload = database.read(request, state => {
    Upload { sku, noted, product: state.products.get(sku), views: state.views_of(sku) }
  })

  match try_key(caller, request, upload) {
    :unused => save(caller, request, edit out, upload)
    :repeated(first) => out.send(for_same_picture(first, hash_body(request, edit out)))
    :unmatched => refuse_key_or_repeat_earlier_release(caller, request, edit out)
  }
}

// What a new photo shows, and the features that its product has now.
data Checked { shows: Features, product: Features }

// This runs before the body is read, and again in the change that saves the photo.
fn Upload.check(self, state: State) -> Checked {
  (at_start, now) = (error.found(@product), error.found(state.products.get(@sku)))
  if now.id != at_start.id { fail error.not_found() }  // It was deleted, and this is another.
  names = @feature_names()
  check_has_features(now.features, names)
  if state.photos.count_under(@sku) >= max_photos_per_product {
    fail error.conflict(
      "A product can have {max_photos_per_product} photos.",
      code: "too_many_photos",
    )
  }

  Checked { shows: shown_features(at_start.features, names), product: now.features }
}

// The features that it names, along with those of the views that it names.
fn Upload.feature_names(self) -> List<Text> {
  var names: List<Text> = @noted.shows.map(name => copy name)
  for name in @noted.view {
    names.extend(
      @views.get(name)
        else fail error.bad_request("The product has no such view.", code: "unknown_view")
    )
  }

  names
}

// A request with no key counts as `unused`. `repeated` has the reply to the first request with this
// path and query, whose picture is still to be compared. Any other use of the key is `unmatched`.
type KeyUse = unused | repeated(Response) | unmatched

// Only a write can look a key up, so this makes one that saves nothing, before the body is read.
// It fails if the key is unused and the upload would be refused anyway.
fn try_key(caller: Staff<Text>, request: Request, upload: Upload) -> KeyUse {
  trial = database.write(request.with_body(""), caller, (state, tx) => {
    _ = upload.check(state)

    // A request may only write again if its first write rolled back and returned a 4xx. Any would
    // do, since this one is never sent.
    tx.rollback()
    http.empty(412)
  }) catch e {
    if e.server_kind() != :key_reused { fail e }
    return :unmatched
  }

  if trial.is_repeat { :repeated(trial) } else { :unused }
}

// Stores the picture as an unclaimed file, claims it for a new photo, and replies.
fn save(caller: Staff<Text>, request: Request, edit out: http.Stream, upload: Upload) {
  unclaimed = Unclaimed { id: request.audit_id() }
  picture = store_whole_picture(caller, request, edit out, unclaimed.id)
  response = database.write(request.with_body(""), caller, (state, tx) => {
    Checked { shows, product } = upload.check(state)
    id = tx.new_id()
    stored = StoredPhoto { file: picture.file, media_type: picture.media_type, shows }
    state.unclaimed_files.remove(unclaimed.id)
    state.photos.insert((upload.sku, id), stored)
    Created(photos.view(upload.sku, product, stored.photo(id)))
      .respond()
      .header(hash_header, picture.file.sha256)
  })

  // Another request may have used the key while this one's picture was arriving.
  out.send(for_same_picture(response, picture.file.sha256))
}

fn hash_body(request: Request, edit out: http.Stream) -> Text {
  var hash = sha256.Sha256.new()
  out.each_chunk(request, chunk => hash.add(chunk))
  codec.hex(hash.digest())
}

// A key's first reply only goes to a request with the same picture.
fn for_same_picture(take response: Response, hash: Str) -> Response {
  if response.is_repeat and response.get_header(hash_header) != some(hash) {
    fail error.new_with_cause(
      409,
      "this key was already used for a different request",
      :key_conflict,
      code: "key_reused",
    )
  }

  response
}

// Replies 409 `key_reused`, unless this repeats an upload that an earlier release saved, which gets
// its first reply. Those keys were saved by `attachments.receive`, and only it can match them.
fn refuse_key_or_repeat_earlier_release(
  caller: Staff<Text>,
  request: Request,
  edit out: http.Stream,
) {
  attachments.receive(
    request,
    rules.staff(caller),
    database.upload_folder(),
    max_picture_bytes,
    edit out,
    database,
    (_, _) => fail error.unavailable("The idempotency key has just expired."),
    (_, _, _) => panic("no new upload is authorized"),
  )
}

// However a request ends, its file is deleted unless its write has claimed it.
unique type Unclaimed { id: Text } cleanup delete_unclaimed([id])

// A crash can leave some behind. Call this before any upload begins.
pub fn delete_leftovers() {
  delete_unclaimed(database.state().unclaimed_files.all().keys())
}

fn delete_unclaimed(ids: [Text]) {
  if not ids.any(id => database.state().unclaimed_files.has(id)) { return }
  database.change(rules.no_caller(), (state, _) => {
    for id in ids { state.unclaimed_files.remove(id) }
  }) catch e {
    Log.line("an unclaimed upload will stay until the next start: {e}")
  }
}
