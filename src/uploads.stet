// Receives a picture and saves it once, but only if it's whole.
//
// `attachments.receive` would do most of this, but it gives no way to look at the bytes, and
// holding them in memory first would take 20 MiB for each upload. `attachments.create` lets us
// look, but ignores idempotency keys. So the file is created in one change, and the request's write
// claims it in another.
import codec
import error
import sha256
import server/attachments { File }
import server/http { Request, Response, Staff }
import server/marks
import server/rules
import server/saved_state { Tx }
import ./pictures
import ./state { State, database }

pub const max_picture_bytes = 20 << 20

// Every file has this owner, since a photo isn't its uploader's own.
const owner = "catalog"

// The library can't compare streamed bodies, so the reply that it keeps for a key has the hash.
const hash_header = "x-picture-sha256"

pub data Picture { file: File, media_type: Text }

// `check` runs before the body is read, and again in the change in which `save` puts the picture in
// a row. A repeat gets the first response, and neither function runs.
pub fn receive(
  caller: Staff<Text>,
  request: Request,
  edit out: http.Stream,
  check: pure fn(State) fails error.Error allowing marks.Rows,
  save: saved_state.EditWith<State, Picture, Response>,
) {
  without_body = request.with_body("")

  // This write saves nothing. It finds out whether the key has been used, before the body is read.
  trial = database.write(without_body, caller, (state, tx) => {
    check(state)
    tx.rollback()
    http.empty(412)
  }) catch e {
    if e.server_kind() != :key_reused { fail e }
    return repeat_for_earlier_release(caller, request, edit out)
  }

  if trial.is_repeat {
    return out.send(for_same_picture(trial, hash_body(request, edit out)))
  }

  check_headers(request)
  unclaimed = Unclaimed { id: request.audit_id() }
  picture = store_whole_picture(caller, request, edit out, unclaimed.id)
  response = database.write(without_body, caller, (state, tx) => {
    check(state)
    state.unclaimed_files.remove(unclaimed.id)
    save(edit state, edit tx, picture).header(hash_header, picture.file.sha256)
  })

  // Another request may have used the key while this one's picture was arriving.
  out.send(for_same_picture(response, picture.file.sha256))
}

// Refuses a request which says that its body is something other than the file itself.
fn check_headers(request: Request) {
  error.check(request.header("content-range") is none, "partial uploads aren't supported")
  encodings = (request.header("content-encoding") else "").lower_ascii()
  if encodings.split(',').any(encoding => encoding.trim() is not "" | "identity")
      or request.media_type() == "multipart/form-data" {
    fail error.new(415, "send the unencoded file as the whole body", code: "bad_type")
  }
}

fn store_whole_picture(
  caller: Staff<Text>,
  request: Request,
  edit out: http.Stream,
  id: Str,
) -> Picture {
  var reader = pictures.Reader()
  file = attachments.create(
    caller,
    owner,
    database.upload_folder(),
    max_picture_bytes,
    () => next_chunk(request, edit out, edit reader),
    database,
    (state, _, file) => {
      state.unclaimed_files.put(id, file)
      file
    },
  )

  format = reader.format else panic("a whole picture has a format")
  Picture { file, media_type: format.media_type }
}

fn next_chunk(request: Request, edit out: http.Stream, edit reader: pictures.Reader) -> List<u8>? {
  // A file is only saved once this has returned none.
  claim if succeeds and result is none { reader.is_whole() }

  chunk = out.next_chunk(request)
  if chunk is some(bytes) { reader.add(bytes) }
  if reader.is_no_picture() or (chunk is none and reader.format is none) {
    fail error.new(415, "the file has to be a PNG, JPEG, GIF or WebP", code: "bad_type")
  }

  if chunk is none and not reader.is_whole() {
    fail error.new(415, "The picture is cut off, or has no image data.", code: "incomplete_picture")
  }

  chunk
}

fn hash_body(request: Request, edit out: http.Stream) -> Text {
  var hash = sha256.Sha256.new()
  out.each_chunk(request, chunk => hash.add(chunk))
  codec.hex(hash.digest())
}

fn for_same_picture(take response: Response, hash: Str) -> Response {
  if response.is_repeat and response.get_header(hash_header) != some(hash) {
    fail error.new_with_cause(
      409,
      "this key was already used for a different request",
      :key_conflict,
      code: "key_reused",
    )
  }

  response
}

// Earlier releases saved their uploads' keys through `attachments.receive`, and only it can match
// those. It sends the first response to a repeat, and 409 to any other request.
fn repeat_for_earlier_release(caller: Staff<Text>, request: Request, edit out: http.Stream) {
  attachments.receive(
    request,
    rules.staff(caller),
    database.upload_folder(),
    max_picture_bytes,
    edit out,
    database,
    (_, _) => fail error.unavailable("The idempotency key has just expired."),
    (_, _, _) => panic("no new upload is authorized"),
  )
}

// However a request ends, its file is deleted unless its write has claimed it.
unique type Unclaimed { id: Text } cleanup delete_unclaimed([id])

// A crash can leave some behind. Call this before any upload begins.
pub fn delete_leftovers() {
  delete_unclaimed(database.state().unclaimed_files.all().keys())
}

fn delete_unclaimed(ids: [Text]) {
  if not ids.any(id => database.state().unclaimed_files.has(id)) { return }
  database.change(rules.no_caller(), (state, _) => {
    for id in ids { state.unclaimed_files.remove(id) }
  }) catch e {
    Log.line("an unclaimed upload will stay until the next start: {e}")
  }
}
