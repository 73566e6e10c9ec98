// Stores a request's body as a file, if it's a whole picture.
import error
import server/attachments { File }
import server/http { Request, Staff }
import ./pictures
import ./state { database }

pub const max_picture_bytes = 20 << 20

// Every file has this owner, since a photo isn't its uploader's own.
const owner = "catalog"

pub data Picture { file: File, media_type: Text }

// The file waits in `unclaimed_files`, under this id, for its upload to claim it.
pub fn store_whole_picture(
  caller: Staff<Text>,
  request: Request,
  edit out: http.Stream,
  id: Str,
) -> Picture {
  check_headers(request)
  var reader = pictures.Reader()
  file = attachments.create(
    caller,
    owner,
    database.upload_folder(),
    max_picture_bytes,
    () => next_chunk(request, edit out, edit reader),
    database,
    (state, _, file) => {
      state.unclaimed_files.put(id, file)
      file
    },
  )

  format = reader.format else panic("a whole picture has a format")
  Picture { file, media_type: format.media_type }
}

// Refuses a request which says that its body is something other than the file itself.
fn check_headers(request: Request) {
  error.check(request.header("content-range") is none, "partial uploads aren't supported")
  encodings = (request.header("content-encoding") else "").lower_ascii()
  if encodings.split(',').any(encoding => encoding.trim() is not "" | "identity")
      or request.media_type() == "multipart/form-data" {
    fail error.new(415, "send the unencoded file as the whole body", code: "bad_type")
  }
}

fn next_chunk(request: Request, edit out: http.Stream, edit reader: pictures.Reader) -> List<u8>? {
  // A file is only saved once this has returned none.
  claim if succeeds and result is none { reader.is_whole() }

  chunk = out.next_chunk(request)
  if chunk is some(bytes) { reader.add(bytes) }
  if reader.is_no_picture() or (chunk is none and reader.format is none) {
    fail error.new(415, "the file has to be a PNG, JPEG, GIF or WebP", code: "bad_type")
  }

  if chunk is none and not reader.is_whole() {
    fail error.new(415, "The picture is cut off, or has no image data.", code: "incomplete_picture")
  }

  chunk
}
