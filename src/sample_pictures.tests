// Whole pictures for tests to upload, and to cut off.
import codec

pub type OnePixel = png | jpeg | gif | webp

pub fn OnePixel.file(self) -> List<u8> {
  base64 = match self {
    :png =>
      "iVBORw0KGgoAAAANSUhEUgAAAAEAAAABCAYAAAAfFcSJAAAACklEQVR4nGMAAQAABQABDQottAAAAABJRU5ErkJggg=="
    :jpeg => "/9j/2wBDAAMCAgICAgMCAgIDAwMDBAYEBAQEBAgGBgUGCQgKCgkICQkKDA8MCgsOCwkJDRENDg8QEBEQCgwSExIQEw8QEBD/yQALCAABAAEBAREA/8wABgAQEAX/2gAIAQEAAD8A0s8g/9k="
    :gif => "R0lGODlhAQABAIAAAAAAAP///yH5BAEAAAAALAAAAAABAAEAAAIBRAA7"
    :webp => "UklGRhoAAABXRUJQVlA4TA0AAAAvAAAAEAcQERGIiP4HAA=="
  }

  codec.from_base64(base64) else panic("the samples are in base64")
}

// Only its structure is right, and not its pixels or its checksums.
pub fn png_of(chunks: [List<u8>]) -> List<u8> {
  var file: List<u8> = [0x89, 'P', 'N', 'G', 13, 10, 26, 10]
  for contents in chunks { file.extend(png_chunk("IDAT", contents)) }
  file + png_chunk("IEND", [])
}

fn png_chunk(name: Str, contents: [u8]) -> List<u8> {
  concat([u32(contents.size).be_bytes(), name, contents, "csum"])
}
