import codec
import ./sample_pictures { Drawn, OnePixel }

fn is_whole(file: [u8]) -> Bool {
  var reader = Reader()
  reader.add(file)
  reader.is_whole()
}

test "a picture is whole from its last byte on, if it has image data, and never before" (
  drawn: Drawn,
  extra: List<u8>,
) {
  picture = drawn.file()
  file = picture + extra
  for size in 0..=file.size {
    expect is_whole(file[..size]) == (drawn.has_image_data() and size >= picture.size)
  }
}

test "it makes no difference how a picture's bytes arrive" (drawn: Drawn, extra: List<u8>) {
  picture = drawn.file()
  file = picture + extra
  for chunk_size in [1, 2, 3, 5, 11, 64] {
    var reader = Reader(), arrived = 0
    for chunk in file.chunks(chunk_size) {
      reader.add(chunk)
      reader.add([])
      arrived += chunk.size
      expect reader.is_whole() == (drawn.has_image_data() and arrived >= picture.size)
      expect not reader.is_no_picture()
      expect reader.unread.size < longest_signature
    }
  }
}

test "image data after a file's end doesn't count" (drawn: Drawn) {
  // Each sample's image data begins there.
  (sample, at) = each((OnePixel.png, 33), (:jpeg, 92), (:gif, 27), (:webp, 12))
  expect is_whole(concat([drawn.file(), sample.file()[at..]])) == drawn.has_image_data()
}

test "other files aren't pictures, even if they begin nearly like one" {
  for file in ["%PDF-1.7 and so on", "RIFF\u{4}\0\0\0WAVE", "GIF88a......;", "<svg></svg>\n"] {
    var reader = Reader()
    reader.add(file)
    expect reader.is_no_picture() and not reader.is_whole()
  }
}

test "a JPEG that ends before its first scan isn't whole" {
  expect not is_whole([0xff, 0xd8, 0xff, 0xd9])
  expect not is_whole(concat([
    [0xff, 0xd8, 0xff, 0xe1, 0, 0x6d],
    OnePixel.jpeg.file(),
    [0xff, 0xd9],
  ]))
}

test "a scan's header, markers and padding aren't image data" {
  scan = each("ffda0000", "ffda0001", "ffda0002ffffffd0ffd7ff01", "ffda0002fffe00037878")
  expect not is_whole(codec.from_hex("ffd8{scan}ffd9") else panic("it's in hex"))
}

test "a GIF's trailer doesn't count after something that's no block" {
  expect not is_whole(concat([OnePixel.gif.file()[..41], "x;"]))
}

test "the longest length that a header can declare is past the end" {
  (sample, at) = each((OnePixel.png, 8), (:png, 55), (:webp, 4))
  var file = sample.file()
  for edit byte in file[at..at + 4] { byte = 0xff }
  expect not is_whole(file)
}
