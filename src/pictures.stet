// Tells a whole picture from one that's cut off or has no image data, by following its format's
// structure as its bytes arrive. Nothing is decoded, and what comes after the end isn't looked at.
must not panic

pub table Format | media_type: Str {
  png            | "image/png"
  jpeg           | "image/jpeg"
  gif            | "image/gif"
  webp           | "image/webp"
}

// What comes next in the file. It's `lost` once the structure can't be followed to an end.
type Part =
  | header
  | png_chunk
  | jpeg_marker(is_in_scan: Bool)
  | gif_block
  | gif_sub_block(is_in_image: Bool)
  | webp_chunk(left: Size)  // how much of the declared length is left
  | past_the_end
  | lost

// How far it is to the next part, which may be beyond the bytes that have arrived.
data Step { length: Size, next: Part, has_image_data: Bool = false }

pub type Reader {
  pub readonly format: Format? = none,
  part: Part = :header,
  to_skip: Size = 0,      // the bytes that are still to come before `part`
  unread: List<u8> = [],  // the beginning of `part`, if too little has come to step over it
  has_image_data: Bool = false,
}

pub fn Reader.new() -> Reader { Reader {} }

pub fn Reader.is_whole(self) -> Bool {
  @part is :past_the_end and @to_skip == 0 and @has_image_data
}

// Whether enough has come to be sure that the file doesn't begin like a picture.
pub fn Reader.is_no_picture(self) -> Bool { @format is none and @unread.size >= longest_signature }

pub fn Reader.add(edit self, bytes: [u8]) {
  @unread.extend(bytes)
  if @format is none { @format = format_of(@unread) }
  format = @format else return

  var at = 0
  while @to_skip < @unread.size - at {
    at += @to_skip
    @to_skip = 0
    step = step_over(@part, format, @unread[at..]) else return @unread.remove_range(0, at)
    @to_skip = step.length
    @part = step.next
    if step.has_image_data { @has_image_data = true }
  }

  @to_skip -= @unread.size - at
  @unread.clear()
}

const longest_signature = 12

fn format_of(file: [u8]) -> Format? {
  if file.starts_with([0x89, 'P', 'N', 'G', 13, 10, 26, 10]) { return :png }
  if file.starts_with([0xff, 0xd8, 0xff]) { return :jpeg }
  if file.starts_with("GIF87a") or file.starts_with("GIF89a") { return :gif }
  if file.starts_with("RIFF") and (try file.slice(8, 12)) == "WEBP" { return :webp }
  none
}

// `bytes` begin at the part. Returns none if more of them are needed.
fn step_over(part: Part, format: Format, bytes: [u8]) -> Step? {
  match part {
    :header => header(format, bytes)
    :png_chunk => png_chunk(bytes)
    :jpeg_marker(is_in_scan) => jpeg_marker(bytes, is_in_scan)
    :gif_block => gif_block(bytes)
    :gif_sub_block(is_in_image) => gif_sub_block(bytes, is_in_image)
    :webp_chunk(left) => webp_chunk(bytes, left)
    :past_the_end | :lost => Step { length: bytes.size, next: part }
  }
}

fn header(format: Format, bytes: [u8]) -> Step? {
  match format {
    :png => Step { length: 8, next: :png_chunk }
    :jpeg => Step { length: 2, next: :jpeg_marker(is_in_scan: false) }
    :gif => Step { length: 13 + color_table_size(try bytes.get(10)), next: :gif_block }
    :webp => webp_step(12, left: 8 + Int(try bytes.le32(4)))
  }
}

// A chunk has a length, a name, its contents and a checksum.
fn png_chunk(bytes: [u8]) -> Step? {
  size = Int(try bytes.be32(0))
  name = try bytes.slice(4, 8)
  Step {
    length: 12 + size,
    next: if name == "IEND" { :past_the_end } else { :png_chunk },
    has_image_data: name == "IDAT" and size > 0,
  }
}

// A marker is FF and a code. Most begin a segment, which is skipped by its length, along with any
// thumbnail in it. A scan's data follows its segment, and goes on until the next segment.
fn jpeg_marker(bytes: [u8], is_in_scan: Bool) -> Step? {
  next = Part.jpeg_marker(is_in_scan)
  data_size = bytes.find_or_end(0xff)
  if data_size > 0 {
    return Step { length: data_size, next, has_image_data: is_in_scan }
  }

  match try bytes.get(1) {
    0xff => Step { length: 1, next }  // Any marker may be padded with more of these.
    0x00 => Step { length: 2, next, has_image_data: is_in_scan }  // Data writes an FF this way.
    0x01 | 0xd0..=0xd8 => Step { length: 2, next }  // These stand alone.
    0xd9 => Step { length: 2, next: :past_the_end }
    else => Step {
      // The length's own two bytes are never data, even if it's too small to count them.
      length: 2 + max(Int(try bytes.be16(2)), 2),
      next: :jpeg_marker(is_in_scan: bytes.get(1) == some(0xda)),
    }
  }
}

// An extension or an image has a head, and then sub-blocks. The trailer comes after them all.
fn gif_block(bytes: [u8]) -> Step? {
  match try bytes.first() {
    '!' => Step { length: 2, next: :gif_sub_block(is_in_image: false) }
    ',' => Step {
      length: 11 + color_table_size(try bytes.get(9)),
      next: :gif_sub_block(is_in_image: true),
    }
    ';' => Step { length: 1, next: :past_the_end }
    0 => Step { length: 1, next: :gif_block }  // Some programs end a block twice.
    else => Step { length: 1, next: :lost }
  }
}

// Each begins with its length, and the last is empty.
fn gif_sub_block(bytes: [u8], is_in_image: Bool) -> Step? {
  length = Int(try bytes.first())
  if length == 0 { return Step { length: 1, next: :gif_block } }
  Step { length: 1 + length, next: :gif_sub_block(is_in_image), has_image_data: is_in_image }
}

fn color_table_size(flags: u8) -> Int {
  if (flags & 0x80) == 0 { 0 } else { 6 << Int(flags & 7) }
}

// A chunk has a name, a length and its contents, which are padded to an even length.
fn webp_chunk(bytes: [u8], left: Size) -> Step? {
  name = try bytes.slice(0, 4)
  size = Int(try bytes.le32(4))
  is_image = name == "VP8 " or name == "VP8L" or name == "ANMF"
  Step { ..webp_step(8 + size + size % 2, left), has_image_data: is_image and 0 < size <= left - 8 }
}

// Goes to the end of the declared length instead, if that leaves no room for another chunk.
fn webp_step(length: Size, left: Size) -> Step {
  if left - length < 8 { return Step { length: left, next: :past_the_end } }
  Step { length, next: :webp_chunk(left: left - length) }
}
