// Pictures for tests to upload, and to cut off.
import codec

pub type OnePixel = png | jpeg | gif | webp

pub fn OnePixel.file(self) -> List<u8> {
  base64 = match self {
    :png =>
      "iVBORw0KGgoAAAANSUhEUgAAAAEAAAABCAYAAAAfFcSJAAAACklEQVR4nGMAAQAABQABDQottAAAAABJRU5ErkJggg=="
    :jpeg => "/9j/2wBDAAMCAgICAgMCAgIDAwMDBAYEBAQEBAgGBgUGCQgKCgkICQkKDA8MCgsOCwkJDRENDg8QEBEQCgwSExIQEw8QEBD/yQALCAABAAEBAREA/8wABgAQEAX/2gAIAQEAAD8A0s8g/9k="
    :gif => "R0lGODlhAQABAIAAAAAAAP///yH5BAEAAAAALAAAAAABAAEAAAIBRAA7"
    :webp => "UklGRhoAAABXRUJQVlA4TA0AAAAvAAAAEAcQERGIiP4HAA=="
  }

  codec.from_base64(base64) else panic("the samples are in base64")
}

// Only its structure is right, and not its pixels or its checksums.
pub fn png_of(chunks: [u8]) -> List<u8> {
  concat([[0x89, 'P', 'N', 'G', 13, 10, 26, 10], chunks, png_chunk("IEND", [])])
}

pub fn png_chunk(name: Str, contents: [u8]) -> List<u8> {
  concat([u32(contents.size).be_bytes(), name, contents, "csum"])
}

pub fn webp_of(chunks: [u8]) -> List<u8> {
  concat(["RIFF", u32(chunks.size + 4).le_bytes(), "WEBP", chunks])
}

pub fn webp_chunk(name: Str, contents: [u8]) -> List<u8> {
  concat([name, u32(contents.size).le_bytes(), contents, List.filled(contents.size % 2, u8(0))])
}

// What a part of a picture holds. It's often just what would end a picture, if it were elsewhere.
type Piece = byte(u8) | png_end | jpeg_end | gif_end | thumbnail | long_run
type Contents = List<Piece> where it.size <= 4

fn bytes_of(contents: Contents) -> List<u8> {
  var bytes = List<u8>()
  for piece in contents {
    match piece {
      :byte(byte) => bytes.push(byte)
      :png_end => bytes.extend(png_chunk("IEND", []))
      :jpeg_end => bytes.extend([0xff, 0xd9])
      :gif_end => bytes.extend([0, ';'])
      :thumbnail => bytes.extend(OnePixel.jpeg.file())
      :long_run => bytes.grow_by(300, ';')  // Its length doesn't fit in a byte.
    }
  }

  bytes
}

table PngKind | name_in_file: Str {
  pixels      | "IDAT"
  comment     | "tEXt"
}

// The codes of the markers that have a length, apart from a scan's.
type SegmentCode = u8 where it >= 0xc0 and it != 0xff and it is not 0xd0..=0xda
type Restart = u8 where it <= 7

// A progressive JPEG has several scans, with tables between them. Stray bytes are in no scan.
type JpegPart =
  | segment(SegmentCode, Contents, stray: Contents)
  | scan(Contents, restart: (Restart, Contents)?)
  | fill_byte
  | temporary

fn JpegPart.has_image_data(self) -> Bool {
  self is :scan(data, restart)
    and (not data.is_empty() or (restart is some((_, more)) and not more.is_empty()))
}

fn jpeg_of(parts: [JpegPart]) -> List<u8> {
  var file: List<u8> = [0xff, 0xd8]
  for part in parts {
    match part {
      :segment(code, contents, stray) =>
        file.extend(jpeg_segment(code, bytes_of(contents)) + stuffed(stray))
      :scan(data, restart) => {
        file.extend(jpeg_segment(0xda, [1, 0xff, 0xd9, 0, 63, 0]) + stuffed(data))
        if restart is some((number, more)) {
          file.extend(concat([[0xff, 0xd0 + number], stuffed(more)]))
        }
      }
      :fill_byte => file.push(0xff)
      :temporary => file.extend([0xff, 0x01])
    }
  }

  concat([file, [0xff, 0xd9]])
}

fn jpeg_segment(code: u8, contents: [u8]) -> List<u8> {
  concat([[0xff, code], u16(contents.size + 2).be_bytes(), contents])
}

fn stuffed(contents: Contents) -> List<u8> { bytes_of(contents).replace([0xff], [0xff, 0]) }

// An animation has several images. A byte here is the flags that say what colors follow.
type GifBlock = extension(u8, Contents) | image(u8, Contents) | stray_zero

fn gif_of(is_old: Bool, flags: u8, blocks: [GifBlock]) -> List<u8> {
  var file =
    concat([if is_old { "GIF87a" } else { "GIF89a" }, ";;;;", [flags], ";;", colors(flags)])
  for block in blocks {
    file.extend(match block {
      :extension(label, contents) => concat(["!", [label], sub_blocks(contents)])
      :image(own, contents) => concat([",;;;;;;;;", [own], colors(own), [8], sub_blocks(contents)])
      :stray_zero => [0]
    })
  }

  concat([file, ";"])
}

fn colors(flags: u8) -> Text {
  if flags < 128 { "" } else { ";;;".repeat(Int(2).pow(flags % 8 + 1)) }
}

fn sub_blocks(contents: Contents) -> List<u8> {
  var bytes = List<u8>()
  for block in bytes_of(contents).chunks(255) { bytes.extend(concat([[u8(block.size)], block])) }
  concat([bytes, [0]])
}

table WebpKind | name_in_file: Str | is_image: Bool {
  lossy        | "VP8 "            | true
  lossless     | "VP8L"            | true
  frame        | "ANMF"            | true
  extended     | "VP8X"            | false
  alpha        | "ALPH"            | false
}

data WebpChunk { kind: WebpKind, contents: Contents }

fn WebpChunk.has_image_data(self) -> Bool { @kind.is_image and not @contents.is_empty() }

// What comes last within a WebP's declared length. An `overlong` chunk goes one byte past that.
type WebpTail = stray(Contents) | unpadded(WebpChunk) | overlong(WebpChunk)

fn WebpTail.bytes(self) -> List<u8> {
  (chunk, missing) = match self {
    :stray(contents) => return bytes_of(contents)
    :unpadded(chunk) => (chunk, 0)
    :overlong(chunk) => (chunk, 1)
  }

  bytes = bytes_of(chunk.contents)
  concat([chunk.kind.name_in_file, u32(bytes.size + missing).le_bytes(), bytes])
}

// Any file that reaches its format's end, put together from the parts that the format has.
pub type Drawn =
  | png(List<(PngKind, Contents)>)
  | jpeg(before: List<JpegPart>, scan: Contents, after: List<JpegPart>)
  | gif(is_old: Bool, flags: u8, blocks: List<GifBlock>)
  | webp(List<WebpChunk>, WebpTail)

pub fn Drawn.file(self) -> List<u8> {
  match self {
    :png(chunks) => png_of(
      chunks.flat_map(((kind, contents)) => png_chunk(kind.name_in_file, bytes_of(contents)))
    )
    :jpeg(before, scan, after) => jpeg_of(before + [JpegPart.scan(scan, none)] + after)
    :gif(is_old, flags, blocks) => gif_of(is_old, flags, blocks)
    :webp(chunks, tail) => {
      bytes =
        chunks.flat_map(chunk => webp_chunk(chunk.kind.name_in_file, bytes_of(chunk.contents)))
      webp_of(bytes + tail.bytes())
    }
  }
}

pub fn Drawn.has_image_data(self) -> Bool {
  match self {
    :png(chunks) => chunks.any(((kind, contents)) => kind == :pixels and not contents.is_empty())
    :jpeg(before, scan, after) =>
      not scan.is_empty() or (before + after).any(part => part.has_image_data())
    :gif(_, _, blocks) => blocks.any(block => block is :image(_, data) and not data.is_empty())
    :webp(chunks, tail) => chunks.any(chunk => chunk.has_image_data())
      or (tail is :unpadded(last) and last.has_image_data())
  }
}
