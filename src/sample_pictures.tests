// The pictures that pictures.tests measures and scenes upload. This file has no tests.
import codec
import crc

pub fn red_dot() -> List<u8> {
  encoded =
    "iVBORw0KGgoAAAANSUhEUgAAAAEAAAABCAIAAACQd1PeAAAADElEQVR42mP4z8AAAAMBAQD3A0FDAAAAAElFTkSuQmCC"
  codec.from_base64(encoded) else panic("that's base64")
}

// This has no pixels.
pub fn png(width: u32, height: u32) -> List<u8> {
  var header = concat(["IHDR"])
  header.put_be32(width)
  header.put_be32(height)
  header.extend([8, 2, 0, 0, 0])
  header.put_be32(crc.crc32(0, header))
  concat([[0x89], "PNG\r\n", [0x1a, 0x0a, 0, 0, 0, 13], header])
}

pub fn segment(marker: u8, contents: [u8]) -> List<u8> {
  var bytes: List<u8> = [0xff, marker]
  bytes.put_be16(u16(contents.size + 2))
  bytes + contents
}

// This ends with the frame's header. `extras` goes before the rest of its segments.
pub fn jpeg_header(width: u16, height: u16, is_progressive: Bool, extras: [u8] = []) -> List<u8> {
  var frame: List<u8> = [8]
  frame.put_be16(height)
  frame.put_be16(width)
  frame.extend([1, 1, 0x11, 0])
  only_code = concat([[1], List.filled(16, u8(0))])
  concat([
    [0xff, 0xd8],
    extras,
    segment(0xdb, concat([[0], List.filled(64, u8(1))])),
    segment(0xc4, concat([[0x00], only_code, [0x10], only_code])),
    segment(if is_progressive { 0xc2 } else { 0xc0 }, frame),
  ])
}

// A whole gray picture, which a browser can draw.
pub fn jpeg(width: u16, height: u16, is_progressive: Bool = false) -> List<u8> {
  blocks = Int(width).ceil_div(8) * Int(height).ceil_div(8)
  concat([
    jpeg_header(width, height, is_progressive),
    segment(0xda, [1, 1, 0, 0, if is_progressive { 0 } else { 63 }, 0]),
    List.filled(blocks.ceil_div(if is_progressive { 8 } else { 4 }), u8(0)),
    [0xff, 0xd9],
  ])
}

// ## Generated pictures

pub table Side | pixels: u16 | fits: Bool {
  one          | 1           | true
  some_hundred | 256         | true
  most         | 1_400       | true
  zero         | 0           | false
  one_over     | 1_401       | false
  huge         | 65_535      | false
}

// What may come before a JPEG's frame. A thumbnail has a frame of its own, with another size.
pub type Extra = thumbnail(Side) | comment(u8) | padding

fn Extra.bytes(self) -> List<u8> {
  match self {
    :thumbnail(side) =>
      segment(0xe1, concat(["Exif", [0, 0], jpeg_header(side.pixels, side.pixels, false)]))
    :comment(byte) => segment(0xfe, List.filled(byte, byte))
    :padding => [0xff]
  }
}

pub type Kind = png | baseline(List<Extra>) | progressive(List<Extra>)

// With `cut`, the file ends somewhere before the last byte of its size.
pub data Sample { kind: Kind, width: Side, height: Side, cut: Size? }

pub fn Sample.fits(self) -> Bool { @width.fits and @height.fits and @cut is none }

pub fn Sample.bytes(self) -> List<u8> {
  (width, height) = (@width.pixels, @height.pixels)
  (whole, after_size) = match @kind {
    :png => (png(width, height), 9)
    :baseline(extras) | :progressive(extras) => {
      before_frame = extras.flat_map(extra => extra.bytes())
      (jpeg_header(width, height, @kind is :progressive(_), before_frame), 4)
    }
  }

  cut = @cut else return whole
  concat([whole[..cut % (whole.size - after_size)]])
}
