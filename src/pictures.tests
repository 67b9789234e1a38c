// Pictures of any size, for the tests of uploads.
import crc

// This has no pixels.
pub fn png(width: u32, height: u32) -> List<u8> {
  var header = concat(["IHDR"])
  header.put_be32(width)
  header.put_be32(height)
  header.extend([8, 2, 0, 0, 0])
  header.put_be32(crc.crc32(0, header))
  concat([[0x89], "PNG\r\n", [0x1a, 0x0a, 0, 0, 0, 13], header])
}

pub fn segment(marker: u8, contents: [u8]) -> List<u8> {
  var bytes: List<u8> = [0xff, marker]
  bytes.put_be16(u16(contents.size + 2))
  bytes + contents
}

// A whole gray picture, which a browser can draw. `extras` goes before the rest of its segments.
pub fn jpeg(width: u16, height: u16, is_progressive: Bool = false, extras: [u8] = []) -> List<u8> {
  var frame: List<u8> = [8]
  frame.put_be16(height)
  frame.put_be16(width)
  frame.extend([1, 1, 0x11, 0])
  only_code = concat([[1], List.filled(16, u8(0))])
  blocks = Int(width).ceil_div(8) * Int(height).ceil_div(8)
  concat([
    [0xff, 0xd8],
    extras,
    segment(0xdb, concat([[0], List.filled(64, u8(1))])),
    segment(0xc4, concat([[0x00], only_code, [0x10], only_code])),
    segment(if is_progressive { 0xc2 } else { 0xc0 }, frame),
    segment(0xda, [1, 1, 0, 0, if is_progressive { 0 } else { 63 }, 0]),
    List.filled(blocks.ceil_div(if is_progressive { 8 } else { 4 }), u8(0)),
    [0xff, 0xd9],
  ])
}
