// Reads a picture's size from its header. Nothing here looks at the pixels.
import ../share/catalog { max_photo_side }

// A few kilobytes can describe a picture that takes a browser gigabytes to draw.
pub fn is_fit_to_show(file: [u8]) -> Bool {
  claim never panics

  // This writes out 1,400, so that a slip in `max_photo_side` fails the proof.
  claim result == (size_of(file) is some((w, h)) and 1 <= w <= 1_400 and 1 <= h <= 1_400)

  (width, height) = size_of(file) else return false
  1 <= width <= max_photo_side and 1 <= height <= max_photo_side
}

// The signature, and then the length and the name of the chunk that has to come first.
const png_start: [u8] = concat([[0x89], "PNG\r\n", [0x1a, 0x0a, 0, 0, 0, 13], "IHDR"])
const jpeg_start: [u8] = [0xff, 0xd8]

// Returns the width and the height, or none unless it's a PNG or a JPEG that gives them.
fn size_of(file: [u8]) -> (Int, Int)? {
  if file.strip_prefix(png_start) is some(header) {
    return (Int(try header.be32(0)), Int(try header.be32(4)))
  }

  jpeg_size(try file.strip_prefix(jpeg_start))
}

// Each segment is 0xff, a marker, and a length that counts its own two bytes. This steps from one
// to the next, since a search would find the frame of a thumbnail inside one. It gives up at
// anything unexpected, which a browser might skip in another way, and so find another frame.
fn jpeg_size(segments: [u8]) -> (Int, Int)? {
  var rest = segments
  while rest is [0xff, marker, ..] {
    if marker == 0xff {
      rest = rest[1..]  // A marker may be padded.
      continue
    }

    length = Int(try rest.be16(2))
    match marker_kind(marker) {
      :frame if length >= 8 => return (Int(try rest.be16(7)), Int(try rest.be16(5)))
      :before_frame if 2 <= length <= rest.size - 2 => rest = rest[2 + length..]
      else => return none
    }
  }

  none
}

// What may come before the frame is tables, a restart interval, metadata and comments.
type MarkerKind = frame | before_frame | unexpected

table marker_kind(marker: u8) -> MarkerKind {
  0xc0..=0xc3 or 0xc5..=0xc7 or 0xc9..=0xcb or 0xcd..=0xcf => :frame
  0xc4 or 0xcc or 0xdb or 0xdd or 0xe0..=0xef or 0xfe => :before_frame
  else => :unexpected
}
