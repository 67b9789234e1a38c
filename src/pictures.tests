import ./sample_pictures { jpeg_header, png, Sample, segment }

test "a picture is fit to show just if its own size is" (sample: Sample) {
  expect is_fit_to_show(sample.bytes()) == sample.fits()
}

test "any size is read back" (width: u16, height: u16, wide: u32, is_progressive: Bool) {
  expect size_of(png(wide, height)) == some((Int(wide), Int(height)))
  expect size_of(jpeg_header(width, height, is_progressive)) == some((Int(width), Int(height)))
}

test "a JPEG is refused if a browser might find another frame in it" {
  // A browser skips just the first two of these bytes, and so finds the huge frame.
  hidden = segment(0x00, jpeg_header(20_000, 20_000, false)[2..])
  odd: List<u8> = each(hidden, [0x00], [0xff, 0xe0, 0, 0], segment(0xda, []), segment(0xd8, []))
  expect not is_fit_to_show(jpeg_header(1, 1, false, odd))
}
