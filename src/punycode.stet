// Reads the xn-- form of a domain's label. The steps and their numbers are those of RFC 3492.

const digits = "abcdefghijklmnopqrstuvwxyz0123456789"
const base = 36
const max_position = 0x7fff_ffff

// Returns none if the label, which has to be in lower case, isn't in that form.
pub fn decode(label: Str) -> Text? {
  body = try label.strip_prefix("xn--")
  (plain, encoded) = match body.cut_last('-') {
    (before, some(after)) => (before, after)
    else => ("", body)
  }

  if encoded.is_empty() or not plain.is_ascii() { return none }
  var chars = List<Char>()
  for c in plain.chars { chars.push(c) }

  // Each number in `encoded` says which character to insert next, and where.
  var code = 128, position = 0, bias = 72, at = 0
  while at < encoded.size {
    (is_first, start) = (at == 0, position)
    var weight = 1, level = base
    loop {
      digit = try digits.find(try encoded.bytes.get(at))
      at += 1
      position += digit * weight
      if position > max_position { return none }
      threshold = (level - bias).clamp(1, 26)
      if digit < threshold { break }
      weight *= base - threshold
      level += base
    }

    places = chars.size + 1
    bias = next_bias(position - start, places, is_first)
    code += position / places
    position %= places
    chars.insert(position, try Char.of(try u32.of(code)))
    position += 1
  }

  chars.map(c => "{c}").join("")
}

fn next_bias(step: Int, places: Int, is_first: Bool) -> Int {
  var delta = step / if is_first { 700 } else { 2 }, level = 0
  delta += delta / places
  while delta > 455 {
    delta /= 35
    level += base
  }

  level + base * delta / (delta + 38)
}
