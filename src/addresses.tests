// The rule about mailboxes is proved in terms of `mailbox_of`, so only these tests would notice a
// mistake in that. mailboxes.tests tries it through the server.
import smtp

// Where the server really sends an address's mail, which has its domain in the xn-- form.
fn as_mailed(address: Str) -> Text {
  smtp.Address.parse_international(address)?.with_ascii_domain().as_str() else address
}

test "no character has a spelling that makes another mailbox" {
  set_time_limit(5m)
  for code in 0x80..=0x10ffff {
    c = Char.of(u32(code)) else continue
    if unicode.category(c) is :unassigned | :private_use { continue }
    (typed, address) = ("{c}", "a{c}b@c{c}d.example")
    mailbox = mailbox_of(address)
    expect mailbox_of(as_mailed(address)) == mailbox
    for other in [unicode.nfd(typed), unicode.nfkc(typed), unicode.fold_simple(typed)] {
      if other != typed { expect mailbox_of("a{other}b@c{other}d.example") == mailbox }
    }
  }
}

// Each row has the spellings of one letter, and no two rows are the same letter.
table Letter | spellings: Str {
  e          | "e E ｅ Ｅ ᵉ 𝐞"
  u          | "u U ｕ ⓤ"
  u_umlaut   | "ü Ü u\u{308} U\u{308} ｕ\u{308}"
  e_accents  | "ệ Ệ e\u{323}\u{302} e\u{302}\u{323} ê\u{323} ẹ\u{302}"
  s          | "s S ſ"
  sharp_s    | "ß ẞ"
  sigma      | "σ ς Σ ϲ"
  cyrillic_e | "\u{435} \u{415}"
  ga         | "ガ カ\u{3099} ｶﾞ"
  han        | "한 \u{1112}\u{1161}\u{11ab}"
  one        | "1 １ ¹ ①"
}

type Word = List<(Letter, u8)> where 1 <= it.size <= 5
data Drawn { user: Word, first_label: Word, second_label: Word }
type Tag = untagged | plain | full_width | with_small_at_sign

// `turn` picks which of its spellings each letter has.
fn spell(word: Word, turn: u8) -> Text {
  word
    .map(((letter, offset)) => {
      choices = letter.spellings.split(' ').list()
      Text(choices[(Int(offset) + turn) % choices.size])
    })
    .join("")
}

fn Drawn.address(self, turn: u8, tag: Tag = :untagged) -> Text {
  ending = match tag {
    :untagged => ""
    :plain => "+shop"
    :full_width => "＋shop"
    :with_small_at_sign => "+a\u{fe6b}b"
  }

  "{spell(@user, turn)}{ending}@{spell(@first_label, turn)}.{spell(@second_label, turn)}.example"
}

test "every spelling of an address is one mailbox" (drawn: Drawn, turn: u8, tag: Tag) {
  (mailbox, other) = (mailbox_of(drawn.address(0)), drawn.address(turn, tag))
  expect mailbox_of(other) == mailbox

  // The library only writes the xn-- form for an ASCII user, and a domain with no unusual forms.
  (user, some(domain)) = other.cut('@') else panic("it has an @")
  encoded = copy as_mailed("bo@{unicode.nfkc(domain)}")[3..]
  expect mailbox_of("{user}@{encoded}") == mailbox
  expect mailbox_of("{user}@{encoded.upper_ascii()}") == mailbox
}

test "addresses that differ by a letter are two mailboxes" (
  drawn: Drawn,
  letter: Letter,
  turn: u8,
) {
  var other = copy drawn
  edit word = match turn % 3 {
    0 => other.user
    1 => other.first_label
    else => other.second_label
  }

  is_same = word[0].0 == letter
  word[0].0 = letter
  expect (mailbox_of(as_mailed(other.address(turn))) == mailbox_of(drawn.address(0))) == is_same
}
