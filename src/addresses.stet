// Which email addresses are spellings of one mailbox.
import unicode
import ./punycode

// Addresses that give the same text here are one mailbox. Each part is made plain before it's taken
// apart, since a +, a dot and xn-- have other forms too.
pub fn mailbox_of(address: Str) -> Text {
  (local_part, domain) = address.cut('@')

  // Encoding the domain wouldn't do. A final ς folds to σ, which has another xn-- form, and smtp
  // leaves some domains as they are, such as ☃.example.
  labels = plain_form(domain else "")
    .split('.')
    .list()
    .map(label => plain_form(punycode.decode(label) else label))

  "{plain_form(local_part).cut('+').0}@{labels.join(".")}"
}

// This ignores how accents are composed, compatibility forms such as full width, and case as
// sign-in does.
fn plain_form(text: Str) -> Text { unicode.nfc(unicode.fold_simple(unicode.nfkd(text))) }

expect mailbox_of("Bo+a+b@Example.com") == "bo@example.com"
expect mailbox_of("ÉVA+@example.com") == "éva@example.com"
expect mailbox_of("b.o@a+b.example") == "b.o@a+b.example"
