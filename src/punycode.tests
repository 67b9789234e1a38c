// addresses.tests also reads back what Stet's own encoder writes.

test decode {
  "xn--bcher-kva"                        => some("bücher")
  "xn--n3h"                              => some("☃")
  "xn--pxavk3b"                          => some("οδός")
  "xn--ihqwcrb4cv8a8dqg056pqjye"         => some("他们为什么不说中文")
  "xn--b1abfaaepdrnnbgefbadotcwatmq2g4l" => some("почемужеонинеговорятпорусски")
  "xn--3b-ww4cn31ccx0anhkh68amhp"        => some("3年b組金髪先生")
  "xn--a---md23b78b"                     => some("a-😀-💩")
  "bucher"                               => none
  "xn--"                                 => none
  "xn--example-"                         => none  // Nothing is encoded, so it mustn't pass for "example".
  "xn--bcher-kv"                         => none  // It's cut short.
  "xn--bcher-kvü"                        => none
  "xn--bücher-kva"                       => none
  "xn--ib9b"                             => none  // U+D800 isn't a character.
  "xn--99999999999999999999999a"         => none
}

type Digit = a | k | z | nine | hyphen

test "no label makes it panic" (body: List<Digit>, junk: Text) {
  _ = decode("xn--" + body.map(digit => Text("akz9-"[Int(digit)..=Int(digit)])).join(""))
  _ = decode("xn--{junk}")
}
