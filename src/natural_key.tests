import unicode

fn key_text(text: Str) -> Text? { Text(try normalise(text)) }

test key_text {
  "C-100"               => "c-100"
  " \tc-100  "          => "c-100"
  "\u{a0}C-100\u{3000}" => "c-100"
  "Acme  Ltd"           => "acme  ltd"
  "007"                 => "007"
  "ÉCLAIR"              => "éclair"
  "Straße"              => "strasse"
  "ΟΔΟΣ"                => "οδοσ"
  "οδος"                => "οδοσ"
  ""                    => none
  " \t\u{a0}"           => none
}

test "every letter has the same key in both cases, and every space is dropped" {
  for code in 0..=0x1ffff {
    letter = Char.of(u32(code)) else continue
    key = normalise("a{letter}b")
    expect normalise(unicode.lower("a{letter}b")) == key

    // Unicode pairs I with i, so Turkish's dotless ı is a letter of its own.
    if letter != 'ı' { expect normalise(unicode.upper("a{letter}b")) == key }
    expect (key_text("{letter}a{letter}") == "a") == letter.is_space()
  }
}

test "the shortcut for ASCII agrees with Unicode's rules" (text: Text) {
  expect (key_text(text) else "") == unicode.fold_full(unicode.trim(text))
}

test "a key is its own key" (text: Text) {
  if key_text(text) is some(key) { expect key_text(key) == key }
}
