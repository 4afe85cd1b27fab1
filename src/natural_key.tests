import unicode

fn key_text(text: Str) -> Text? { Text(try normalise(text)) }

test key_text {
  "C-100"               => "c-100"
  " \tc-100  "          => "c-100"
  "\u{a0}C-100\u{3000}" => "c-100"
  "Acme  Ltd"           => "acme  ltd"
  "007"                 => "007"
  "ÉCLAIR"              => "éclair"
  "Straße"              => "strasse"
  "ΟΔΟΣ"                => "οδοσ"
  "οδος"                => "οδοσ"
  "Işık"                => "işik"
  "İPEK"                => "ipek"
  "Z\u{307}Í"           => "z\u{307}í"
  ""                    => none
  " \t\u{a0}"           => none
}

test "every letter has the same key in both cases, and every space is dropped" {
  for code in 0..=0x1ffff {
    letter = Char.of(u32(code)) else continue
    key = normalise("a{letter}b")
    expect normalise(unicode.lower("a{letter}b")) == key
    expect normalise(unicode.upper("a{letter}b")) == key
    expect normalise("a{unicode.title_char(letter)}b") == key
    expect (key_text("{letter}a{letter}") == "a") == letter.is_space()
    expect is_blank("{letter}") == letter.is_space()
  }
}

// The case pairs that depend on the language or on the letters around them, from Unicode's
// SpecialCasing.txt, with some plain ones to go between them.
table Letter           | small: Str | capital: Str {
  i                    | "i"        | "I"
  turkish_dotless      | "ı"        | "I"
  turkish_dotted       | "i"        | "İ"
  turkish_in_two_parts | "i"        | "I\u{307}"
  dotted_elsewhere     | "i\u{307}" | "İ"
  dot_above            | "\u{307}"  | "\u{307}"
  sharp_s              | "ß"        | "SS"
  sigma                | "σ"        | "Σ"
  final_sigma          | "ς"        | "Σ"
  k                    | "k"        | "K"
}

test "a word has one key, whichever of its letters are capitals" (word: List<(Letter, Bool)>) {
  small = word.map(((letter, _)) => letter.small).join("")
  mixed = word
    .map(((letter, is_capital)) => if is_capital { letter.capital } else { letter.small })
    .join("")
  expect normalise(mixed) == normalise(small)
}

test "the shortcut for ASCII agrees with Unicode's rules" (text: Text) {
  // Going through the capitals makes ı an i, and a dot above an i doesn't count.
  var expected = unicode.fold_full(unicode.upper(unicode.trim(text)))
  while expected.contains("i\u{307}") { expected = expected.replace("i\u{307}", "i") }
  expect (key_text(text) else "") == expected
}

test "a text is blank just when it has no key" (text: Text) {
  expect is_blank(text) == (normalise(text) is none)
}

test "a key is its own key" (text: Text) {
  if key_text(text) is some(key) { expect key_text(key) == key }
}
