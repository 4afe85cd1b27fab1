// Natural keys, which are the names that source systems give to customers and products.
import unicode

const ascii_spaces = ascii_set(" \t\n\u{b}\u{c}\r")

// A normalised key. It's distinct from Text so that nothing can be looked up by its raw spelling.
pub type NaturalKey = distinct Text

// Returns the same key for texts that differ only in surrounding spaces or letter case, or none if
// the text is blank.
pub fn normalise(text: Str) -> NaturalKey? {
  // An ASCII key loses nothing but its surrounding spaces and its case, so two members don't merge.
  claim if text.is_ascii() and text.size > 0 and text[0] > ' ' and text[text.size - 1] > ' ' {
    result is some(key) and Text(key) == text.lower_ascii()
  }

  // Most keys are ASCII, and don't need Unicode's tables. The rest need its full case folding, for
  // "STRASSE" to match "Straße".
  trimmed = text.trim_chars(ascii_spaces)
  folded = if trimmed.is_ascii() {
    trimmed.lower_ascii()
  } else {
    with_plain_i(unicode.fold_full(unicode.trim(trimmed)))
  }

  if folded.is_empty() { none } else { NaturalKey(folded) }
}

// Returns whether the text is empty, or has only the spaces that keys ignore.
pub fn is_blank(text: Str) -> Bool { unicode.trim(text).is_empty() }

// Turkish pairs ı with I and i with İ, and other languages pair i with I, so all four are one
// letter in a key. Unicode's folding leaves ı as it is, and turns İ into an i and a combining dot.
fn with_plain_i(folded: Str) -> Text {
  var plain = ""
  for letter in folded.chars {
    if letter == '\u{307}' and plain.ends_with("i") { continue }
    plain.push_char(if letter == 'ı' { 'i' } else { letter })
  }

  plain
}

// Returns what a saved key normalises to today. That's the key itself, unless it was saved under
// other rules, such as those of an older Unicode.
pub fn renormalise(key: NaturalKey) -> NaturalKey { normalise(Text(key)) else key }

// ASCII texts that differ only in letter case have the same key.
pub proof fn case_is_ignored(a: Str, b: Str) {
  require a.is_ascii(), a.size == b.size
  require every i in 0..a.size { a[i].lower_ascii() == b[i].lower_ascii() }

  claim normalise(a) == normalise(b)
}

// Spaces and tabs around any text don't change its key.
pub proof fn padding_is_ignored(text: Str, padded: Str, start: Size) {
  require start + text.size <= padded.size, padded.bytes[start..start + text.size] == text.bytes
  require every i in 0..padded.size { start <= i < start + text.size or padded[i] is ' ' | '\t' }

  claim normalise(padded) == normalise(text)
}
