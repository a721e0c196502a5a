// Which names count as the same. That goes for labels, headings, columns and markers, but not ids.
import unicode

const dot_above = '\u{307}'

// Case and surrounding spaces don't matter, and i, I, İ and ı are all one letter.
pub fn key(name: Str) -> Text {
  // This leaves ı as it is, and turns İ into an i with a separate dot.
  folded = unicode.name_key(name)
  if not folded.contains("ı") and not folded.contains("\u{307}") { return folded }

  // Other accents can come between the i and its dot.
  var plain = "", is_on_i = false
  for char in unicode.nfd(folded).chars {
    if unicode.category(char) is not :nonspacing_mark { is_on_i = char is 'i' | 'ı' }
    if not (is_on_i and char == dot_above) {
      plain.push_char(if char == 'ı' { 'i' } else { char })
    }
  }

  unicode.nfc(plain)
}

pub fn is_same_name(a: Str, b: Str) -> Bool { key(a) == key(b) }

test "the forms of i are one letter, whatever accent follows" {
  accent = each("", "\u{301}", "\u{302}", "\u{323}", "\u{307}")
  expect is_same_name("K{each("I", "İ", "ı", "I\u{307}")}{accent}r", "ki{accent}R")
}

test "names differ by any accent but the dot on an i" {
  expect not is_same_name("kır", each("kîr", "kír", "kïr", "kıṙ"))
  expect not is_same_name("İq\u{307}", "iq")
}
