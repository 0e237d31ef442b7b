// Some characters that Unicode calls printable show nothing, or are counted as taking no room, and
// a Name or a Template may have them. They're refused in requests and not by those types, so that
// saved rows can be read.
import error
import json { Json }
import unicode

// The input's JSON has all of its texts, each after a quote.
pub fn refuse_blanks<T: Json>(input: T) {
  if not is_all_visible(json.encode(input)) {
    fail error.bad_request("Names and sentences can't have invisible characters.")
  }
}

// Once Hangul is composed into syllables, only a letter's marks may take no column.
fn is_all_visible(text: Str) -> Bool {
  var is_on_letter = false
  for c in unicode.nfc(text).chars {
    if is_drawn_blank(c) { return false }
    if unicode.category(c) is :nonspacing_mark | :spacing_mark | :enclosing_mark {
      if not is_on_letter { return false }
    } else {
      if unicode.char_width(c) == 0 { return false }
      is_on_letter = unicode.is_letter(c)
    }
  }

  true
}

// Unicode has no property for these.
table is_drawn_blank(c: Char) -> Bool {
  '\u{2800}'  => true  // the blank braille pattern
  '\u{303f}'  => true  // the ideographic half fill space
  '\u{fffc}'  => true  // the object replacement character
  '\u{13441}' => true  // the full blank hieroglyph
  '\u{13442}' => true  // the half blank hieroglyph
  '\u{16fe4}' => true  // the Khitan filler
  '\u{1d159}' => true  // the null notehead
  else        => false
}
