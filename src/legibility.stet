// Text that's printed can't have line breaks or invisible characters, since those could hide or
// reorder the fine print around it. That rule has two halves:
// - `is_legible` is part of the types Name and Template, so saved rows have to pass it too.
// - `refuse_blanks` refuses the rest, and each route that takes a name or a sentence calls it.
//
// The second half was added after rows had been saved without it. If it were part of the types,
// a row that has one of its characters could no longer be read.
import error
import json { Json }
import unicode

// Whether it has something to show, and only characters that Unicode says are printed.
pub fn is_legible(text: Str) -> Bool {
  not text.is_blank()
    and text.chars.all(c => unicode.is_printable(c) and not unicode.is_default_ignorable(c))
}

// Fails with 400 if any text in a request has a character that passes `is_legible`, but shows
// nothing or is counted as taking no room.
pub fn refuse_blanks<T: Json>(input: T) {
  // The input's JSON has all of its texts, each after a quote.
  if not is_all_visible(json.encode(input)) {
    fail error.bad_request("Names and sentences can't have invisible characters.")
  }
}

// Once Hangul is composed into syllables, only a letter's marks may take no column.
fn is_all_visible(text: Str) -> Bool {
  var is_on_letter = false
  for c in unicode.nfc(text).chars {
    if is_drawn_blank(c) { return false }
    if unicode.category(c) is :nonspacing_mark | :spacing_mark | :enclosing_mark {
      if not is_on_letter { return false }
    } else {
      if unicode.char_width(c) == 0 { return false }
      is_on_letter = unicode.is_letter(c)
    }
  }

  true
}

// Unicode has no property for these.
table is_drawn_blank(c: Char) -> Bool {
  '\u{2800}'  => true  // the blank braille pattern
  '\u{303f}'  => true  // the ideographic half fill space
  '\u{fffc}'  => true  // the object replacement character
  '\u{13441}' => true  // the full blank hieroglyph
  '\u{13442}' => true  // the half blank hieroglyph
  '\u{16fe4}' => true  // the Khitan filler
  '\u{1d159}' => true  // the null notehead
  else        => false
}
