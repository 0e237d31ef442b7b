// The blank braille pattern prints nothing, but Unicode calls it a symbol, so a Name or a Template
// may have it. It's refused in requests and not by those types, so that saved rows can be read.
import error
import json { Json }

pub fn refuse_blanks<T: Json>(input: T) {
  if json.encode(input).contains("\u{2800}") {
    fail error.bad_request("Names and sentences can't have invisible characters.")
  }
}
