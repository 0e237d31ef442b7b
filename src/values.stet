// The small values that offers, discounts and sentences are made of.
import unicode
import ./legibility { is_legible }

// A price in whole won, including VAT.
pub type Won = Int where 0 <= it <= 100_000_000

// A number of months, or one month of an offer, counting from 1.
pub type Months = Int where 1 <= it <= 120

// A name that's printed in an advertisement, such as a plan's. This type only refuses some
// invisible characters, so a route that takes one must also call `legibility.refuse_blanks`.
pub type Name = Text
  where it.char_count() <= 60 and is_legible(it), "must be 1 to 60 visible characters on one line"

// Two names are of one card, plan, device, group or add-on if they have the same key. Korean names
// are spaced in more than one way, and a Name has no other kind of space than this one.
pub fn name_key(name: Str) -> Text { unicode.name_key(name.replace(" ", "")) }

pub fn is_distinct<T: Equal>(items: [T]) -> Bool {
  items.all(item => items.count(other => other == item) == 1)
}

test "every kind of space is either refused in a name, or ignored" {
  for code in 0..=0x10_ffff {
    c = Char.of(u32(code)) else continue
    if c.is_space() and is_legible("a{c}b") { expect name_key("a{c}b") == name_key("ab") }
  }
}
