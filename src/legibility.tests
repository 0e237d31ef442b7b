import unicode
import ./sentences { Template }
import ./values { Name }

expect is_legible("가족 3회선 결합 시")
expect not is_legible(each("", "  ", "a\nb", "a\u{202e}b", "a\u{200b}b", "\u{3164}"))

test "a saved name or sentence may have a character that's now refused in a request" {
  text = each("\u{2800}", "\u{301}", "a\u{1161}")
  expect Name.of(text) is not none and Template.of(text) is not none
  expect refuse_blanks(text) fails error.Error { status: 400, .. }
}

test "whatever takes no column is refused, unless it's on a letter" {
  for code in 0..=0x10_ffff {
    c = Char.of(u32(code)) else continue
    if unicode.char_width(c) > 0 or not is_legible("{c}") { continue }
    for before in ["", "a ", "3", `{card_spend}`] {
      expect refuse_blanks("{before}{c}") fails error.Error { status: 400, .. }
    }
  }
}

test "a Hangul vowel or final consonant is refused outside a syllable" {
  for code in 0x1161..=0x11ff {
    c = Char.of(u32(code)) else panic("that's a character")
    for before in ["a", "각"] {
      expect refuse_blanks("{before}{c}") fails error.Error { status: 400, .. }
    }
  }
}

test "a character that's drawn as a blank is refused, even after a letter" {
  for c in "\u{2800}\u{303f}\u{fffc}\u{13441}\u{13442}\u{16fe4}\u{1d159}".chars {
    expect refuse_blanks("a{c}") fails error.Error { status: 400, .. }
  }
}

test "real names are accepted, whether their letters are typed whole or in parts" {
  name =
    each("신한카드 Deep Dream+", "※ 5G·LTE Ⅱ ★", "똠방각하 ㅋㅋ", "Thẻ Việt", "ที่นี่", "हिंदी", `"A\B"`)
  expect refuse_blanks(each(unicode.nfc(name), unicode.nfd(name))) succeeds
}
