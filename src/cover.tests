fn option(covers: u16, cost: Int) -> Option { Option { covers, cost } }

// Taking the best value first would choose the first option, and then need both of the others.
expect cheapest(0b1111, [option(0b0110, 1), option(0b0011, 5), option(0b1100, 5)]) == [1, 2]
expect cheapest(0b1, [option(0b1, 3), option(0b1, 3)]) == [0]
expect cheapest(0b11, [option(0b1, 3)]) is none

expect cheapest(0b111, [option(0b011, 1), option(0b110, 1), option(0b001, 9)], once: 0b010)
  == [2, 1]

expect cheapest(0, []) == []

test "every bit can be wanted, and have hundreds of options" {
  pairs = List.filled_by(15_000, at => option(u16(0b11 << (at % 15)), 1))
  expect cheapest(0xffff, pairs) == [0, 2, 4, 6, 8, 10, 12, 14]
}

test "a subset that can't be covered is only tried once" {
  singles = List.filled_by(13_000, at => option(u16(1 << (at % 13)), 1))
  expect cheapest(0xffff, singles + [option(0x6000, 1), option(0xc000, 1)], once: 0x4000) is none
}

type Small = u16 where it < 32

test "no choice of options is cheaper" (wanted: Small, single: Small, drawn: List<(Small, u8)>) {
  for once in [0, wanted & single] { expect_cheapest(wanted, once, drawn) }
}

fn expect_cheapest(wanted: u16, once: u16, drawn: [(Small, u8)]) {
  options = drawn.first_items(8).map(((covers, cost)) => option(covers, cost))
  var costs = List<Int>()
  for choice in 0..(1 << options.size) {
    var covered: u16 = 0, twice: u16 = 0, cost = 0
    for at, it in options {
      if ((choice >> at) & 1) == 1 {
        twice |= covered & it.covers
        covered |= it.covers
        cost += it.cost
      }
    }

    if (covered & wanted) == wanted and (twice & once) == 0 { costs.push(cost) }
  }

  chosen = cheapest(wanted, options, once)
  expect chosen.map(all => all.sum(at => options[at].cost)) == costs.min()
  if chosen is some(all) {
    var covered: u16 = 0
    for at in all {
      expect (covered & options[at].covers & once) == 0
      covered |= options[at].covers
    }

    expect (covered & wanted) == wanted
  }
}
