fn option(covers: u16, cost: Int) -> Option { Option { covers, cost } }

// Taking the best value first would choose the first option, and then need both of the others.
expect cheapest(0b1111, [option(0b0110, 1), option(0b0011, 5), option(0b1100, 5)]) == [1, 2]
expect cheapest(0b1, [option(0b1, 3), option(0b1, 3)]) == [0]
expect cheapest(0b11, [option(0b1, 3)]) is none
expect cheapest(0, []) == []

test "every bit can be wanted, and have hundreds of options" {
  pairs = List.filled_by(15_000, at => option(u16(0b11 << (at % 15)), 1))
  expect cheapest(0xffff, pairs) == [0, 2, 4, 6, 8, 10, 12, 14]
}

type Small = u16 where it < 32

test "no choice of options is cheaper" (wanted: Small, drawn: List<(Small, u8)>) {
  options = drawn.first_items(8).map(((covers, cost)) => option(covers, cost))
  var costs = List<Int>()
  for choice in 0..(1 << options.size) {
    var covered: u16 = 0, cost = 0
    for at, it in options {
      if ((choice >> at) & 1) == 1 {
        covered |= it.covers
        cost += it.cost
      }
    }

    if (covered & wanted) == wanted { costs.push(cost) }
  }

  chosen = cheapest(wanted, options)
  expect chosen.map(all => all.sum(at => options[at].cost)) == costs.min()
  if chosen is some(all) {
    var covered: u16 = 0
    for at in all { covered |= options[at].covers }
    expect (covered & wanted) == wanted
  }
}
