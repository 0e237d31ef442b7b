// The cheapest way to cover a small set with some of its subsets. Sets are bit masks.

pub data Option { covers: u16, cost: Int }

// Returns the positions of the options that cover `wanted` at the least cost, in the order of the
// lowest bit that each one adds. An earlier option wins a tie. It's none if they can't cover it.
pub fn cheapest(wanted: u16, options: [Option]) -> List<Int>? {
  // For each subset, the least cost of covering it, and the option to begin with.
  var best: List<Step?> = List.filled(Int(wanted) + 1, none)
  for subset in 1..=wanted {
    if (subset & ~wanted) != 0 { continue }

    // Some option has to cover the lowest bit, so only those need trying.
    lowest = subset & ~(subset - 1)
    for at, option in options {
      if (option.covers & lowest) == 0 { continue }
      rest = subset & ~option.covers
      cost = option.cost + if rest == 0 { 0 } else { best[rest]?.cost else continue }
      if best[subset] is some(known) and known.cost <= cost { continue }
      best[subset] = Step { at, cost }
    }
  }

  var chosen = List<Int>(), left = wanted
  while left != 0 {
    step = try best[left]
    chosen.push(step.at)
    left &= ~options[step.at].covers
  }

  chosen
}

data Step { at: Int, cost: Int }
