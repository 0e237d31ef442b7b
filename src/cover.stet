// The cheapest way to cover a small set with some of its subsets. Sets are bit masks.

pub data Option { covers: u16, cost: Int }

// Returns the positions of the options that cover `wanted` at the least cost, in the order of the
// lowest bit that each one adds. An earlier option wins a tie. It's none if they can't cover it.
pub fn cheapest(wanted: u16, options: [Option]) -> List<Int>? {
  var best: List<Step?> = List.filled(Int(wanted) + 1, none)
  _ = try least_cost(wanted, options, edit best)

  var chosen = List<Int>(), left = wanted
  while best[left] is some(step) {
    chosen.push(step.at)
    left &= ~options[step.at].covers
  }

  chosen
}

// The least cost of covering a subset, and the option to begin with.
data Step { at: Int, cost: Int }

// There are too many subsets to try them all, so this visits only those that some options leave.
// It's none if a bit has no option, and then no set with that bit can be covered.
fn least_cost(subset: u16, options: [Option], edit best: [Step?]) -> Int? {
  if subset == 0 { return 0 }
  if best[subset] is some(known) { return known.cost }

  // Some option has to cover the lowest bit, so only those need trying.
  lowest = subset & ~(subset - 1)
  var found: Step? = none
  for at, option in options {
    if (option.covers & lowest) == 0 { continue }

    // allow(may-not-terminate): each call clears at least one of the 16 bits.
    cost = option.cost + try least_cost(subset & ~option.covers, options, edit best)
    if found is some(known) and known.cost <= cost { continue }
    found = Step { at, cost }
  }

  step = try found
  best[subset] = step
  step.cost
}
