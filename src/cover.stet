// The cheapest way to cover a small set with some of its subsets. Sets are bit masks.

pub data Option { covers: u16, cost: Int }

// Returns the positions of the options that cover `wanted` at the least cost, in the order of the
// lowest bit that each one adds. No two of them share a bit of `once`, and an earlier option wins a
// tie. It's none if they can't cover it.
pub fn cheapest(wanted: u16, options: [Option], once: u16 = 0) -> List<Int>? {
  require (once & ~wanted) == 0

  var best = List.filled(Int(wanted) + 1, Best.untried)
  _ = try least_cost(wanted, options, once, edit best)

  var chosen = List<Int>(), left = wanted
  while best[left] is :found(step) {
    chosen.push(step.at)
    left &= ~options[step.at].covers
  }

  chosen
}

// The least cost of covering a subset, and the option to begin with.
data Step { at: Int, cost: Int }
type Best = untried | impossible | found(Step)

// There are too many subsets to try them all, so this visits only those that some options leave.
fn least_cost(subset: u16, options: [Option], once: u16, edit best: [Best]) -> Int? {
  if subset == 0 { return 0 }
  if best[subset] is :found(known) { return known.cost }
  if best[subset] is :impossible { return none }

  // Some option has to cover the lowest bit, so only those need trying.
  lowest = subset & ~(subset - 1)
  taken = once & ~subset
  var found: Step? = none
  for at, option in options {
    if (option.covers & lowest) == 0 or (option.covers & taken) != 0 { continue }

    // allow(may-not-terminate): each call clears at least one of the 16 bits.
    rest = least_cost(subset & ~option.covers, options, once, edit best) else continue
    cost = option.cost + rest
    if found is some(known) and known.cost <= cost { continue }
    found = Step { at, cost }
  }

  best[subset] = if found is some(step) { :found(step) } else { :impossible }
  found?.cost
}
