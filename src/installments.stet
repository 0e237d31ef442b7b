// Paying for a device in equal monthly installments, with interest on what's still owed.
import ./values { Months, Won }

pub type AnnualPercent = Decimal(2) where 0 <= it <= 100

pub data Installment { principal: Won, interest: Won }

pub fn Installment.amount(self) -> Int { @principal + @interest }

// Returns one installment for each month. They're the smallest equal amounts that repay the debt,
// and the last ones are less by whatever rounding up to a whole won has already paid.
pub fn split(debt: Won, months: Months, rate: AnnualPercent) -> List<Installment> {
  claim result.size == months
  claim result.sum(it => it.principal) == debt

  // **Equal installments.** The first month's amount repays the debt, and a won less wouldn't.
  claim pays_each_month(result, result[0].amount(), debt, rate)
  claim every it in result { it.principal + it.interest <= result[0].amount() }
  claim owed_after(months, debt, rate, result[0].amount()) == 0
  claim debt == 0 or owed_after(months, debt, rate, result[0].amount() - 1) > 0

  // A higher amount leaves less for the last month, so a binary search finds the smallest.
  var low = monthly_interest(debt, rate), high = debt + monthly_interest(debt, rate)
  while low < high {
    invariant interest_on(debt, rate) <= low <= high <= debt + interest_on(debt, rate)

    // Paying `high` repays the debt, and paying less than `low` doesn't.
    invariant owed_after(months, debt, rate, high) == 0
      and (debt == 0 or owed_after(months, debt, rate, low - 1) > 0)

    amount = (low + high) / 2
    last = repay(debt, months, rate, amount)[months - 1]
    if last.amount() <= amount { high = amount } else { low = amount + 1 }
  }

  repay(debt, months, rate, low)
}

// For each month, an amount that no installment exceeds, of any debt from `least` to `most`. If
// those differ, it's the largest debt's first installment, since there are too many debts to try.
pub fn limits(least: Int, most: Won, months: Months, rate: AnnualPercent) -> List<Int> {
  claim result.size == months
  claim every debt: Won {
    if least <= debt <= most and split(debt, months, rate) returns due {
      every at, it in due { it.principal + it.interest <= result[at] }
    }
  } by {
    if debt <= most { less_costs_no_more(debt, most, months, rate) }
  }

  claim every debt: Won {
    if most <= debt and split(debt, months, rate) returns due {
      every limit in result { limit <= due[0].principal + due[0].interest }
    }
  } by {
    if most <= debt { less_costs_no_more(most, debt, months, rate) }
  }

  largest = split(most, months, rate)
  largest.map(it => if least == most { it.amount() } else { largest[0].amount() })
}

// Pays `amount` each month, and whatever is left in the last.
fn repay(debt: Won, months: Months, rate: AnnualPercent, amount: Int) -> List<Installment> {
  require amount >= monthly_interest(debt, rate)
  claim result.size == months
  claim result.sum(it => it.principal) == debt
  claim pays_each_month(result, amount, debt, rate)

  var paid = List<Installment>(), owed = debt
  for _ in 1..months {
    // The debt never grows, so `amount` always covers the interest.
    invariant owed <= debt and owed == owed_after(paid.size, debt, rate, amount)

    interest = monthly_interest(owed, rate)
    principal = min(amount - interest, owed)
    paid.push(Installment { principal, interest })
    owed -= principal
  }

  paid.push(Installment { principal: owed, interest: monthly_interest(owed, rate) })
  paid
}

// The rate's units are hundredths of a percent.
fn monthly_interest(owed: Won, rate: AnnualPercent) -> Won { owed * rate.units / (12 * 100 * 100) }

// A twelfth of a year's interest, rounded down to a won.
spec fn interest_on(owed: Int, rate: AnnualPercent) -> Int { owed * rate.units / 120_000 }

// What's still owed after paying up to `amount` in each of these months.
spec fn owed_after(months: Int, debt: Won, rate: AnnualPercent, amount: Int) -> Int {
  claim result >= 0
  claim if amount <= interest_on(debt, rate) { result >= debt }
  claim if months > 0 and amount >= debt + interest_on(debt, rate) { result == 0 }

  if months <= 0 { return debt }
  owed = owed_after(months - 1, debt, rate, amount)
  max(owed + interest_on(owed, rate) - amount, 0)
}

// Each month's interest is on what's still owed, and the last month pays off whatever that is.
spec fn pays_each_month(paid: [Installment], amount: Int, debt: Won, rate: AnnualPercent) -> Bool {
  every at, it in paid {
    owed = owed_after(at, debt, rate, amount)
    left = if at == paid.size - 1 { 0 } else { owed_after(at + 1, debt, rate, amount) }
    it.interest == interest_on(owed, rate) and it.principal == owed - left
  }
}

// **A discount never raises the installments.** None of a smaller debt's is more than the first of
// a larger one's.
pub proof fn less_costs_no_more(less: Won, more: Won, months: Months, rate: AnnualPercent) {
  require less <= more
  claim every it in split(less, months, rate) {
    it.principal + it.interest <= split(more, months, rate)[0].amount()
  }

  (small, large) = (split(less, months, rate)[0].amount(), split(more, months, rate)[0].amount())
  if large < small { owes_no_more(months, less, more, rate, small - 1, large) }
}

proof fn owes_no_more(months: Int, less: Won, more: Won, rate: AnnualPercent, high: Int, low: Int) {
  require less <= more, low <= high
  claim owed_after(months, less, rate, high) <= owed_after(months, more, rate, low)

  if months > 0 { owes_no_more(months - 1, less, more, rate, high, low) }
}
