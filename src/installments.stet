// Paying for a device in equal monthly installments, with interest on what's still owed.
import ./values { Months, Won }

pub type AnnualPercent = Decimal(2) where 0 <= it <= 100

pub data Installment { principal: Won, interest: Won }

pub fn Installment.amount(self) -> Int { @principal + @interest }

// Returns one installment for each month. They're the smallest equal amounts that repay the debt,
// and the last is less by whatever rounding up to a whole won has already paid.
pub fn split(debt: Won, months: Months, rate: AnnualPercent) -> List<Installment> {
  claim result.size == months
  claim result.sum(it => it.principal) == debt

  // A higher amount leaves less for the last month, so a binary search finds the smallest.
  var low = monthly_interest(debt, rate), high = debt + monthly_interest(debt, rate)
  while low < high {
    amount = (low + high) / 2
    last = repay(debt, months, rate, amount)[months - 1]
    if last.amount() <= amount { high = amount } else { low = amount + 1 }
  }

  repay(debt, months, rate, low)
}

// Pays `amount` each month, and whatever is left in the last.
fn repay(debt: Won, months: Months, rate: AnnualPercent, amount: Int) -> List<Installment> {
  require amount >= monthly_interest(debt, rate)
  claim result.size == months
  claim result.sum(it => it.principal) == debt

  var paid = List<Installment>(), owed = debt
  for _ in 1..months {
    interest = monthly_interest(owed, rate)
    principal = min(amount - interest, owed)
    paid.push(Installment { principal, interest })
    owed -= principal
  }

  paid.push(Installment { principal: owed, interest: monthly_interest(owed, rate) })
  paid
}

// The rate's units are hundredths of a percent.
fn monthly_interest(owed: Won, rate: AnnualPercent) -> Won { owed * rate.units / (12 * 100 * 100) }
