// What a customer pays for the add-ons that a deal's discounts require.
import ./discounts { Discount }
import ./requirements { AddOn }
import ./values { Months, name_key }

// The sum of the fees on each of the first bills.
pub fn fees_by_month(discounts: [Discount], months: Months) -> List<Int> {
  claim result.size == months
  claim every at, fees in result { fees == fees_in(required_by(discounts), at + 1) }

  var fees = List.filled(months, 0), months_billed = Map<Text, Size>()
  required = discounts.flat_map(it => it.requires.filter_map(need => need.as_add_on()))
  for done, add_on in required {
    invariant every at, sum in fees { sum == fees_in(required[..done], at + 1) }
    invariant every other: Text {
      every at in 0..months {
        (at < (months_billed.get(other) else 0)) == is_kept(required[..done], other, at + 1)
      }
    }

    key = name_key(add_on.name)
    billed = months_billed.get(key) else 0
    spec before = fees
    for at in billed..add_on.months {
      invariant every i, sum in fees {
        sum == before[i] + if billed <= i < at { add_on.monthly_fee } else { 0 }
      }

      fees[at] += add_on.monthly_fee
    }

    months_billed[key] = max(billed, add_on.months)
  }

  fees
}

pub spec fn required_by(discounts: [Discount]) -> [AddOn] {
  claim every it: AddOn {
    result.has(it) == any discount in discounts { discount.requires.has(:add_on(it)) }
  }

  discounts.flat_map(it => it.requires.filter_map(need => need.as_add_on()))
}

// One fee for each name among the add-ons that have to be kept in this month.
pub spec fn fees_in(required: [AddOn], month: Int) -> Int {
  claim result >= 0

  last = required.last() else return 0
  others = required[..required.size - 1]
  is_counted = is_kept(others, name_key(last.name), month)

  fees_in(others, month)
    + if month <= last.months and not is_counted { last.monthly_fee } else { 0 }
}

spec fn is_kept(required: [AddOn], key: Str, month: Int) -> Bool {
  any it in required { name_key(it.name) == key and month <= it.months }
}

// **Counted exactly once.** In a month when an add-on has to be kept, the fees are just its fee
// more than if nothing required it, however many discounts do. In any other month it adds nothing.
pub proof fn counts_once(required: [AddOn], key: Str, fee: Int, month: Int) {
  require every it in required { name_key(it.name) != key or it.monthly_fee == fee }
  claim fees_in(required, month) - fees_in(required.filter(it => name_key(it.name) != key), month)
    == if required.any(it => name_key(it.name) == key and month <= it.months) { fee } else { 0 }

  if required.size > 0 { counts_once(required[..required.size - 1], key, fee, month) }
}
