// Whether anyone could get all of a deal's discounts at once.
import ./discounts { Discount }
import ./pricing { Deal }
import ./requirements { Age, Requirement }
import ./values { Name, Won, name_key }

// Each case begins with the discount, or the pair, that's at fault.
pub type Ineligible =
  | plan_not_listed(Name)
  | plan_too_cheap(Name, min_plan_fee: Won)
  | device_not_listed(Name)
  | group_shared(Name, Name, group: Name)
  | ages_disjoint(Name, Name, min_age: Age, max_age: Age)
  | add_on_fees_differ(Name, Name, add_on: Name)

// Fails with Ineligible if nobody could.
pub fn check_terms(deal: Deal) {
  claim succeeds == is_obtainable(deal)

  for discount in deal.discounts { check_plan_and_device(discount, deal) }
  check_groups(deal.discounts)
  check_ages(deal.discounts)
  check_add_on_fees(deal.discounts)
}

fn check_plan_and_device(discount: Discount, deal: Deal) {
  claim succeeds == goes_with(discount, deal)

  if discount.plans is some(plans) and not has_name(plans, deal.plan.name) {
    fail Ineligible.plan_not_listed(discount.name)
  }

  if discount.min_plan_fee is some(least) and deal.plan.monthly_fee < least {
    fail Ineligible.plan_too_cheap(discount.name, least)
  }

  devices = discount.devices else return
  if not (deal.device is some(device) and has_name(devices, device.name)) {
    fail Ineligible.device_not_listed(discount.name)
  }
}

fn has_name(names: [Name], name: Name) -> Bool {
  key = name_key(name)
  names.any(it => name_key(it) == key)
}

fn check_groups(discounts: [Discount]) {
  claim succeeds == share_no_group(discounts)

  // A name's key is too slow to work out for every pair of groups.
  keys = discounts.map(it => groups_of(it).map(group => name_key(group)))
  for later, discount in discounts {
    // No two of the discounts before this one share a group.
    invariant share_no_group(discounts[..later])

    for earlier in 0..later {
      invariant every it in discounts[..earlier] { are_compatible(it, discount) }

      at = keys[later].find_where(key => keys[earlier].has(key)) else continue
      fail Ineligible.group_shared(discounts[earlier].name, discount.name, groups_of(discount)[at])
    }
  }
}

fn groups_of(discount: Discount) -> [Name] {
  if discount.groups is some(groups) { groups } else { [] }
}

fn check_ages(discounts: [Discount]) {
  claim succeeds == any age in 0..=120 { all_admit(discounts, age) }

  // If any age qualifies, the highest minimum does.
  var youngest: Age = 0, set_by = discounts.first()?.name else return
  for at, discount in discounts {
    invariant youngest == 0 or any it in discounts { it.requires.has(:min_age(youngest)) }
    invariant every it in discounts[..at] { is_old_enough(it.requires, youngest) }

    for need in discount.requires {
      if need is :min_age(age) and age > youngest { (youngest, set_by) = (age, discount.name) }
    }
  }

  for discount in discounts {
    for need in discount.requires {
      if need is :max_age(age) and age < youngest {
        fail Ineligible.ages_disjoint(set_by, discount.name, youngest, age)
      }
    }
  }

  prove all_admit(discounts, youngest)
}

fn check_add_on_fees(discounts: [Discount]) {
  claim succeeds == agree_on_fees(discounts)

  // By the key of each add-on's name, the first discount to require it and the fee that it gives.
  var seen = Map<Text, (Name, Won)>()
  for at, discount in discounts {
    invariant is_from(seen, discounts)

    for done, need in discount.requires {
      invariant every it in discounts[..at] { has_fees(seen, it.requires) }
      invariant is_from(seen, discounts) and has_fees(seen, discount.requires[..done])

      :add_on(add_on) = need else continue
      (first, fee) = seen.get_or_insert(name_key(add_on.name), (discount.name, add_on.monthly_fee))
      if fee != add_on.monthly_fee {
        fail Ineligible.add_on_fees_differ(first, discount.name, add_on.name)
      }
    }
  }
}

pub spec fn is_obtainable(deal: Deal) -> Bool {
  (every discount in deal.discounts { goes_with(discount, deal) })
    and share_no_group(deal.discounts)
    and agree_on_fees(deal.discounts)
    and any age in 0..=120 { all_admit(deal.discounts, age) }
}

spec fn goes_with(discount: Discount, deal: Deal) -> Bool {
  (if discount.plans is some(plans) {
    any it in plans { name_key(it) == name_key(deal.plan.name) }
  })
    and (if discount.min_plan_fee is some(least) { deal.plan.monthly_fee >= least })
    and if discount.devices is some(devices) {
      deal.device is some(device) and any it in devices { name_key(it) == name_key(device.name) }
    }
}

spec fn share_no_group(discounts: [Discount]) -> Bool {
  every i, one in discounts {
    every j, other in discounts { i == j or are_compatible(one, other) }
  }
}

spec fn are_compatible(one: Discount, other: Discount) -> Bool {
  if one.groups is some(these) and other.groups is some(those) {
    every a in these {
      every b in those { name_key(a) != name_key(b) }
    }
  }
}

spec fn all_admit(discounts: [Discount], age: Int) -> Bool {
  every discount in discounts {
    every need in discount.requires {
      (if need is :min_age(least) { age >= least }) and (if need is :max_age(most) { age <= most })
    }
  }
}

spec fn agree_on_fees(discounts: [Discount]) -> Bool {
  every discount in discounts {
    every need in discount.requires {
      if need is :add_on(it) { all_charge(discounts, name_key(it.name), it.monthly_fee) }
    }
  }
}

spec fn all_charge(discounts: [Discount], key: Str, fee: Int) -> Bool {
  every discount in discounts {
    every need in discount.requires {
      if need is :add_on(it) and name_key(it.name) == key { it.monthly_fee == fee }
    }
  }
}

spec fn is_old_enough(needs: [Requirement], age: Int) -> Bool {
  every need in needs {
    if need is :min_age(least) { age >= least }
  }
}

spec fn has_fees(seen: Map<Text, (Name, Won)>, needs: [Requirement]) -> Bool {
  every need in needs {
    if need is :add_on(it) {
      seen.get(name_key(it.name)) is some((_, fee)) and fee == it.monthly_fee
    }
  }
}

spec fn is_from(seen: Map<Text, (Name, Won)>, discounts: [Discount]) -> Bool {
  every key, found in seen {
    any discount in discounts {
      any need in discount.requires {
        need is :add_on(it) and name_key(it.name) == key and it.monthly_fee == found.1
      }
    }
  }
}
