import unicode
import ./requirements { Requirement }
import ./samples { discount, family_deal }

fn check_with(discounts: List<Discount>) { check_terms(Deal { ..family_deal(), discounts }) }

fn in_groups(name: Name, groups: List<Name>) -> Discount {
  Discount { ..discount(name, :won_off_plan(0)), groups }
}

test "a plan, a device and a group are the same however their names were typed" {
  (plan, device, group): (Text, Text, Text) = each(
    (" 5g 스탠다드", "갤럭시 s27 ", "a약정 "),
    (unicode.nfd("5G 스탠다드"), unicode.nfd("갤럭시 S27"), unicode.nfd("A약정")),
  )
  limited = Discount { ..in_groups("a", [group]), plans: ["x", plan], devices: ["x", device] }
  expect check_with([limited, in_groups("b", ["A-약정"])]) succeeds
  expect check_with([limited, in_groups("b", ["A약정"])]) fails :group_shared("a", "b", "A약정")
}

test "a discount conflicts with its twin, wherever that is, and never with itself" {
  twice = in_groups("a", ["g", "G"])
  expect check_with([twice]) succeeds
  expect check_with([twice, in_groups("b", ["h"]), twice]) fails :group_shared("a", "a", "g")
}

// These are few, so that limits often meet or just miss each other.
type Young = Int where 0 <= it <= 3
type Limits = List<(Bool, Young)> where it.size <= 2

test "discounts are refused just if no age meets all of their limits" (drawn: [Limits; 3]) {
  discounts = List.filled_by(3, at => {
    needs = drawn[at].map(((is_min, age)) => if is_min {
      Requirement.min_age(age)
    } else {
      :max_age(age)
    })

    discount("{at}", :won_off_plan(0), needs)
  })

  fits = [0, 1, 2, 3].any(age => {
    drawn.all(limits => limits.all(((is_min, limit)) => if is_min {
      age >= limit
    } else {
      age <= limit
    }))
  })

  if fits {
    expect check_with(discounts) succeeds
  } else {
    expect check_with(discounts) fails :ages_disjoint(older, younger, least, most)
      and least > most
      and discounts.any(it => it.name == older and it.requires.has(:min_age(least)))
      and discounts.any(it => it.name == younger and it.requires.has(:max_age(most)))
  }
}

test "an add-on has one fee, however it's spelled, and even within one discount" {
  (care, dearer) = (samples.add_on("Care", 1, 3), samples.add_on("care ", 2, 1))
  first = discount("a", :won_off_plan(0), [care, samples.add_on("Ca-re", 2, 3)])
  expect check_with([first, first]) succeeds
  expect check_with([first, discount("b", :won_off_plan(0), [dearer])]) fails :add_on_fees_differ(
    "a",
    "b",
    _,
  )
  expect check_with([discount("a", :won_off_plan(0), [care, dearer])]) fails :add_on_fees_differ(
    "a",
    "a",
    _,
  )
}
