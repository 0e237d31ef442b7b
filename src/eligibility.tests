import ./samples { discount, family_deal }

fn check_with(discounts: List<Discount>) { check_terms(Deal { ..family_deal(), discounts }) }

fn in_groups(name: Name, groups: List<Name>) -> Discount {
  Discount { ..discount(name, :won_off_plan(0)), groups }
}

test "a plan, a device and a group are the same however their names were typed" {
  (plan, device, group): (Text, Text, Text) = each(
    (" 5g 스탠다드", "갤럭시 s27 ", "a약정 "),
    (unicode.nfd("5G 스탠다드"), unicode.nfd("갤럭시 S27"), unicode.nfd("A약정")),
  )
  limited = Discount { ..in_groups("a", [group]), plans: ["x", plan], devices: ["x", device] }
  expect check_with([limited, in_groups("b", ["A 약정"])]) succeeds
  expect check_with([limited, in_groups("b", ["A약정"])]) fails :group_shared("a", "b", "A약정")
}

test "a discount conflicts with its twin, wherever that is, and never with itself" {
  twice = in_groups("a", ["g", "G"])
  expect check_with([twice]) succeeds
  expect check_with([twice, in_groups("b", ["h"]), twice]) fails :group_shared("a", "a", "g")
}
