import unicode
import ./discounts { Discount }
import ./eligibility { Ineligible }
import ./requirements { Card, Requirement }
import ./samples

// These are different names, though they're close.
const names: [Text; 3] = ["케어s", "케어-s", "케어"]

type Which = Int where 0 <= it <= 2
type Gap = Int where 0 <= it <= 2

// One of the names, with so many spaces before each character and at the end.
data Typed { which: Which, gaps: [Gap; 4], end: Gap, is_upper: Bool, is_in_parts: Bool }

fn Typed.name(self) -> Name {
  var text = ""
  for at, c in names[@which].char_list() { text.add("{" ".repeat(@gaps[at])}{c}") }
  text.add(" ".repeat(@end))
  if @is_upper { text = unicode.upper(text) }
  if @is_in_parts { unicode.nfd(text) } else { text }
}

// Its plan and its device both have this name. Without its discounts, it costs 200 won.
fn preview_with(name: Name, discounts: [Discount]) -> Preview {
  var catalog: Catalog = store.Table()
  for at, discount in discounts { catalog.put("{at}", CatalogEntry { discount }) }

  draft = Draft {
    title: "봄",
    months: 1,
    plan: Plan { name, monthly_fee: 100 },
    device: Device { name, price: 100, installments: 1, annual_percent: 0 },
    discounts: List.filled_by(discounts.size, at => "{at}"),
    headlines: [:total],
  }

  draft.preview(catalog, samples.library())
}

fn needing(needs: [Requirement]) -> Discount { samples.discount("a", :won_off_plan(1), needs) }

test "two spellings are one plan, device or group just if they're of one name" (
  one: Typed,
  other: Typed,
) {
  (a, b, plain) = (one.name(), other.name(), needing([]))
  (on_plan, on_device) = (Discount { ..plain, plans: [b] }, Discount { ..plain, devices: [b] })
  grouped = [a, b].map(name => Discount { ..plain, groups: [name] })
  if one.which == other.which {
    expect preview_with(a, [on_plan, on_device]).schedule.total == 198
    expect preview_with(a, grouped) fails Ineligible.group_shared(_, _, _)
  } else {
    expect preview_with(a, [on_plan]) fails Ineligible.plan_not_listed(_)
    expect preview_with(a, [on_device]) fails Ineligible.device_not_listed(_)
    expect preview_with(a, grouped).schedule.total == 198
  }
}

test "a price and its conditions have each add-on and card once, however it's typed" (
  typed: [Typed; 3],
) {
  count = Set.of(typed.map(it => it.which)).size
  discounts = typed.map(it => {
    needing([samples.add_on(it.name(), 10, 1), :card(Card { name: it.name(), monthly_spend: 1 })])
  })

  for Candidate { quote, .. } in preview_with("5G", discounts).editions {
    expect quote.price == 197 + 10 * count
    expect quote.conditions.count(it => it is :requirement(:add_on(_))) == count
    expect quote.conditions.count(it => it is :requirement(:card(_))) == count
  }
}

test "two spellings can have different fees just if they're of two add-ons" (
  one: Typed,
  other: Typed,
) {
  discount = needing([samples.add_on(one.name(), 10, 1), samples.add_on(other.name(), 20, 1)])
  if one.which == other.which {
    expect preview_with("5G", [discount]) fails Ineligible.add_on_fees_differ(_, _, _)
  } else {
    expect preview_with("5G", [discount]).schedule.total == 229
  }
}
