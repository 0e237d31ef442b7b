// What the scenes send. These aren't the service's own types, so they can hold values that it has
// to refuse, and a change to its JSON doesn't change them too.
import json { Json }
import ../samples

pub data Discount {
  name: Text = "상시",
  benefit: Benefit = :won_off_plan(5_000),
  requires: List<Requirement> = [],
  months: Int? = none,
  last_day: Text? = none,
  plans: List<Text>? = none,
  min_plan_fee: Int? = none,
  devices: List<Text>? = none,
  groups: List<Text>? = none,
}

pub Discount is Json

pub type Benefit = won_off_plan(Int) | percent_off_plan(Int) | won_off_device(Int)

pub type Requirement =
  | family_lines(Int)
  | contract_months(Int)
  | card(Card)
  | autopay
  | number_transfer
  | trade_in
  | min_age(Int)
  | max_age(Int)
  | add_on(AddOn)

pub data Card { name: Text, monthly_spend: Int = 300_000 }
pub data AddOn { name: Text, monthly_fee: Int, months: Int }

pub const family_discount = Discount {
  name: "가족결합",
  benefit: :won_off_plan(10_000),
  requires: [:family_lines(3)],
}

pub const all_formats: List<Text> = ["banner", "shelf_card", "listing"]

pub data Sentence { text: Text, covers: List<Text>, formats: List<Text> = all_formats }
pub Sentence is Json

// A sentence for each kind of condition, as in the modules' own tests.
pub const sample_wording: List<Sentence> = samples.wording().map(it => {
  Sentence { text: it.text, covers: it.covers.map(kind => "{kind.name}") }
})
