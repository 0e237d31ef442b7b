// What the scenes send. These aren't the service's own types, so they can hold values that it has
// to refuse, and a change to its JSON doesn't change them too.
import json { Json }
import ../samples

pub data Discount {
  name: Text = "상시",
  benefit: Benefit = :won_off_plan(5_000),
  requires: List<Requirement> = [],
  months: Int? = none,
  last_day: Text? = none,
  plans: List<Text>? = none,
  min_plan_fee: Int? = none,
  devices: List<Text>? = none,
  groups: List<Text>? = none,
}

pub Discount is Json

pub type Benefit = won_off_plan(Int) | percent_off_plan(Int) | won_off_device(Int)

pub type Requirement =
  | family_lines(Int)
  | contract_months(Int)
  | card(Card)
  | autopay
  | number_transfer
  | trade_in
  | min_age(Int)
  | max_age(Int)
  | add_on(AddOn)

pub data Card { name: Text, monthly_spend: Int = 300_000 }
pub data AddOn { name: Text, monthly_fee: Int, months: Int }

pub const phone_care = AddOn { name: "폰케어", monthly_fee: 6_000, months: 3 }

pub const family_discount = Discount {
  name: "가족결합",
  benefit: :won_off_plan(10_000),
  requires: [:family_lines(3)],
}

pub const until_march_31 = Discount {
  name: "봄",
  benefit: :won_off_plan(10_000),
  last_day: "2099-03-31",
}

pub const all_formats: List<Text> = ["banner", "shelf_card", "listing"]

pub data Sentence { text: Text, covers: List<Text>, formats: List<Text> = all_formats }
pub Sentence is Json

// A sentence for each kind of condition, as in the modules' own tests.
pub const sample_wording: List<Sentence> = samples.library().map(((_, it)) => {
  Sentence { text: it.text, covers: it.covers.map(kind => "{kind.name}") }
})

// What the sample wording prints for the default plan.
pub const sample_plan_line = "5G 요금제(월 75,000원) 기준."

pub const short_plan_sentence = Sentence { text: `{plan} 월 {plan_fee}원.`, covers: ["plan"] }
pub const deadline_sentence = Sentence { text: `{last_day}까지 가입 시.`, covers: ["deadline"] }

// Enough for an offer whose discounts require nothing, and are on every bill.
pub const short_wording: List<Sentence> = [
  short_plan_sentence,
  Sentence { text: `{installments}개월 할부(연 {annual_percent}%).`, covers: ["installments"] },
  deadline_sentence,
]

// What the short wording prints for the default plan, and for that plan with `s27`.
pub const short_plan_line: Text = "5G 월 75,000원."
pub const short_plan_and_s27_lines: Text = "5G 월 75,000원. 24개월 할부(연 0%)."

pub data Draft {
  title: Text = "봄",
  months: Int = 24,
  plan: Plan = Plan {},
  device: Device? = none,
  discounts: List<Text> = [],
  headlines: List<Headline> = [:payment_in_month(1)],
}

pub Draft is Json

pub data Plan { name: Text = "5G", monthly_fee: Int = 75_000 }
pub type AnnualPercent = Decimal(2)
pub data Device { name: Text, price: Int, installments: Int, annual_percent: AnnualPercent }
pub type Headline = payment_in_month(Int) | total | device_price

// Each installment is 50,000 won.
pub const s27 = Device { name: "S27", price: 1_200_000, installments: 24, annual_percent: 0 }

// Each installment but the last is 44,276 won.
pub const s27_with_interest = Device { ..s27, price: 1_000_000, annual_percent: 5.9 }

pub fn Draft.with_plan_fee(self, monthly_fee: Int) -> Draft {
  Draft { ..self, plan: Plan { ..@plan, monthly_fee } }
}

pub fn Draft.with_headline(self, headline: Headline) -> Draft {
  Draft { ..self, headlines: [headline] }
}
