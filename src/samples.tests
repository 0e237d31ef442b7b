// Samples that the tests of several modules share.
import time
import ./discounts { Benefit, Discount }
import ./requirements { AddOn, Requirement }
import ./pricing { Deal, Device, Plan }
import ./sentences { Format, Kind, Sentence, Template }
import ./state { State }
import ./values { Months, Name, Won }

pub fn discount(
  name: Name,
  benefit: Benefit,
  requires: [Requirement] = [],
  months: Months? = none,
  last_day: time.Date? = none,
) -> Discount {
  Discount { name, benefit, requires: copy requires, months, last_day }
}

pub fn add_on(name: Name, monthly_fee: Won, months: Months) -> Requirement {
  :add_on(AddOn { name, monthly_fee, months })
}

// Months 1 to 6 cost 81,250 won, and months 7 to 24 cost 86,250.
pub fn family_deal() -> Deal {
  Deal {
    months: 24,
    plan: Plan { name: "5G 스탠다드", monthly_fee: 75_000 },
    device: Device { name: "갤럭시 S27", price: 1_200_000, installments: 24, annual_percent: 0 },
    discounts: [
      discount("선택약정", :percent_off_plan(25), [:contract_months(24)]),
      discount("가족결합", :won_off_plan(10_000), [:family_lines(3)]),
      discount("웰컴", :won_off_plan(5_000), [:autopay], months: 6),
      discount("보상판매", :won_off_device(240_000), [:trade_in]),
    ],
  }
}

pub fn sentence(text: Template, covers: [Kind]) -> Sentence {
  Sentence { text, covers: copy covers, formats: copy Format.all }
}

// Each sentence's id is its position.
pub fn library_of(approved: [Sentence]) -> List<(Text, Sentence)> {
  List.filled_by(approved.size, at => ("{at}", approved[at]))
}

pub fn sentence_for(kind: Kind) -> Sentence { sentence(words_for(kind), [kind]) }

table words_for(kind: Kind) -> Str {
  :plan            => `{plan} 요금제(월 {plan_fee}원) 기준.`
  :installments    => `{installments}개월 할부(연 {annual_percent}%).`
  :contract_months => `{contract_months}개월 약정 시.`
  :family_lines    => `가족 {family_lines}회선 결합 시.`
  :card            => `{card} 월 {card_spend}원 이상 사용 시.`
  :autopay         => "자동이체 시."
  :number_transfer => "번호이동 시."
  :trade_in        => "기존 기기 반납 시."
  :min_age         => `만 {min_age}세 이상.`
  :max_age         => `만 {max_age}세 이하.`
  :add_on          => `{add_on}(월 {add_on_fee}원) {add_on_months}개월 유지.`
  :discount_period => `{discount} 할인은 {discount_months}개월간.`
  :price_period    => `{first_month}~{last_month}개월차 기준, 그 외 최대 월 {highest_payment}원.`
  :deadline        => `{last_day}까지 가입 시.`
}

// A sentence for each kind of condition, whose id is the kind's name.
pub fn library() -> List<(Text, Sentence)> {
  Kind.all.map(kind => ("{kind.name}", sentence_for(kind)))
}

// It has those sentences approved, and nothing else.
pub fn state_with_library() -> State {
  var state = State {}
  for (id, it) in library() { state.sentences.put(id, it) }
  state
}
