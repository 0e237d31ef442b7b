// Samples that the tests of several modules share.
import time
import ./discounts { Benefit, Discount }
import ./requirements { Requirement }
import ./pricing { Deal, Device, Plan }
import ./sentences { Format, Kind, Sentence, Template }
import ./values { Months, Name }

pub fn discount(
  name: Name,
  benefit: Benefit,
  requires: [Requirement] = [],
  months: Months? = none,
  last_day: time.Date? = none,
) -> Discount {
  Discount { name, benefit, requires: copy requires, months, last_day }
}

// Months 1 to 6 cost 81,250 won, and months 7 to 24 cost 86,250.
pub fn family_deal() -> Deal {
  Deal {
    months: 24,
    plan: Plan { name: "5G 스탠다드", monthly_fee: 75_000 },
    device: Device { name: "갤럭시 S27", price: 1_200_000, installments: 24, annual_percent: 0 },
    discounts: [
      discount("선택약정", :percent_off_plan(25), [:contract_months(24)]),
      discount("가족결합", :won_off_plan(10_000), [:family_lines(3)]),
      discount("웰컴", :won_off_plan(5_000), [:autopay], months: 6),
      discount("보상판매", :won_off_device(240_000), [:trade_in]),
    ],
  }
}

pub fn sentence(text: Template, covers: [Kind]) -> Sentence {
  Sentence { text, covers: copy covers, formats: copy Format.all }
}

// Each sentence's id is its position.
pub fn library_of(approved: [Sentence]) -> List<(Text, Sentence)> {
  List.filled_by(approved.size, at => ("{at}", approved[at]))
}
