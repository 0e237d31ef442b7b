import unicode
import ./fine_print { Withheld }
import ./pricing { Device, Plan }
import ./requirements { Card, Requirement }
import ./samples { discount, family_deal }
import ./sentences { Kind }

fn edition(headline: Headline, format: Format) -> Edition {
  assemble(family_deal(), headline, format, samples.library())
}

test "a price with many conditions fits a shelf card, and is withheld from a banner" {
  card = edition(:payment_in_month(1), :shelf_card)
  expect card.quote.text == "갤럭시 S27 월 81,250원" and card.schedule is none
  expect card.fine_print()
    == "5G 스탠다드 요금제(월 75,000원) 기준. 24개월 할부(연 0%). 24개월 약정 시. "
      + "가족 3회선 결합 시. 자동이체 시. 기존 기기 반납 시. 웰컴 할인은 6개월간. "
      + "1~6개월차 기준, 그 외 최대 월 86,250원."
  expect edition(:payment_in_month(1), :banner) fails Withheld.too_long(_)
}

test "a price with few conditions fits a banner" {
  expect edition(:device_price, :banner).fine_print()
    == "5G 스탠다드 요금제(월 75,000원) 기준. 24개월 할부(연 0%). 기존 기기 반납 시."
}

test "ages and add-ons are printed after a trade-in, and each add-on has its own line" {
  needs: List<Requirement> = [
    samples.add_on("케어", 6_000, 3),
    :max_age(34),
    samples.add_on("뮤직", 0, 1),
    :min_age(19),
    :trade_in,
  ]
  deal = Deal { ..family_deal(), discounts: [discount("청년", :won_off_plan(0), needs, months: 2)] }
  expect assemble(deal, :total, :shelf_card, samples.library()).fine_print()
    == "5G 스탠다드 요금제(월 75,000원) 기준. 24개월 할부(연 0%). 기존 기기 반납 시. "
      + "만 19세 이상. 만 34세 이하. 케어(월 6,000원) 3개월 유지. 뮤직(월 0원) 1개월 유지. "
      + "청년 할인은 2개월간."
}

test "a listing shows the payments, so it discloses their conditions too" {
  listing = edition(:device_price, :listing)
  expect listing.quote.price == 960_000 and listing.schedule?.total == 2_040_000
  expect listing.fine_print() == edition(:total, :shelf_card).fine_print()
}

test "an edition is withheld if any one of its sentences is missing" {
  missing: Kind = each(
    :plan, :installments, :contract_months, :family_lines, :autopay, :trade_in, :discount_period,
    :price_period,
  )
  library = samples.library().filter(((_, it)) => it.covers != [missing])
  format = each(Format.all)
  expect assemble(family_deal(), :payment_in_month(1), format, library) fails Withheld.no_sentence(
    uncovered
  ) and uncovered.kinds == [missing]
}

test "a banner is withheld if it has no room to say how long a discount lasts" {
  plan = Plan { name: "LTE", monthly_fee: 38_500 }
  discounts = [discount("가".repeat(60), :won_off_plan(28_600), months: 7)]
  deal = Deal { months: each(6, 7), plan, device: none, discounts: copy discounts }
  library = samples.library()
  expect assemble(deal, :payment_in_month(1), :banner, library) fails Withheld.too_long(_)
  expect assemble(deal, :payment_in_month(1), :shelf_card, library) succeeds
  expect assemble(deal, :total, :banner, library) succeeds
}

test "a card is printed once, with its highest spend, however its name was typed" {
  retyped: Text = each("KB국민카드 ", "kb국민카드", unicode.nfd("KB국민카드"))
  cards = [
    Card { name: retyped, monthly_spend: 300_000 },
    Card { name: "KB국민카드", monthly_spend: 700_000 },
  ]
  discounts = cards.map(card => discount("제휴", :won_off_plan(5_000), [:card(card)]))
  deal = Deal {
    months: 24,
    plan: Plan { name: "LTE", monthly_fee: 38_500 },
    device: none,
    discounts,
  }

  expect assemble(deal, :total, :banner, samples.library()).fine_print()
    == "LTE 요금제(월 38,500원) 기준. KB국민카드 월 700,000원 이상 사용 시."
}

// At its full price this device is paid off in 20 months, at 5 won. With the discount it takes all
// 24, at 4 won.
test "a period has no month that a device discount would make dearer" {
  plan = Plan { name: "LTE", monthly_fee: 50_000 }
  device = Device { name: "S27", price: 100, installments: 24, annual_percent: 0 }
  var deal = Deal { months: 36, plan, device, discounts: [] }
  format = each(Format.all)
  expect quote_for(deal, :payment_in_month(25), format).conditions.last()
    == :price_period(21, 36, 50_005)

  deal.discounts.push(discount("a", :won_off_device(4)))
  expect quote_for(deal, :payment_in_month(25), format).conditions.last()
    == :price_period(25, 36, if format is :listing { 50_004 } else { 50_005 })
}

// These are small, so that a discount often ends just before the offer, with it or just after it.
type Few = Int where 1 <= it <= 4
data Promotion { is_percent: Bool, months: Few? }
type Promotions = List<Promotion> where it.size <= 4

fn promoted_deal(promotions: Promotions, months: Few, has_device: Bool) -> Deal {
  discounts = List.filled_by(
    promotions.size,
    at => discount(
      "행사{at}",
      if promotions[at].is_percent { :percent_off_plan(10) } else { :won_off_plan(1_000) },
      months: promotions[at].months,
    ),
  )

  plan = Plan { name: "LTE", monthly_fee: 38_500 }
  device = Device { name: "S27", price: 50_000, installments: 1, annual_percent: 0 }
  Deal { months, plan, device: if has_device { some(device) } else { none }, discounts }
}

test "the fine print gives the months of just the discounts whose end matters to its edition" (
  promotions: Promotions,
  offer_months: Few,
) {
  deal = promoted_deal(promotions, offer_months, has_device: true)
  library = samples.library()
  monthly = List.filled_by(offer_months, at => Headline.payment_in_month(at + 1))
  for headline in monthly + [Headline.total, :device_price] {
    for format in Format.all {
      printed = assemble(deal, headline, format, library).fine_print() catch Withheld(why) {
        expect format is :banner and why is :too_long(_)
        continue
      }

      for it in deal.discounts {
        matters = it.months is some(months) and match headline {
          :payment_in_month(month) => format is :listing or month <= months
          :total => format is :listing or months < offer_months
          :device_price => format is :listing
        }

        expect printed.count(it.name) == if matters { 1 } else { 0 }
        if matters and it.months is some(months) {
          expect printed.contains("{it.name} 할인은 {months}개월간.")
        }
      }
    }
  }
}

test "a highest payment is the highest bill of a customer who stays on" (
  promotions: Promotions,
  offer_months: Few,
  has_device: Bool,
) {
  deal = promoted_deal(promotions, offer_months, has_device)
  for month in 1..=offer_months {
    for format in Format.all {
      counted = deal.discounts.filter(it => format is :listing or month <= (it.months else month))
      bills = pricing.schedule(Deal { ..deal, months: 12, discounts: counted }).bills
      payments = bills.map(bill => bill.payment)
      rises = payments[..offer_months].any(it => it > payments[month - 1])

      stated = quote_for(deal, :payment_in_month(month), format).conditions
        .filter_map(it => if it is :price_period(_, _, highest) { some(highest) } else { none })
      expect stated.first() == if rises { payments.max() } else { none }
    }
  }
}

test "a listing isn't for a deal that has the same total, but other payments" {
  plan = Plan { name: "LTE", monthly_fee: 100 }
  device = Device { name: "S27", price: 100, installments: 1, annual_percent: 0 }
  deal = Deal { months: 2, plan, device, discounts: [discount("a", :won_off_plan(10))] }
  other = Deal { ..deal, discounts: [discount("a", :won_off_device(20))] }
  listing = assemble(deal, :total, :listing, samples.library())
  expect listing.quote == quote_for(other, :total, :listing)
  expect listing.is_for(deal) and not listing.is_for(other)
}

// The dearest month is the 24th, which has the add-on, no plan discount and the last installment.
// That's 41,660 won at the device's full price, and 41,666 with 17 won off.
test "a highest payment allows for a last installment that a device discount makes dearer" {
  (left_out, highest): (List<u16>, Int) = each(
    ([], 122_660),
    ([17], 122_666),
    ([17, 60_000], 122_666),
    ([1], 122_660),
    ([50_000, 60_000], 122_660),
  )
  var deal = Deal {
    months: 36,
    plan: Plan { name: "5G", monthly_fee: 75_000 },
    device: Device { name: "S27", price: 1_000_001, installments: 24, annual_percent: 0 },
    discounts: left_out.map(won => discount("a", :won_off_device(won))),
  }

  deal.discounts.push(discount("b", :won_off_plan(2_000), [samples.add_on("c", 6_000, 24)], 23))
  expect quote_for(deal, :payment_in_month(25), :banner).conditions.last()
    == :price_period(25, 36, highest)
}

// These amounts are tiny, so that the rounding of installments often decides which bill is highest.
data Perk { won_off: Few, months: Few?, add_on_months: Few? }
type DevicePrice = Int where 8 <= it <= 24

test "a monthly price holds, and warns of each rise, whichever other discounts a customer gets" (
  perks: [Perk; 2],
  device_cuts: [Few; 2],
  price: DevicePrice,
) {
  var discounts = device_cuts.map(won => discount("a", :won_off_device(won)))
  for it in perks {
    var needs = List<Requirement>()
    if it.add_on_months is some(months) { needs.push(samples.add_on("c", 1, months)) }
    discounts.push(discount("b", :won_off_plan(it.won_off), needs, it.months))
  }

  device = Device { name: "S27", price, installments: 4, annual_percent: 0 }
  deal = Deal { months: 5, plan: Plan { name: "5G", monthly_fee: 100 }, device, discounts }
  for month in 1..=5 {
    quote = quote_for(deal, :payment_in_month(month), :banner)
    period = quote.conditions.last()
    needed = reliance.relied_on(deal, :payment_in_month(month), :banner).discounts
    others = discounts.filter(it => not needed.has(it))
    for choice in 0..(1 << others.size) {
      var theirs = Deal { ..deal, discounts: needed }
      for at, it in others {
        if ((choice >> at) & 1) == 1 { theirs.discounts.push(it) }
      }

      bills = pricing.schedule(theirs).bills
      expect bills[month - 1].payment == quote.price
      for bill in bills.filter(it => it.payment > quote.price) {
        expect period is some(:price_period(first, last, highest))
          and not (first <= bill.month <= last)
          and bill.payment <= highest
      }
    }
  }
}
