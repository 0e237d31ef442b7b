// What an edition says about how long its discounts last, and how high its price goes.
import server/scenarios
import ../main { with_server }
import ./bodies { Discount, Draft, Plan, sample_plan_line }
import ./calls { expect_withheld, is_error, release }
import ./office { open_office }

with scenarios

const lte = Plan { name: "LTE 11GB", monthly_fee: 38_500 }
const lte_line = "LTE 11GB 요금제(월 38,500원) 기준."

const for_3_months = Discount { name: "웰컴", benefit: :won_off_plan(1_000), months: 3 }
const for_6_months = Discount { name: "반년", benefit: :won_off_plan(50_000), months: 6 }
const for_7_months = Discount { name: "웰컴", benefit: :won_off_plan(28_600), months: 7 }

test "a monthly price says how long its discount lasts, even if the offer ends first or with it" {
  months = each(7, 6)
  with_server(() => {
    office = open_office()
    office.expect_published(
      office.save_with([for_7_months], Draft { plan: lte, months }),
      "LTE 11GB 월 9,900원",
      "{lte_line} 웰컴 할인은 7개월간.",
    )
  })
}

test "a monthly price that rises during the offer also says how high it goes" {
  with_server(() => {
    office = open_office()
    office.expect_published(
      office.save_with([for_7_months], Draft { plan: lte, months: 8 }),
      "LTE 11GB 월 9,900원",
      "{lte_line} 웰컴 할인은 7개월간. 1~7개월차 기준, 그 외 최대 월 38,500원.",
    )
  })
}

test "a monthly price needs no period for a discount that never ends" {
  with_server(() => {
    (office, lasting) = (open_office(), Discount { ..for_7_months, months: none })
    drafted = office.save_with([lasting], Draft { plan: lte, months: 7 })
    office.expect_published(drafted, "LTE 11GB 월 9,900원", lte_line)
  })
}

test "a monthly price is withheld if no sentence can say how long its discount lasts" {
  with_server(() => {
    office = open_office()
    office.withdraw_sentence("discount_period")
    drafted = office.save_with([for_7_months], Draft { plan: lte, months: 7 })
    expect is_error(release(office.ro, drafted), 409, "nothing_fits")
    expect_withheld(drafted, `{"reason":"no_sentence","kinds":["discount_period"]}`)
  })
}

test "a highest payment counts the bills after the offer's months" {
  months = each(6, 4)
  with_server(() => {
    office = open_office()
    draft = office.draft_with([for_3_months, for_6_months], Draft { months })
    lines = "{sample_plan_line} 웰컴 할인은 3개월간. 반년 할인은 6개월간."
    office.expect_published(
      office.save(draft),
      "5G 월 24,000원",
      "{lines} 1~3개월차 기준, 그 외 최대 월 75,000원.",
    )

    office.expect_published(
      office.save_with([Discount { name: "평생", benefit: :won_off_plan(5_000) }], draft),
      "5G 월 19,000원",
      "{lines} 1~3개월차 기준, 그 외 최대 월 70,000원.",
    )
  })
}

test "a price that only rises after the offer's months needs no highest payment" {
  with_server(() => {
    office = open_office()
    office.expect_published(
      office.save_with([for_6_months], Draft { months: 6 }),
      "5G 월 25,000원",
      "{sample_plan_line} 반년 할인은 6개월간.",
    )
  })
}

test "only a total's listing needs a period for a discount that's on all of its bills" {
  with_server(() => {
    office = open_office()
    office.expect_published(
      office.save_with([for_7_months], Draft { plan: lte, months: 7, headlines: [:total] }),
      "LTE 11GB 7개월 총 69,300원",
      lte_line,
      listing_adds: " 웰컴 할인은 7개월간.",
    )
  })
}

test "a total's listing gives the months of every discount that ends" {
  with_server(() => {
    office = open_office()
    office.expect_published(
      office.save_with([for_3_months, for_6_months], Draft { months: 6, headlines: [:total] }),
      "5G 6개월 총 147,000원",
      "{sample_plan_line} 웰컴 할인은 3개월간.",
      listing_adds: " 반년 할인은 6개월간.",
    )
  })
}
