// Names that can't be seen, and names that are spaced in more than one way.
import server/scenarios
import ../main { with_server }
import ./bodies {
  AddOn, Card, Device, Discount, Draft, Plan, Sentence, phone_care, s27, short_plan_line,
  short_wording,
}
import ./calls { approve, is_error, log_in, post_discount, put_draft }
import ./office { open_office }

with scenarios

test "a name or a sentence can't be hidden with blank braille" {
  with_server(() => {
    (office, blank) = (open_office(), "\u{2800}")
    (mina, id) = (office.mina, office.save(Draft { device: s27 }).text_at("id"))
    expect post_discount(mina, Discount { name: blank }).status() == 400
    expect office.save(Draft { plan: Plan { name: blank } }).status() == 400
    expect put_draft(mina, id, Draft { device: Device { ..s27, name: blank } }).status() == 400
    expect approve(office.ro, Sentence { text: blank, covers: ["autopay"] }).status() == 400
  })
}

test "a card's name can't print as nothing, or take more room than is counted for it" {
  name = each("\u{301}", "\u{1d159}", "a" + "\u{1161}".repeat(59))
  with_server(() => {
    discount = Discount { requires: [:card(Card { name })] }
    expect post_discount(log_in("boss"), discount).status() == 400
  })
}

test "a group or a plan is the same however it's spaced, and is listed as it was typed" {
  with_server(() => {
    (office, first) = (open_office(short_wording), Discount { groups: ["선택약정"] })
    spaced = office.save_with([first, Discount { groups: ["선택 약정"] }])
    expect is_error(spaced, 422, "discounts_conflict")

    hyphened = office.save_with([first, Discount { groups: ["선택-약정"] }])
    office.expect_published(hyphened, "5G 월 65,000원", short_plan_line)
    on_spaced_plan = office.save_with([Discount { plans: ["5 G"] }])
    office.expect_published(on_spaced_plan, "5G 월 70,000원", short_plan_line)

    catalog = office.mina.get("/discounts")
    for typed in [`["선택약정"]`, `["선택 약정"]`, `["선택-약정"]`, `["5 G"]`] {
      expect catalog.contains(typed)
    }
  })
}

fn needing_each(add_ons: [AddOn]) -> List<Discount> {
  add_ons.map(it => Discount { requires: [:add_on(it)] })
}

test "an add-on that's spaced in two ways has one fee, and is billed and printed once" {
  with_server(() => {
    text = `{add_on} 월 {add_on_fee}원 {add_on_months}개월.`
    office = open_office(short_wording + [Sentence { text, covers: ["add_on"] }])
    spaced = AddOn { ..phone_care, name: "폰 케어", months: 6 }
    drafted = office.save_with(needing_each([phone_care, spaced]))
    expect drafted.int_at("schedule.total") == 1_596_000
    office.expect_published(
      drafted,
      "5G 월 71,000원",
      "{short_plan_line} 폰 케어 월 6,000원 6개월.",
    )

    refused = office.save_with(needing_each([phone_care, AddOn { ..spaced, monthly_fee: 7_000 }]))
    expect is_error(refused, 422, "add_on_fees_differ")
  })
}

test "a card that's spaced in two ways is printed once, with its highest spend" {
  with_server(() => {
    text = `{card} 월 {card_spend}원 사용 시.`
    office = open_office(short_wording + [Sentence { text, covers: ["card"] }])
    drafted = office.save_with([
      Discount { requires: [:card(Card { name: "신한카드", monthly_spend: 300_000 })] },
      Discount { requires: [:card(Card { name: "신한 카드", monthly_spend: 700_000 })] },
    ])
    office.expect_published(
      drafted,
      "5G 월 65,000원",
      "{short_plan_line} 신한 카드 월 700,000원 사용 시.",
    )
  })
}
