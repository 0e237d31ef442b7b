// How the add-ons that discounts require are billed and printed.
import server/scenarios { Reply, anonymous }
import ../main { with_server }
import ./bodies {
  AddOn, Discount, Draft, Headline, Sentence, phone_care, s27, short_plan_and_s27_lines,
  short_wording,
}
import ./calls {
  approve, expect_refused, expect_withheld, formats_of, is_error, post_discount, release,
}
import ./office { open_office }

with scenarios

const add_on_and_period_sentences: List<Sentence> = [
  Sentence { text: `{add_on}(월 {add_on_fee}원) {add_on_months}개월 유지.`, covers: ["add_on"] },
  Sentence { text: `{discount} {discount_months}개월간.`, covers: ["discount_period"] },
  Sentence {
    text: `{first_month}~{last_month}개월차 기준, 최대 월 {highest_payment}원.`,
    covers: ["price_period"],
  },
]

const phone = Draft { device: s27 }

fn device_discount_needing(add_on: AddOn, name: Text = "케어") -> Discount {
  Discount { name, benefit: :won_off_device(240_000), requires: [:add_on(add_on)] }
}

// One figure from each of an offer's 24 bills.
fn billed(reply: Reply, field: Str, schedule: Str = "schedule") -> List<Int> {
  List.filled_by(24, at => reply.int_at("{schedule}.bills.{at}.{field}"))
}

test "an add-on's fee is in the first payments and the total, and not in the device's price" {
  with_server(() => {
    office = open_office(short_wording + add_on_and_period_sentences)
    draft = office.draft_with([device_discount_needing(phone_care)], phone)
    lines = "{short_plan_and_s27_lines} 폰케어(월 6,000원) 3개월 유지."
    var offer_ids = List<Text>()
    for (headline, text, period) in [
      (Headline.payment_in_month(1), "S27 월 121,000원", ""),
      (Headline.total, "S27 24개월 총 2,778,000원", ""),
      (Headline.device_price, "S27 기기값 960,000원", ""),
      (Headline.payment_in_month(4), "S27 월 115,000원", " 4~24개월차 기준, 최대 월 121,000원."),
    ] {
      drafted = office.save(draft.with_headline(headline))
      office.expect_published(drafted, text, lines + period)
      offer_ids.push(drafted.text_at("id"))
    }

    (listing, schedule) = (anonymous().get("/published/listing"), "items.0.editions.0.schedule")
    expect billed(listing, "add_ons", schedule) == List.filled(3, 6_000) + List.filled(21, 0)
    expect billed(listing, "payment", schedule)
      == List.filled(3, 121_000) + List.filled(21, 115_000)

    office.withdraw_sentence("add_on")
    for id in offer_ids {
      expect formats_of(id) == []
      expect_withheld(office.ro.get("/offers/{id}"), `{"reason":"no_sentence","kinds":["add_on"]}`)
    }
  })
}

test "an add-on that two discounts require is billed and printed once, for the most months" {
  with_server(() => {
    office = open_office(short_wording + add_on_and_period_sentences)
    welcome = Discount {
      name: "웰컴",
      benefit: :won_off_plan(2_000),
      requires: [:add_on(AddOn { ..phone_care, months: 6 })],
      months: 2,
    }

    draft = office.draft_with([device_discount_needing(phone_care), welcome], phone)
    drafted = office.save(draft.with_headline(:payment_in_month(7)))
    expect drafted.int_at("schedule.total") == 2_792_000
    expect billed(drafted, "payment")
      == List.filled(2, 119_000) + List.filled(4, 121_000) + List.filled(18, 115_000)

    office.expect_published(
      drafted,
      "S27 월 115,000원",
      "{short_plan_and_s27_lines} 폰케어(월 6,000원) 6개월 유지. 웰컴 2개월간. "
        + "7~24개월차 기준, 최대 월 121,000원.",
    )
    expect office.save(draft.with_headline(:device_price)).text_at("editions.0.fine_print")
      == "{short_plan_and_s27_lines} 폰케어(월 6,000원) 3개월 유지."
  })
}

test "an add-on has a visible name and one fee, ends within the offer, and isn't discounted" {
  with_server(() => {
    office = open_office(short_wording + add_on_and_period_sentences)
    unnamed = device_discount_needing(AddOn { ..phone_care, name: "\u{2800}" })
    expect post_discount(office.mina, unnamed).status() == 400

    dearer = device_discount_needing(AddOn { ..phone_care, monthly_fee: 7_000 }, name: "안심")
    refused = office.save_with([device_discount_needing(phone_care), dearer], phone)
    expect_refused(refused, "add_on_fees_differ", ["케어", "안심"])

    as_long = device_discount_needing(AddOn { ..phone_care, months: 24 })
    longer = device_discount_needing(AddOn { ..phone_care, months: 25 })
    expect office.save_with([as_long], phone).status() == 201
    expect_refused(office.save_with([longer], phone), "add_on_outlasts_offer", ["케어"])

    over_plan_fee = Discount { ..as_long, benefit: :won_off_plan(76_000) }
    expect_refused(office.save_with([over_plan_fee], phone), "discounts_exceed_plan_fee")
  })
}

const dated_discount = Discount { requires: [:add_on(phone_care)], last_day: "2099-03-31" }

const plan_and_add_on_sentence = Sentence {
  text: `{plan} 월 {plan_fee}원, {add_on} 월 {add_on_fee}원 {add_on_months}개월.`,
  covers: ["plan", "add_on"],
}

const plan_and_add_on_line = "5G 월 75,000원, 폰케어 월 6,000원 3개월."

const add_on_and_deadline_sentence = Sentence {
  text: `{last_day}까지 {add_on} 월 {add_on_fee}원 {add_on_months}개월 가입 시.`,
  covers: ["add_on", "deadline"],
}

test "an add-on is printed once, even if it would be shorter to print it twice" {
  with_server(() => {
    long_deadline = Sentence {
      text: `이 혜택은 {last_day}까지 가입을 완료한 고객에게만 적용됩니다.`,
      covers: ["deadline"],
    }

    office = open_office([plan_and_add_on_sentence, long_deadline, add_on_and_deadline_sentence])
    office.expect_published(
      office.save_with([dated_discount]),
      "5G 월 76,000원",
      "{plan_and_add_on_line} 이 혜택은 2099-03-31까지 가입을 완료한 고객에게만 적용됩니다.",
    )
  })
}

test "an edition is withheld if every wording that fits would repeat an add-on" {
  with_server(() => {
    office = open_office([plan_and_add_on_sentence])
    drafted = office.save_with([dated_discount])
    expect_withheld(drafted, `{"reason":"no_sentence","kinds":["deadline"]}`)

    expect approve(office.ro, add_on_and_deadline_sentence).status() == 201
    repeating = office.reread(drafted)
    expect_withheld(repeating, `{"reason":"repeats_add_on"}`)
    expect is_error(release(office.ro, repeating), 409, "nothing_fits")

    marks = "※".repeat(55)
    long_deadline = Sentence { text: `{last_day}` + marks, covers: ["deadline"] }
    expect approve(office.ro, long_deadline).status() == 201
    seen = office.reread(drafted)
    expect seen.json_at("editions.0.withheld") == `{"reason":"too_long","columns":161,"space":160}`
    for at in 1..3 {
      expect seen.text_at("editions.{at}.fine_print") == "{plan_and_add_on_line} 2099-03-31{marks}"
    }
  })
}
