// Saving a draft, and the drafts that are too large or can't be priced.
import server/scenarios
import ../main { with_server }
import ./bodies { Device, Discount, Draft, Headline, s27_with_interest }
import ./calls { expect_refused, is_error, put_draft }
import ./office { open_office }

with scenarios

test "a draft is priced, and gets fine print for each format" {
  with_server(() => {
    office = open_office()
    draft = office.family_draft()
    id = office.save(draft).text_at("id")
    shown = office.ro.get("/offers/{id}")
    expect shown.int_at("schedule.bills.size") == 24 and shown.int_at("editions.size") == 3
    expect shown.text_at("editions.0.text") == "S27 월 109,276원"
    expect shown.json_at("editions.0.conditions.2")
      == `{"kind":"family_lines","values":{"family_lines":"3"}}`
    expect shown.text_at("editions.0.fine_print")
      == "5G 요금제(월 75,000원) 기준. 24개월 할부(연 5.9%). 가족 3회선 결합 시."

    edited = put_draft(office.mina, id, draft.with_plan_fee(65_000))
    expect edited.int_at("editions.0.price") == 99_276
    expect office.ro.get("/offers/{id}").int_at("editions.0.price") == 99_276
    expect office.ro.get("/offers").int_at("items.size") == 1
    expect put_draft(office.mina, "unknown", draft).status() == 404
  })
}

test "a draft that can't be priced honestly isn't saved" {
  with_server(() => {
    office = open_office()
    draft = office.family_draft()
    over_36_months = Device { ..s27_with_interest, installments: 36 }
    for (unpriceable, code) in [
      (Draft { ..draft, discounts: ["other"] }, "unknown_discount"),
      (draft.with_plan_fee(9_999), "discounts_exceed_plan_fee"),
      (Draft { ..draft, device: over_36_months }, "installments_outlast_offer"),
      (draft.with_headline(:payment_in_month(25)), "month_is_after_offer"),
    ] {
      expect_refused(office.save(unpriceable), code)
    }

    twice = Draft { ..draft, discounts: draft.discounts + draft.discounts }
    expect office.save(twice).status() == 400
    expect office.mina.get("/offers").int_at("items.size") == 0
  })
}

test "a draft that lacks a device, or the months for a contract, is told so" {
  with_server(() => {
    office = open_office()
    off_device = Discount { benefit: :won_off_device(1) }
    contract = Discount { requires: [:contract_months(7)], months: 6 }
    for (draft, code) in [
      (office.draft_with([off_device]), "discounts_exceed_device_price"),
      (Draft { headlines: [:device_price] }, "offer_has_no_device"),
      (office.draft_with([contract], Draft { months: 6 }), "contract_outlasts_offer"),
    ] {
      expect_refused(office.save(draft), code)
    }
  })
}

test "a draft has up to 120 months and 20 discounts, and 1 to 8 different headlines" {
  with_server(() => {
    office = open_office(bodies.short_wording)
    small = Discount { benefit: :won_off_plan(1_000) }
    headlines = List.filled_by(8, at => Headline.payment_in_month(at + 1))
    largest = office.draft_with(List.filled(20, small), Draft { months: 120, headlines })
    saved = office.save(largest)
    expect saved.status() == 201 and saved.int_at("schedule.total") == 6_600_000
    expect saved.int_at("editions.size") == 24
    for at in 0..24 {
      expect saved.text_at("editions.{at}.text") == "5G 월 55,000원"
    }

    for (draft, field) in [
      (Draft { ..largest, months: 121 }, "months"),
      (office.draft_with([small], largest), "discounts"),
      (Draft { ..largest, headlines: headlines + [Headline.payment_in_month(9)] }, "headlines"),
      (Draft { ..largest, headlines: [] }, "headlines"),
      (Draft { ..largest, headlines: [:total, :total] }, "headlines"),
    ] {
      refused = office.save(draft)
      expect is_error(refused, 400, "bad_request") and refused.text_at("field") == field
    }

    expect office.mina.get("/offers").int_at("items.size") == 1
  })
}
