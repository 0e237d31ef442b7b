// Which plans, devices, ages and other discounts a discount goes with.
import server/scenarios { anonymous }
import ../main { with_server }
import ./bodies {
  Device, Discount, Draft, Plan, Sentence, s27, short_plan_and_s27_lines, short_wording,
}
import ./calls { expect_refused, fine_prints, put_draft }
import ./office { open_office }

with scenarios

// Without discounts, each of its months costs 125,000 won.
const phone = Draft { device: s27 }

const subsidy = Discount { name: "공시", benefit: :won_off_device(480_000), groups: ["약정"] }

const rate_cut = Discount {
  name: "선약",
  benefit: :percent_off_plan(25),
  groups: ["요금", "약정 "],
}

test "two discounts that share a group can't be in one offer" {
  with_server(() => {
    (office, lines) = (open_office(short_wording), short_plan_and_s27_lines)
    subsidized = office.draft_with([subsidy], phone)
    (drafted, both) = (office.save(subsidized), office.draft_with([rate_cut], subsidized))
    for refused in [
      office.save(both),
      put_draft(office.ro, drafted.text_at("id"), both),
      office.save(both.with_headline(:device_price)),
    ] {
      expect_refused(refused, "discounts_conflict", ["공시", "선약"])
    }

    expect office.reread(drafted).body == drafted.body
    expect office.mina.get("/offers").int_at("items.size") == 1
    office.expect_published(drafted, "S27 월 105,000원", lines)
    office.expect_published(office.save_with([rate_cut], phone), "S27 월 106,250원", lines)
  })
}

test "a discount goes only with its plans and devices, which stores never see" {
  with_server(() => {
    office = open_office(short_wording)
    premium = `{"name":"프리미엄","benefit":{"won_off_plan":10000},"requires":[],`
      + `"plans":["5g","5G 플러스"],"min_plan_fee":75000,"devices":["S27"]}`
    premium_id = office.mina.post("/discounts", premium).text_at("id")
    expect office.mina.get("/discounts").json_at("items.0.discount") == premium

    draft = Draft { ..phone, discounts: [premium_id, office.add_discount(rate_cut)] }
    office.expect_published(office.save(draft), "S27 월 96,250원", short_plan_and_s27_lines)
    listings = anonymous().get("/published/listing")
    expect not ["플러스", "min_plan_fee", "devices", "약정"].any(it => listings.contains(it))

    for (ineligible, code) in [
      (draft.with_plan_fee(74_999), "plan_not_eligible"),
      (Draft { ..draft, plan: Plan { name: "LTE" } }, "plan_not_eligible"),
      (Draft { ..draft, device: Device { ..s27, name: "S27+" } }, "device_not_eligible"),
      (Draft { ..draft, device: none }, "device_not_eligible"),
    ] {
      expect_refused(office.save(ineligible), code, ["프리미엄"])
    }
  })
}

test "a refusal gives long and odd names just as they were written" {
  with_server(() => {
    (office, long, odd) = (open_office(short_wording), "😀".repeat(60), `{message} "a" \ <b>`)
    renamed = [Discount { ..subsidy, name: long }, Discount { ..rate_cut, name: odd }]
    expect_refused(office.save_with(renamed, phone), "discounts_conflict", [long, odd])
  })
}

const age_sentences: List<Sentence> = [
  Sentence { text: `만 {min_age}세 이상.`, covers: ["min_age"] },
  Sentence { text: `만 {max_age}세 이하.`, covers: ["max_age"] },
]

const youth = Discount { name: "청년", requires: [:min_age(19), :max_age(34)] }

test "an edition has the narrowest ages of the discounts that it relies on" {
  with_server(() => {
    office = open_office(short_wording + age_sentences)
    student = Discount { name: "학생", benefit: :won_off_device(120_000), requires: [:max_age(24)] }
    draft = office.draft_with([student, youth], phone)
    both_ages = "{short_plan_and_s27_lines} 만 19세 이상. 만 24세 이하."
    office.expect_published(office.save(draft), "S27 월 115,000원", both_ages)

    device_price = office.save(draft.with_headline(:device_price))
    upper_age = "{short_plan_and_s27_lines} 만 24세 이하."
    expect device_price.text_at("editions.0.text") == "S27 기기값 1,080,000원"
    expect fine_prints(device_price) == [upper_age, upper_age, both_ages]
  })
}

test "a draft is saved only if some age qualifies for all of its discounts" {
  with_server(() => {
    office = open_office(short_wording + age_sentences)
    from_34 = Discount { name: "장년", requires: [:min_age(34)] }
    expect office.save_with([youth, from_34], phone).status() == 201

    from_35 = Discount { name: "장년", requires: [:min_age(35)] }
    expect_refused(office.save_with([youth, from_35], phone), "no_age_qualifies", ["청년", "장년"])
  })
}
