// Opening the data that earlier builds wrote. Each folder is named for the change that came next.
import server/scenarios { anonymous }
import ../main { with_saved_data }
import ./bodies {
  Discount, Draft, all_formats, deadline_sentence, s27, sample_plan_line, short_plan_and_s27_lines,
}
import ./calls {
  advertisements, approve, expect_refused, formats_of, is_advertised_until, is_error, log_in,
  move_day, post_discount, post_draft, put_draft, release, take_down,
}

with scenarios

// The build at commit 175cd58 wrote this data, before takedowns were counted. Mina drafted these
// three offers, and the boss released them. Mina then took the last one down.
const data_before_takedown_counts = embed "../../test/data-before-takedown-counts/"
const understated_offer = "066484e2354ec8519aea291117f77053"
const accurate_offer = "066484e2355e68d595937d316639eff2"
const taken_down_offer = "066484e2356a20daa4daab235c94112e"

fn expect_highest_payment(id: Str, won: Str) {
  for it in advertisements(id) {
    expect it.text_at("editions.0.fine_print")
      == "{sample_plan_line} 웰컴 할인은 3개월간. 반년 할인은 6개월간. "
        + "1~3개월차 기준, 그 외 최대 월 {won}원."
  }
}

test "what an earlier build released stays up, and is outdated until it's released again" {
  with_saved_data(data_before_takedown_counts, () => {
    ada = log_in("ada")
    expect_highest_payment(understated_offer, "25,000")
    seen = ada.get("/offers/{understated_offer}")
    expect seen.json_at("outdated") == "true"
    expect ada.get("/offers/{accurate_offer}").json_at("outdated") == "false"

    expect release(ada, seen).json_at("outdated") == "false"
    expect_highest_payment(understated_offer, "75,000")
  })
}

test "a release from before an upgrade can be repeated, but doesn't undo a takedown" {
  with_saved_data(data_before_takedown_counts, () => {
    ada = log_in("ada")
    up = `{"fingerprint":"65e089d70d20cb1d9a2b801c7903d4bdabb8316690c4ea991eb4023abb68b17f"}`
    down = `{"fingerprint":"5c4ef0fef8a18e1d22df126494cbe3e23fc2097664186535b195307983c85d3b"}`
    expect ada.post("/offers/{accurate_offer}/release", up).status() == 200

    refused = ada.post("/offers/{taken_down_offer}/release", down)
    expect is_error(refused, 409, "changed")
    expect formats_of(taken_down_offer) == []
    expect release(ada, ada.get("/offers/{taken_down_offer}")).status() == 200

    expect take_down(ada, accurate_offer).status() == 204
    expect ada.post("/offers/{accurate_offer}/release", up).text_at("error") == "changed"
  })
}

// The build at commit 70ecd4d wrote this data, before discounts had limits, ages or add-ons. It has
// a discount of 5,000 won off the plan, and a released offer of a phone with that discount.
const data_before_limits = embed "../../test/data-before-limits/"
const phone_offer = "06648536068d78b5d459687abee41933"

test "an offer from before discounts had limits keeps its replies and its fingerprint" {
  with_saved_data(data_before_limits, () => {
    parts = `"plan_fee":75000,"discount":5000,"device":50000,"interest":0,"payment":120000`
    bills = List.filled_by(24, at => "\{\"month\":{at + 1},{parts}}").join(",")
    schedule = ",\"schedule\":\{\"bills\":[{bills}],\"total\":2880000}"
    for format in all_formats {
      expect anonymous().get("/published/{format}/{phone_offer}").body
        == "\{\"id\":\"{phone_offer}\","
          + `"editions":[{"headline":{"payment_in_month":1},"text":"S27 월 120,000원","price":120000,`
          + "\"fine_print\":\"{short_plan_and_s27_lines}\"{if format == "listing" { schedule } else { "" }}}]}"
    }

    seen = log_in("ada").get("/offers/{phone_offer}")
    expect seen.json_at("outdated") == "false"
    expect seen.text_at("fingerprint")
      == "e95c1c6aaf9b9821476bd672cc1536c515ea134251c71d49a5be3f9f15c6e429"
  })
}

test "a discount from before there were limits goes with one that has them" {
  with_saved_data(data_before_limits, () => {
    ada = log_in("ada")
    unlimited = ada.get("/discounts").text_at("items.0.id")
    limited = post_discount(ada, Discount { benefit: :won_off_device(480_000), groups: ["약정"] })
    draft = Draft { device: s27, discounts: [unlimited, limited.text_at("id")] }
    expect post_draft(ada, draft).text_at("editions.0.text") == "S27 월 100,000원"
  })
}

test "a discount that an earlier build saved can be given a last day" {
  with_saved_data(data_before_limits, () => {
    (ada, path) = (log_in("ada"), "/offers/{phone_offer}")
    (id, before) = (ada.get("/discounts").text_at("items.0.id"), ada.get(path))
    expect move_day(ada, id, "2099-06-30").text_at("discount.last_day") == "2099-06-30"
    expect formats_of(phone_offer) == []

    expect approve(ada, deadline_sentence).status() == 201
    expect release(ada, ada.get(path)).json_at("schedule") == before.json_at("schedule")
    expect is_advertised_until(phone_offer, "2099-06-30")
  })
}

// The build at commit 70e78d9 wrote this data, when a space inside a name made another name. Its
// offers are all released. The first has the groups "선택약정" and "선택 약정", and the next two
// have the add-ons "폰케어" and "폰 케어". The last prints one add-on twice.
const data_before_spaces = embed "../../test/data-before-spaces/"
const shared_group_offer = "0664874b8c89c0b060ed239b6d91d22a"
const billed_twice_offer = "0664874b8c8da8413f9693ed6380b3e5"
const two_fees_offer = "0664874b8c95786c1248da2f0b594756"
const printed_twice_offer = "0664874b8c9d48683b0f7b82d5c89969"

fn is_published_at(id: Str, price: Int) -> Bool {
  advertisements(id).all(it => it.int_at("editions.0.price") == price)
}

test "an add-on that an earlier build billed twice is billed once from the next release" {
  with_saved_data(data_before_spaces, () => {
    ada = log_in("ada")
    listed = ada.get("/offers")
    expect listed.text_at("items.1.status") == "released"
    expect listed.int_at("items.1.editions_down") == 0

    seen = ada.get("/offers/{billed_twice_offer}")
    expect seen.json_at("outdated") == "true" and is_published_at(billed_twice_offer, 77_000)
    expect release(ada, seen).status() == 200 and is_published_at(billed_twice_offer, 71_000)
  })
}

test "an earlier release whose discounts now clash stays up, and can be taken down and corrected" {
  with_saved_data(data_before_spaces, () => {
    ada = log_in("ada")
    for (at, id, price, code) in [
      (0, shared_group_offer, 65_000, "discounts_conflict"),
      (2, two_fees_offer, 78_000, "add_on_fees_differ"),
    ] {
      path = "/offers/{id}"
      expect_refused(ada.get(path), code, ["가", "나"])
      expect_refused(ada.post("{path}/release", `{"fingerprint":"a"}`), code, ["가", "나"])
      listed = ada.get("/offers")
      expect listed.text_at("items.{at}.status") == "released" and is_published_at(id, price)
      expect listed.int_at("items.{at}.editions_down") == 0

      expect take_down(ada, id).status() == 204 and formats_of(id) == []
      expect_refused(ada.get(path), code, ["가", "나"])
      one_discount = ada.get("/discounts").text_at("items.0.id")
      corrected = put_draft(ada, id, Draft { discounts: [one_discount] })
      expect corrected.text_at("editions.0.text") == "5G 월 70,000원"
    }
  })
}

test "an earlier release that prints an add-on twice stays up, and is outdated" {
  with_saved_data(data_before_spaces, () => {
    banner = anonymous().get("/published/banner/{printed_twice_offer}")
    expect banner.text_at("editions.0.fine_print").count("폰케어") == 2

    seen = log_in("ada").get("/offers/{printed_twice_offer}")
    expect seen.json_at("outdated") == "true" and seen.int_at("editions_down") == 0
    expect seen.text_at("editions.0.withheld.reason") == "repeats_add_on"
  })
}
