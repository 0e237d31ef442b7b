// What stores get, and when they stop getting it.
import server/scenarios { anonymous, move_clock, power_loss, start }
import ../main { with_server }
import ./bodies { Discount, Sentence, all_formats, family_discount }
import ./calls { approve, close_discount, formats_of, release, take_down }
import ./office { open_office }

with scenarios

test "stores get an offer from its release until it's taken down, even after a power failure" {
  with_server(() => {
    office = open_office()
    drafted = office.save(office.family_draft())
    id = drafted.text_at("id")
    expect formats_of(id) == []
    expect release(office.ro, drafted).status() == 200

    power_loss()
    start([])
    expect formats_of(id) == all_formats
    banner = anonymous().get("/published/banner/{id}")
    expect banner.header("cache-control") == "no-store"
    expect banner.json_at("editions")
      == `[{"headline":{"payment_in_month":1},"text":"S27 월 109,276원",`
        + `"price":109276,"fine_print":"5G 요금제(월 75,000원) 기준. 24개월 할부(연 5.9%). 가족 3회선 결합 시."}]`

    listing = anonymous().get("/published/listing/{id}")
    payments = List.filled_by(24, at => listing.int_at("editions.0.schedule.bills.{at}.payment"))
    expect payments.sum() == listing.int_at("editions.0.schedule.total")
    expect anonymous().get("/published/poster").status() == 404

    expect take_down(office.mina, id).status() == 204
    expect formats_of(id) == []
  })
}

test "withdrawing a sentence takes down the editions that use it" {
  with_server(() => {
    office = open_office()
    terse = Sentence { text: `{family_lines}회선.`, covers: ["family_lines"], formats: ["banner"] }
    sentence_id = approve(office.ro, terse).text_at("id")
    id = office.publish(office.family_draft())
    expect office.ro.delete("/sentences/{sentence_id}").status() == 204
    expect formats_of(id) == ["shelf_card", "listing"]
  })
}

test "closing a discount takes down the offers that rely on it, and no others" {
  with_server(() => {
    office = open_office()
    (closing, other) = (office.family_draft(), office.family_draft())
    (first, kept, last) = (office.publish(closing), office.publish(other), office.publish(closing))
    expect close_discount(office.mina, closing.discounts[0]).status() == 200
    expect formats_of(first) == [] and formats_of(last) == [] and formats_of(kept) == all_formats

    page = anonymous().get("/published/banner?limit=1")
    expect page.text_at("items.0.id") == kept and not page.contains(`"next"`)
  })
}

test "an offer comes down at midnight in Korea, after a discount's last day" {
  with_server(() => {
    office = open_office()
    id = office.publish(office.draft_with([Discount { ..family_discount, last_day: "2027-03-01" }]))
    banner = anonymous().get("/published/banner/{id}")
    expect banner.text_at("last_day") == "2027-03-01" and banner.contains("2027-03-01까지 가입 시.")

    move_clock(5h + 58m)
    expect formats_of(id) == all_formats
    move_clock(2m)
    expect formats_of(id) == []

    // Passing a last day isn't saved.
    move_clock(-2m)
    expect formats_of(id) == all_formats
  })
}
