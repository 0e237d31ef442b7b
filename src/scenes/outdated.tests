// What staff are told about a released offer: whether it's `outdated`, and its `editions_down`.
import json { Json }
import server/scenarios { anonymous, start }
import ../main { with_server }
import ./bodies {
  Discount, Draft, Sentence, s27, short_plan_sentence, short_wording, until_march_31,
}
import ./calls { advertisements, approve, close_discount, formats_of, move_day, release }
import ./office { Office, open_office }

with scenarios

test "a released offer is outdated while shorter wording waits, and no other has that field" {
  with_server(() => {
    office = open_office()
    (mina, ro, discount_id) = (office.mina, office.ro, office.add_discount(Discount { months: 6 }))
    drafted = office.save(Draft { months: 6, discounts: [discount_id] })
    id = drafted.text_at("id")
    released = release(ro, drafted)
    expect not drafted.contains("outdated") and released.json_at("outdated") == "false"
    expect released.text_at("fingerprint") == drafted.text_at("fingerprint")

    banner = anonymous().get("/published/banner/{id}")
    expect approve(ro, short_plan_sentence).status() == 201
    seen = ro.get("/offers/{id}")
    expect seen.json_at("outdated") == "true"
    expect anonymous().get("/published/banner/{id}").body == banner.body
    expect not banner.contains("outdated") and not mina.get("/offers").contains("outdated")

    expect release(ro, seen).json_at("outdated") == "false"
    expect ro.get("/offers/{id}").text_at("fingerprint") == seen.text_at("fingerprint")

    expect close_discount(mina, discount_id).status() == 200
    expect not mina.get("/offers/{id}").contains("outdated")
  })
}

data Summary { id: Text, editions_down: Int? }
data OfferPage is Json { items: List<Summary> }

// An offer's `editions_down`, which has to be the same in the list as in the whole offer.
fn editions_down(office: Office, id: Str) -> Int {
  count = office.mina.get("/offers/{id}").int_at("editions_down")
  listed = json.decode<OfferPage>(office.mina.get("/offers").body).items
  expect listed.has(Summary { id, editions_down: count })
  count
}

test "a released offer counts the editions that a withdrawn sentence took down" {
  with_server(() => {
    office = open_office(short_wording)
    (ro, drafted) = (office.ro, office.save(Draft {}))
    id = drafted.text_at("id")
    expect not drafted.contains("editions_down") and not ro.get("/offers").contains("editions_down")
    expect release(ro, drafted).int_at("editions_down") == 0 and editions_down(office, id) == 0
    expect not advertisements(id).any(it => it.contains("editions_down"))

    office.withdraw_sentence("plan")
    seen = office.reread(drafted)
    expect seen.text_at("status") == "released" and seen.json_at("outdated") == "false"
    expect editions_down(office, id) == 3

    expect approve(ro, Sentence { ..short_plan_sentence, formats: ["listing"] }).status() == 201
    expect editions_down(office, id) == 3

    // The count is no part of the fingerprint, and leaves out what the release withheld.
    reread = office.reread(drafted)
    expect release(ro, reread).text_at("fingerprint") == reread.text_at("fingerprint")
    expect editions_down(office, id) == 0 and formats_of(id) == ["listing"]

    office.withdraw_sentence("plan")
    expect editions_down(office, id) == 1
  })
}

test "a released offer counts the editions that an earlier day took down" {
  with_server(() => {
    office = open_office(short_wording)
    (mina, discount_id) = (office.mina, office.add_discount(until_march_31))
    (dated, other) = (office.publish(Draft { discounts: [discount_id] }), office.publish(Draft {}))
    expect move_day(mina, discount_id, "2099-03-15").status() == 200
    expect editions_down(office, dated) == 3 and editions_down(office, other) == 0
    start([])
    expect editions_down(office, dated) == 3 and editions_down(office, other) == 0

    expect move_day(mina, discount_id, "2099-04-30").status() == 200
    expect editions_down(office, dated) == 0 and editions_down(office, other) == 0
    expect mina.get("/offers/{dated}").json_at("outdated") == "true"

    expect close_discount(mina, discount_id).status() == 200
    listed = mina.get("/offers")
    expect listed.text_at("items.0.status") == "discount_closed"
    expect not listed.json_at("items.0").contains("editions_down")
    expect not mina.get("/offers/{dated}").contains("editions_down")
  })
}

test "each headline's editions are counted apart" {
  with_server(() => {
    office = open_office()
    dated = office.add_discount(until_march_31)
    draft = Draft { device: s27, discounts: [dated], headlines: [:total, :device_price] }
    id = office.publish(draft)
    expect move_day(office.mina, dated, "2099-03-15").status() == 200

    // The banner and the shelf card of the device's price don't rely on the discount.
    expect editions_down(office, id) == 4
  })
}
