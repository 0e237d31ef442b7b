// Moving a discount's last day, and what that does to drafts and to what stores get.
import json
import time
import server/scenarios { anonymous, move_clock, power_loss, start }
import ../main { with_server }
import ./bodies {
  Discount, Draft, all_formats, s27, short_plan_and_s27_lines, short_plan_line, short_wording,
  until_march_31,
}
import ./calls {
  advertisements, close_discount, expect_refused, fine_prints, formats_of, hire,
  is_advertised_until, is_error, log_in, move_day, newcomer, post_discount, release,
}
import ./office { open_office }

with scenarios

// Sets the clock to a time in Korea.
fn set_clock(to: Str) {
  moment = time.parse("{to}+09:00") else panic("that's a time")
  move_clock(moment - Clock.now())
}

fn lines_until(day: Str) -> Text { "{short_plan_line} {day}까지 가입 시." }

test "a discount's last day is moved, and stays moved after a power failure" {
  with_server(() => {
    mina = hire("mina", "marketer")
    id = post_discount(mina, until_march_31).text_at("id")
    moved = move_day(mina, id, "2099-04-30")
    until_april_30 = Discount { ..until_march_31, last_day: "2099-04-30" }
    expect moved.status() == 200 and moved.text_at("id") == id
    expect moved.json_at("discount") == json.encode(until_april_30)
    expect moved.json_at("is_open") == "true"
    expect mina.get("/discounts").json_at("items") == "[{moved.body}]"

    power_loss()
    start([])
    expect mina.get("/discounts").json_at("items") == "[{moved.body}]"
    again = move_day(mina, id, "2099-04-30")
    expect again.status() == 200 and again.body == moved.body
  })
}

test "a last day can be today in Korea but no earlier, and a closed discount's can't be moved" {
  with_server(() => {
    set_clock("2099-03-10T00:30:00")
    mina = hire("mina", "marketer")
    id = post_discount(mina, until_march_31).text_at("id")
    for day in ["2099-03-09", "0001-01-01"] {
      expect_refused(move_day(mina, id, day), "day_has_passed")
    }

    expect mina.get("/discounts").json_at("items.0.discount") == json.encode(until_march_31)
    for day in ["9999-12-31", "2099-03-10"] {
      expect move_day(mina, id, day).json_at("is_open") == "true"
    }

    closed = close_discount(mina, id)
    expect is_error(move_day(mina, id, "2099-04-30"), 409, "discount_closed")
    expect mina.get("/discounts").json_at("items.0") == closed.body
  })
}

test "a move that's malformed, of no discount or by an outsider changes nothing" {
  with_server(() => {
    mina = hire("mina", "marketer")
    id = post_discount(mina, until_march_31).text_at("id")
    before = mina.get("/discounts")
    for body in [
      `{}`,
      `{"last_day":null}`,
      `{"last_day":"2099-02-30"}`,
      `{"last_day":"2099-04-30","name":"가을"}`,
    ] {
      expect mina.put("/discounts/{id}/last_day", body).status() == 400
    }

    expect is_error(move_day(mina, "unknown", "2099-04-30"), 404, "not_found")
    expect move_day(anonymous(), id, "2099-04-30").status() == 401
    expect move_day(newcomer("out"), id, "2099-04-30").status() == 403
    expect mina.get("/discounts").body == before.body
  })
}

test "a draft prints the new day at once, and stays its author's" {
  with_server(() => {
    office = open_office(short_wording)
    dated = office.add_discount(until_march_31)
    first = office.reread(office.save(Draft { discounts: [dated] }))
    expect first.text_at("editions.0.text") == "5G 월 65,000원"
    expect fine_prints(first) == List.filled(3, lines_until("2099-03-31"))

    expect move_day(office.ro, dated, "2099-03-15").status() == 200
    office.expect_stale(first)
    second = office.reread(first)
    expect ["drafted_by", "schedule"].all(it => second.json_at(it) == first.json_at(it))
    office.expect_published(second, "5G 월 65,000원", lines_until("2099-03-15"))
    expect is_advertised_until(second.text_at("id"), "2099-03-15")
  })
}

test "a discount that had no last day can be given one" {
  with_server(() => {
    office = open_office(short_wording)
    undated = office.add_discount(Discount {})
    drafted = office.save(Draft { discounts: [undated] })
    expect drafted.text_at("editions.0.text") == "5G 월 70,000원"
    expect fine_prints(drafted) == List.filled(3, short_plan_line)

    expect move_day(office.mina, undated, "2099-06-30").status() == 200
    office.expect_published(office.reread(drafted), "5G 월 70,000원", lines_until("2099-06-30"))
  })
}

test "a released offer keeps its wording when its day is made later, and is outdated" {
  with_server(() => {
    office = open_office(short_wording)
    dated = office.add_discount(until_march_31)
    id = office.publish(Draft { discounts: [dated] })
    before = advertisements(id).map(it => it.json_at("editions"))
    expect move_day(office.mina, dated, "2099-04-30").status() == 200
    expect advertisements(id).map(it => it.json_at("editions")) == before
    expect is_advertised_until(id, "2099-04-30")

    seen = office.ro.get("/offers/{id}")
    expect seen.text_at("status") == "released" and seen.json_at("outdated") == "true"
    office.expect_published(seen, "5G 월 65,000원", lines_until("2099-04-30"))
    expect office.reread(seen).json_at("outdated") == "false"
  })
}

test "an offer comes down at the end of the new day, and another move doesn't bring it back" {
  with_server(() => {
    office = open_office(short_wording)
    dated = office.add_discount(until_march_31)
    id = office.publish(Draft { discounts: [dated] })
    expect move_day(office.mina, dated, "2099-04-30").status() == 200

    set_clock("2099-04-30T23:59:59")
    expect formats_of(id) == all_formats
    move_clock(1s)
    expect anonymous().get("/published/banner/{id}").status() == 404

    expect is_error(move_day(log_in("mina"), dated, "2099-05-31"), 409, "discount_closed")
    expect formats_of(id) == []
  })
}

test "only the earliest of an offer's last days makes a difference to it" {
  with_server(() => {
    office = open_office(short_wording)
    spring = office.add_discount(until_march_31)
    summer = office.add_discount(Discount { name: "여름", last_day: "2099-08-31" })
    drafted = office.save(Draft { discounts: [spring, summer] })
    office.expect_published(drafted, "5G 월 60,000원", lines_until("2099-03-31"))
    id = drafted.text_at("id")
    before = advertisements(id).map(it => it.body)

    expect move_day(office.mina, summer, "2099-09-30").status() == 200
    expect advertisements(id).map(it => it.body) == before
    seen = office.reread(drafted)
    expect seen.text_at("fingerprint") == drafted.text_at("fingerprint")
    expect seen.json_at("outdated") == "false"

    expect move_day(office.mina, spring, "2099-12-31").status() == 200
    expect is_advertised_until(id, "2099-09-30")
  })
}

test "each edition prints its own discounts' deadline, and goes out with the offer's last day" {
  with_server(() => {
    office = open_office(short_wording)
    off_plan = Discount { last_day: "2099-03-31" }
    off_device = Discount { benefit: :won_off_device(240_000), last_day: "2099-08-31" }
    draft = Draft { device: s27, headlines: [:device_price] }
    id = office.publish(office.draft_with([off_plan, off_device], draft))
    expect is_advertised_until(id, "2099-03-31")
    for (format, day) in [
      ("banner", "2099-08-31"),
      ("shelf_card", "2099-08-31"),
      ("listing", "2099-03-31"),
    ] {
      fetched = anonymous().get("/published/{format}/{id}")
      expect fetched.text_at("editions.0.text") == "S27 기기값 960,000원"
      expect fetched.text_at("editions.0.fine_print")
        == "{short_plan_and_s27_lines} {day}까지 가입 시."
    }
  })
}

test "an edition that misses an earlier deadline is down until it's released again" {
  discount = each(until_march_31, Discount { ..until_march_31, last_day: none })
  with_server(() => {
    office = open_office(short_wording)
    discount_id = office.add_discount(discount)
    released = release(office.ro, office.save(Draft { discounts: [discount_id] }))
    expect move_day(office.mina, discount_id, "2099-03-30").status() == 200
    expect formats_of(released.text_at("id")) == []

    seen = office.reread(released)
    expect seen.text_at("status") == "released" and seen.json_at("outdated") == "true"
    office.expect_stale(released)
    office.expect_published(seen, "5G 월 65,000원", lines_until("2099-03-30"))
  })
}

test "an earlier day takes down only the editions that rely on it, until it's moved back" {
  with_server(() => {
    office = open_office()
    dated = office.add_discount(until_march_31)
    id = office.publish(Draft { device: s27, discounts: [dated], headlines: [:device_price] })
    before = advertisements(id).map(it => it.body)
    expect move_day(office.mina, dated, "2099-03-15").status() == 200
    expect formats_of(id) == ["banner", "shelf_card"]
    expect anonymous().get("/published/banner/{id}").text_at("last_day") == "2099-03-15"

    expect move_day(office.mina, dated, "2099-03-31").status() == 200
    expect advertisements(id).map(it => it.body) == before
  })
}
