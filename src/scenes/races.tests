// Staff who act on one offer at the same time.
import tasks
import server/scenarios { anonymous }
import ../main { with_server }
import ./bodies { Draft, short_wording, until_march_31 }
import ./calls { close_discount, formats_of, move_day, put_draft, release, take_down }
import ./office { open_office }

with scenarios

test "a release that races the withdrawal of its sentence is never published" {
  with_server(() => {
    office = open_office()
    (drafted, sentence_id) = (office.save(office.family_draft()), office.sentence_id("plan"))
    (released, withdrawn) = simulate(
      only: [],
      () => tasks.all(
        () => release(office.ro, drafted),
        () => office.ro.delete("/sentences/{sentence_id}"),
      ),
    )

    expect released.status() == 200 or released.text_at("error") == "changed"
    expect withdrawn.status() == 204 and formats_of(drafted.text_at("id")) == []
  })
}

test "an edit that races a release is never published unread" {
  with_server(() => {
    office = open_office()
    draft = office.family_draft()
    drafted = office.save(draft)
    id = drafted.text_at("id")
    (released, edited) = simulate(
      only: [],
      () => tasks.all(
        () => release(office.ro, drafted).status(),
        () => put_draft(office.mina, id, draft.with_plan_fee(65_000)).status(),
      ),
    )

    if released == 200 {
      expect edited == 409
      expect anonymous().get("/published/banner/{id}").int_at("editions.0.price") == 109_276
    } else {
      expect released == 409 and edited == 200 and formats_of(id) == []
    }
  })
}

test "a repeated release that races a takedown leaves the offer down" {
  with_server(() => {
    office = open_office()
    id = office.publish(office.family_draft())
    seen = office.ro.get("/offers/{id}")
    (repeated, taken_down) = simulate(
      only: [],
      () => tasks.all(() => release(office.ro, seen), () => take_down(office.mina, id)),
    )

    expect repeated.status() == 200 or repeated.text_at("error") == "changed"
    expect taken_down.status() == 204
    office.expect_stale(seen)
  })
}

test "whatever fails, an offer stays down once its discount's closing is acknowledged" {
  with_server(() => {
    office = open_office()
    (mina, draft) = (office.mina, office.family_draft())
    (live, racing, discount_id) = (office.publish(draft), office.save(draft), draft.discounts[0])
    (closed, _) = simulate(
      () => tasks.all(() => close_discount(mina, discount_id), () => release(office.ro, racing))
    )

    // A marketer who got no answer tries again.
    if closed.end is not :status(200) { expect close_discount(mina, discount_id).status() == 200 }
    expect formats_of(live) == [] and formats_of(racing.text_at("id")) == []
  })
}

test "a release that races an earlier day never publishes the old deadline" {
  with_server(() => {
    office = open_office(short_wording)
    dated = office.add_discount(until_march_31)
    drafted = office.save(Draft { discounts: [dated] })
    (released, moved) = simulate(
      only: [],
      () => tasks.all(
        () => release(office.ro, drafted),
        () => move_day(office.mina, dated, "2099-03-15"),
      ),
    )

    expect released.status() == 200 or released.text_at("error") == "changed"
    expect moved.status() == 200 and formats_of(drafted.text_at("id")) == []
  })
}

test "whatever fails, a move that races a closing doesn't reopen the discount" {
  with_server(() => {
    office = open_office(short_wording)
    (mina, dated) = (office.mina, office.add_discount(until_march_31))
    id = office.publish(Draft { discounts: [dated] })
    (closed, moved) = simulate(
      () => tasks.all(() => close_discount(mina, dated), () => move_day(mina, dated, "2099-04-30"))
    )

    if closed.end is not :status(200) { expect close_discount(mina, dated).status() == 200 }
    catalog = mina.get("/discounts")
    expect catalog.json_at("items.0.is_open") == "false" and formats_of(id) == []
    if moved.end is :status(200) {
      expect catalog.text_at("items.0.discount.last_day") == "2099-04-30"
    }
  })
}
