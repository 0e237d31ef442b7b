// Who may release an offer and when, and taking it down again.
import server/scenarios { power_loss, start }
import ../main { with_server }
import ./bodies { Discount, Draft, Sentence, short_wording }
import ./calls {
  approve, close_discount, formats_of, is_error, log_in, post_draft, put_draft, release, take_down,
}
import ./office { open_office }

with scenarios

test "a reviewer releases someone else's draft, which is then fixed until it's taken down" {
  with_server(() => {
    office = open_office()
    (mina, ro, draft) = (office.mina, office.ro, office.family_draft())
    expect is_error(release(ro, post_draft(ro, draft)), 403, "own_draft")
    expect release(mina, post_draft(ro, draft)).status() == 403

    drafted = post_draft(mina, draft)
    id = drafted.text_at("id")
    expect release(ro, drafted).text_at("status") == "released"
    expect is_error(put_draft(mina, id, draft), 409, "released")
    expect take_down(mina, id).status() == 204
    expect put_draft(mina, id, draft).text_at("status") == "draft"
  })
}

test "a release is refused if the draft or its wording has changed since it was read" {
  with_server(() => {
    office = open_office()
    draft = office.family_draft()
    first = office.save(draft)
    second = put_draft(office.mina, first.text_at("id"), draft.with_plan_fee(65_000))
    office.expect_stale(first)

    shorter = Sentence { text: `{family_lines}회선.`, covers: ["family_lines"] }
    expect approve(office.ro, shorter).status() == 201
    office.expect_stale(second)
    expect release(office.ro, office.reread(second)).status() == 200
  })
}

test "an offer isn't released if a discount has closed, or nothing fits" {
  with_server(() => {
    office = open_office()
    office.withdraw_sentence("plan")
    draft = office.family_draft()
    drafted = office.save(draft)
    expect drafted.json_at("editions.2.withheld") == `{"reason":"no_sentence","kinds":["plan"]}`
    expect is_error(release(office.ro, drafted), 409, "nothing_fits")

    expect close_discount(office.mina, draft.discounts[0]).status() == 200
    expect is_error(release(office.ro, drafted), 409, "discount_closed")
    expect office.ro.get("/offers").text_at("items.0.status") == "discount_closed"
  })
}

test "a draft stays its author's until someone else changes its terms" {
  with_server(() => {
    office = open_office()
    (mina, ro, draft) = (office.mina, office.ro, office.family_draft())
    drafted = post_draft(ro, draft)
    id = drafted.text_at("id")
    for title in [draft.title, "여름"] {
      saved = put_draft(mina, id, Draft { ..draft, title })
      expect saved.text_at("draft.title") == title and office.reread(saved).body == saved.body
      expect is_error(release(ro, saved), 403, "own_draft")
      expect saved.text_at("drafted_by") == drafted.text_at("drafted_by")
    }

    changed = put_draft(mina, id, Draft { ..draft, months: draft.months + 1 })
    expect changed.text_at("drafted_by") == post_draft(mina, draft).text_at("drafted_by")
    expect release(ro, changed).status() == 200
  })
}

fn member_id(name: Str) -> Text {
  members = log_in("boss").get("/members")
  for at in 0..members.int_at("items.size") {
    if members.text_at("items.{at}.name") == name { return members.text_at("items.{at}.id") }
  }

  panic("that's a member")
}

test "reordering discounts makes a new author, and an offer names whoever last released it" {
  with_server(() => {
    office = open_office(short_wording)
    (mina, ro, draft) = (office.mina, office.ro, office.draft_with([Discount {}, Discount {}]))
    drafted = post_draft(ro, draft)
    id = drafted.text_at("id")
    expect not drafted.contains("released_by")
    expect is_error(release(ro, drafted), 403, "own_draft")

    reordered = put_draft(mina, id, Draft { ..draft, discounts: draft.discounts.reversed() })
    expect reordered.text_at("drafted_by") == member_id("mina")
    expect reordered.text_at("editions.0.text") == "5G 월 65,000원"

    seen = office.reread(drafted)
    expect release(ro, seen).text_at("released_by") == member_id("ro")
    expect release(log_in("boss"), seen).text_at("released_by") == member_id("boss")
    expect take_down(mina, id).status() == 204
    down = office.reread(drafted)
    expect down.status() == 200 and not down.contains("released_by")
  })
}

test "after a takedown, an offer stays down until a reviewer reads it again" {
  with_server(() => {
    office = open_office()
    (mina, ro, draft) = (office.mina, office.ro, office.family_draft())
    first = office.save(draft)
    id = first.text_at("id")
    expect release(ro, first).status() == 200 and release(ro, first).status() == 200

    expect take_down(mina, id).status() == 204
    office.expect_stale(first)
    expect put_draft(mina, id, draft).status() == 200
    office.expect_stale(first)
    power_loss()
    start([])
    office.expect_stale(first)

    second = office.reread(first)
    expect release(ro, second).status() == 200
    expect take_down(mina, id).status() == 204
    office.expect_stale(first)
    office.expect_stale(second)
  })
}

test "a release that repeats its idempotency key after a takedown just gets its first reply" {
  with_server(() => {
    office = open_office()
    ro = office.ro.with_header("idempotency-key", "release-of-the-spring-offer")
    drafted = office.save(office.family_draft())
    (id, first) = (drafted.text_at("id"), release(ro, drafted))
    expect take_down(office.mina, id).status() == 204
    expect release(ro, drafted).body == first.body and formats_of(id) == []
  })
}

test "a takedown of an offer that has no release changes nothing" {
  with_server(() => {
    office = open_office()
    drafted = office.save(office.family_draft())
    expect take_down(office.mina, drafted.text_at("id")).status() == 204
    expect office.reread(drafted).body == drafted.body
    expect release(office.ro, drafted).status() == 200
    expect take_down(office.mina, "unknown").status() == 404
  })
}

test "an offer whose discount has closed can be taken down, and saved without it" {
  with_server(() => {
    office = open_office(short_wording)
    (mina, discount_id) = (office.mina, office.add_discount(Discount {}))
    (with_it, without_it) = (Draft { discounts: [discount_id] }, Draft {})
    id = office.publish(with_it)
    (closed, again) = (close_discount(mina, discount_id), close_discount(mina, discount_id))
    expect closed.status() == 200 and again.status() == 200 and again.body == closed.body
    expect is_error(put_draft(mina, id, without_it), 409, "released")

    expect take_down(mina, id).status() == 204
    expect mina.get("/offers/{id}").text_at("status") == "discount_closed"
    saved = put_draft(mina, id, without_it)
    expect saved.status() == 200 and saved.text_at("status") == "draft"
    expect saved.text_at("editions.0.text") == "5G 월 75,000원"

    another = office.save(with_it)
    expect another.status() == 201 and another.text_at("status") == "discount_closed"
  })
}
