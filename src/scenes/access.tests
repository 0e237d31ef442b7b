// Tries every route as every kind of caller, looking for a leak or a way around a role.
import server/access_test { Customer }
import server/request_search
import server/scenarios { anonymous, as_user }
import server/two_worlds
import ../main { with_server }
import ./bodies { Discount, Draft, family_discount, s27_with_interest }
import ./calls { change_password, log_in, move_day, newcomer, put_draft, release }
import ./office { open_office }

with scenarios

test "nobody outside the staff can tell that there's a draft" {
  set_time_limit(5m)
  two_worlds.run(with_server, worlds => {
    (office, outsider) = (open_office(), newcomer("out"))
    expect change_password(outsider, "not the password", "a brand new password").status() == 403
    draft = office.family_draft()
    _ = office.publish(draft)
    _ = worlds.secretly(
      owner: office.mina,
      outsiders: [outsider, anonymous()],
      () => office.save(Draft { ..draft, title: "비밀 행사" }),
    )
    worlds.also_get(["/published/banner?limit=1"])
  })
}

test "an offer's title stays with the staff, even once it's released" {
  set_time_limit(5m)
  two_worlds.run(with_server, worlds => {
    office = open_office()
    draft = office.family_draft()
    drafted = worlds.secretly_either(
      owner: office.mina,
      outsiders: [anonymous()],
      () => office.save(Draft { ..draft, title: "재고 처분" }),
      () => office.save(Draft { ..draft, title: "경쟁사 대응" }),
    )
    expect release(office.ro, office.reread(drafted)).status() == 200
  })
}

// The next two tests vary the requests that this makes, as each of its people. Everyone works for
// the same carrier, so their "customers" share all of the data.
fn make_sample_requests(name: Str) -> Customer {
  office = open_office(prefix: "{name}-")
  (mina, ro) = (office.mina, office.ro)
  discount_id = office.add_discount(Discount { ..family_discount, name })
  small = Draft { device: s27_with_interest, discounts: [discount_id] }
  large = office.draft_with([family_discount], Draft {
    ..small,
    title: name,
    headlines: [:total, :payment_in_month(1)],
  })

  expect put_draft(mina, office.save(large).text_at("id"), large).status() == 200
  expect move_day(mina, discount_id, "2099-04-30").status() == 200
  _ = office.publish(small)

  password = "{name}-out password"
  changed = change_password(newcomer("{name}-out"), password, password)
  outsider = as_user("{name}-out").with_login(changed)
  Customer {
    people: [log_in("boss"), ro, mina, outsider],
    refused: [
      (outsider, "/* except /published/* /join /login /logout /password /healthz"),
      (mina, "POST DELETE /sentences/*"),
      (mina, "POST /offers/:id/release"),
      (ro, "/members/*"),
    ],
  }
}

test "each route refuses those whose role is too low" {
  set_time_limit(5m)
  access_test.run(with_server, make_sample_requests, [:shared("/*")])
}

test "no sequence of requests breaks a rule" (seed: request_search.Seed) {
  set_time_limit(5m)
  request_search.run(with_server, seed, make_sample_requests)
}
