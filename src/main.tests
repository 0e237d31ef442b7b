// These tests run the real server on a simulated network, disk and clock, which starts at 18:00 in
// Korea on 2027-03-01.
import json
import tasks
import server/access_test { Customer }
import server/request_search
import server/scenarios {
  Reply, TestClient, anonymous, as_user, move_clock, power_loss, start, write_file,
}
import server/two_worlds
import ./samples

with scenarios

pub fn with_server(scene: fn()) {
  scenarios.run(main, settings: ["ADMIN_NAME=boss", "ADMIN_PASSWORD=boss password"], scene)
}

fn log_in(name: Str) -> TestClient {
  as_user(name)
    .with_login(anonymous().post("/login", "name={name}&password={name}+password", :form))
}

fn join(name: Str) -> Reply {
  anonymous().post("/join", "name={name}&password={name}+password", :form)
}

fn set_role(by: TestClient, id: Str, role: Str) -> Reply {
  by.put("/members/{id}/role", json.object().put("role", role).finish())
}

fn hire(name: Str, role: Str) -> TestClient {
  joined = join(name)
  expect set_role(log_in("boss"), joined.text_at("id"), role).status() == 204
  as_user(name).with_login(joined)
}

const family_discount = """
  \{"name":"가족결합","benefit":\{"won_off_plan":10000},"requires":[\{"family_lines":3}]}
  """

fn change_password(by: TestClient, from: Str, to: Str) -> Reply {
  by.put("/password", json.object().put("old_password", from).put("new_password", to).finish())
}

const new_password = "a brand new password"

// A marketer and a reviewer, with the sample sentences approved and a discount in the catalog.
data Office { mina: TestClient, ro: TestClient, discount_id: Text }

fn open_office(discount: Str = family_discount) -> Office {
  (mina, ro) = (hire("mina", "marketer"), hire("ro", "reviewer"))
  for it in samples.wording() {
    expect ro.post("/sentences", json.encode(it)).status() == 201
  }

  Office { discount_id: mina.post("/discounts", discount).text_at("id"), mina, ro }
}

fn Office.draft(self) -> Text {
  `{"title":"봄","months":24,"plan":{"name":"5G","monthly_fee":75000},"device":{"name":"S27",`
    + `"price":1000000,"installments":24,"annual_percent":5.9},"discounts":["DISCOUNT"],`.replace(
      "DISCOUNT",
      @discount_id,
    )
    + `"headlines":[{"payment_in_month":1}]}`
}

// Releases the offer as it was in this reply.
fn release(by: TestClient, seen: Reply) -> Reply {
  body = json.object().put("fingerprint", seen.text_at("fingerprint")).finish()
  by.post("/offers/{seen.text_at("id")}/release", body)
}

// Drafts and releases the office's offer, and returns its id.
fn Office.publish(self) -> Text { release(@ro, @mina.post("/offers", @draft())).text_at("id") }

// A scene can't check a password that was hashed outside it, so this adds an admin, Ada.
pub fn with_saved_data(files: [(Str, [u8])], scene: fn()) {
  variables = ["DATA=data", "ADMIN_NAME=ada", "ADMIN_PASSWORD=ada password"]
  scenarios.run(main, autostart: false, settings: variables, () => {
    for (name, bytes) in files { write_file("data/{name}", bytes) }
    start([])
    scene()
  })
}

fn move_day(by: TestClient, discount_id: Str, day: Str) -> Reply {
  by.put("/discounts/{discount_id}/last_day", json.object().put("last_day", day).finish())
}

fn Office.move_day(self, day: Str) -> Reply { move_day(@mina, @discount_id, day) }

test "nobody outside the staff can tell that there's a draft" {
  set_time_limit(5m)
  two_worlds.run(with_server, worlds => {
    office = open_office()
    outsider = as_user("out").with_login(join("out"))
    expect change_password(outsider, "not the password", new_password).status() == 403
    _ = office.publish()
    _ = worlds.secretly(
      owner: office.mina,
      outsiders: [outsider, anonymous()],
      () => office.mina.post("/offers", office.draft().replace("봄", "비밀 행사")),
    )
    worlds.also_get(["/published/banner?limit=1"])
  })
}

test "an offer's title stays with the staff, even once it's released" {
  set_time_limit(5m)
  two_worlds.run(with_server, worlds => {
    office = open_office()
    drafted = worlds.secretly_either(
      owner: office.mina,
      outsiders: [anonymous()],
      () => office.mina.post("/offers", office.draft().replace("봄", "재고 처분")),
      () => office.mina.post("/offers", office.draft().replace("봄", "경쟁사 대응")),
    )
    seen = office.ro.get("/offers/{drafted.text_at("id")}")
    expect release(office.ro, seen).status() == 200
  })
}

// Everyone works for the same carrier, so the next two tests' "customers" share all of the data.
fn set_up_team(name: Str) -> Customer {
  (mina, ro) = (hire("{name}-mina", "marketer"), hire("{name}-ro", "reviewer"))
  for it in samples.wording() {
    expect ro.post("/sentences", json.encode(it)).status() == 201
  }

  discount_id = mina.post("/discounts", family_discount.replace("가족결합", name)).text_at("id")
  office = Office { mina, ro, discount_id }
  second_id = mina.post("/discounts", family_discount).text_at("id")
  draft = office.draft()
    .replace("봄", name)
    .replace(discount_id, "{discount_id}\",\"{second_id}")
    .replace(`"headlines":[`, `"headlines":["total",`)
  expect mina.put("/offers/{mina.post("/offers", draft).text_at("id")}", draft).status() == 200
  expect office.move_day("2099-04-30").status() == 200
  _ = office.publish()

  password = "{name}-out password"
  newcomer = as_user("{name}-out").with_login(join("{name}-out"))
  outsider = as_user("{name}-out").with_login(change_password(newcomer, password, password))
  Customer {
    people: [log_in("boss"), ro, mina, outsider],
    refused: [
      (outsider, "/* except /published/* /join /login /logout /password /healthz"),
      (mina, "POST DELETE /sentences/*"),
      (mina, "POST /offers/:id/release"),
      (ro, "/members/*"),
    ],
  }
}

test "each route refuses those whose role is too low" {
  set_time_limit(5m)
  access_test.run(with_server, set_up_team, [:shared("/*")])
}

test "no sequence of requests breaks a rule" (seed: request_search.Seed) {
  set_time_limit(5m)
  request_search.run(with_server, seed, set_up_team)
}
