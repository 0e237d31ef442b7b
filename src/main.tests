// These tests run the real server on a simulated network, disk and clock, which starts at 18:00 in
// Korea on 2027-03-01.
import json
import tasks
import server/access_test { Customer }
import server/request_search
import server/scenarios {
  Reply, TestClient, anonymous, as_user, move_clock, power_loss, start, write_file,
}
import server/two_worlds
import ./samples

with scenarios

pub fn with_server(scene: fn()) {
  scenarios.run(main, settings: ["ADMIN_NAME=boss", "ADMIN_PASSWORD=boss password"], scene)
}

fn log_in(name: Str) -> TestClient {
  as_user(name)
    .with_login(anonymous().post("/login", "name={name}&password={name}+password", :form))
}

fn join(name: Str) -> Reply {
  anonymous().post("/join", "name={name}&password={name}+password", :form)
}

fn set_role(by: TestClient, id: Str, role: Str) -> Reply {
  by.put("/members/{id}/role", json.object().put("role", role).finish())
}

fn hire(name: Str, role: Str) -> TestClient {
  joined = join(name)
  expect set_role(log_in("boss"), joined.text_at("id"), role).status() == 204
  as_user(name).with_login(joined)
}

fn approve(by: TestClient, text: Str, kind: Str) -> Reply { approve_for(by, text, [kind]) }

fn approve_for(by: TestClient, text: Str, covers: List<Text>) -> Reply {
  formats: List<Text> = ["banner", "shelf_card", "listing"]
  by.post(
    "/sentences",
    json.object().put("text", text).put("covers", covers).put("formats", formats).finish(),
  )
}

const family_discount = """
  \{"name":"가족결합","benefit":\{"won_off_plan":10000},"requires":[\{"family_lines":3}]}
  """

fn change_password(by: TestClient, from: Str, to: Str) -> Reply {
  by.put("/password", json.object().put("old_password", from).put("new_password", to).finish())
}

const new_password = "a brand new password"

// A marketer and a reviewer, with the sample sentences approved and a discount in the catalog.
data Office { mina: TestClient, ro: TestClient, discount_id: Text }

fn open_office(discount: Str = family_discount) -> Office {
  (mina, ro) = (hire("mina", "marketer"), hire("ro", "reviewer"))
  for it in samples.wording() {
    expect ro.post("/sentences", json.encode(it)).status() == 201
  }

  Office { discount_id: mina.post("/discounts", discount).text_at("id"), mina, ro }
}

fn Office.draft(self) -> Text {
  `{"title":"봄","months":24,"plan":{"name":"5G","monthly_fee":75000},"device":{"name":"S27",`
    + `"price":1000000,"installments":24,"annual_percent":5.9},"discounts":["DISCOUNT"],`.replace(
      "DISCOUNT",
      @discount_id,
    )
    + `"headlines":[{"payment_in_month":1}]}`
}

// Releases the offer as it was in this reply.
fn release(by: TestClient, seen: Reply) -> Reply {
  body = json.object().put("fingerprint", seen.text_at("fingerprint")).finish()
  by.post("/offers/{seen.text_at("id")}/release", body)
}

// Drafts and releases the office's offer, and returns its id.
fn Office.publish(self) -> Text { release(@ro, @mina.post("/offers", @draft())).text_at("id") }

// The formats in which a store can get the offer, both by its id and in a list.
fn formats_of(id: Str) -> List<Text> {
  all: List<Text> = ["banner", "shelf_card", "listing"]
  all.filter(format => {
    is_shown = anonymous().get("/published/{format}/{id}").status() == 200
    expect anonymous().get("/published/{format}").contains(id) == is_shown
    is_shown
  })
}

// A draft of a 75,000-won plan, with no device.
fn draft_5g(
  discount_ids: List<Text>,
  months: Int = 6,
  headline: Str = `{"payment_in_month":1}`,
) -> Text {
  `{"title":"봄","plan":{"name":"5G","monthly_fee":75000},`
    + "\"months\":{months},\"discounts\":{json.encode(discount_ids)},\"headlines\":[{headline}]}"
}

// Expects a release of the offer as it was in this reply to be refused, and the offer to stay down.
fn Office.expect_stale(self, seen: Reply) {
  refused = release(@ro, seen)
  expect refused.status() == 409 and refused.text_at("error") == "changed"
  expect formats_of(seen.text_at("id")) == []
}

// A scene can't check a password that was hashed outside it, so this adds an admin, Ada.
pub fn with_saved_data(files: [(Str, [u8])], scene: fn()) {
  variables = ["DATA=data", "ADMIN_NAME=ada", "ADMIN_PASSWORD=ada password"]
  scenarios.run(main, autostart: false, settings: variables, () => {
    for (name, bytes) in files { write_file("data/{name}", bytes) }
    start([])
    scene()
  })
}

const spring =
  `{"name":"봄","benefit":{"won_off_plan":10000},"requires":[],"last_day":"2099-03-31"}`

// An office with just the sentences for a plan and a deadline.
fn open_dated_office(discount: Str = spring) -> Office {
  (mina, ro) = (hire("mina", "marketer"), hire("ro", "reviewer"))
  expect approve(ro, `{plan} 월 {plan_fee}원.`, "plan").status() == 201
  expect approve(ro, `{last_day}까지 가입 시.`, "deadline").status() == 201
  Office { discount_id: mina.post("/discounts", discount).text_at("id"), mina, ro }
}

fn move_day(by: TestClient, discount_id: Str, day: Str) -> Reply {
  by.put("/discounts/{discount_id}/last_day", json.object().put("last_day", day).finish())
}

fn Office.move_day(self, day: Str) -> Reply { move_day(@mina, @discount_id, day) }

fn Office.offer_5g(self) -> Reply { @mina.post("/offers", draft_5g([@discount_id], 24)) }

// What stores get for the offer, in each format.
fn advertisements(seen: Reply) -> List<Reply> {
  ["banner", "shelf_card", "listing"].map(
    format => anonymous().get("/published/{format}/{seen.text_at("id")}")
  )
}

// There are two offers. The first has a discount with no last day, and the second also has one that
// closes tonight, which its banner's price doesn't need.
type Which = Int where 0 <= it <= 1

// The model's days are in March 2027, and having no last day is like having the 31st.
type Day = Int where 1 <= it <= 3

type Action =
  | change_fee(Which)
  | release(Which)
  | withdraw(Which)
  | close_discount(Which)
  | move_day(Which, Day)
  | replace_sentence
  | withdraw_sentence
  | pass_midnight
  | lose_power

type Actions = List<Action> where it.size <= 8

data ModelOffer { id: Text, draft: Text, fee: Int = 75_000, release: ModelRelease? = none }
data ModelRelease { fee: Int, sentence_id: Text, last_days: [Int; 2] }

// `sentence_id` is the one sentence for the plan, which every edition needs.
data Model {
  office: Office,
  offers: List<ModelOffer>,
  discount_ids: [Text; 2],
  is_closed: [Bool; 2] = [false, false],
  last_days: [Int; 2] = [31, 1],
  hour: Int = 18,  // in Korea, since the month began
  sentence_id: Text?,
}

fn Model.new() -> Model {
  office = open_office()
  tonight = `{"name":"오늘","benefit":{"won_off_plan":500},"requires":[],"months":1,"last_day":"2027-03-01"}`
  (lasting, closing) = (office.discount_id, office.mina.post("/discounts", tonight).text_at("id"))
  first = office.draft().replace(`"payment_in_month":1`, `"payment_in_month":2`)
  offers = [first, first.replace(lasting, "{lasting}\",\"{closing}")].map(draft => {
    ModelOffer { id: office.mina.post("/offers", draft).text_at("id"), draft }
  })

  sentence_id = office.ro.get("/sentences").text_at("items.0.id")
  Model { offers, discount_ids: [lasting, closing], sentence_id, office }
}

fn Model.is_open(self, which: Which) -> Bool { not @is_closed[..which + 1].has(true) }

fn Model.today(self) -> Int { 1 + @hour / 24 }

// Takes the action on the server and in the model, and compares their answers.
fn Model.apply(edit self, action: Action) {
  (mina, ro) = (@office.mina, @office.ro)
  match action {
    :change_fee(which) => {
      edit offer = @offers[which]
      saved = mina.put("/offers/{offer.id}", offer.draft.replace("75000}", "{offer.fee + 1}}"))
      expect saved.status() == if offer.release is none { 200 } else { 409 }
      if offer.release is none { offer.fee += 1 }
    }
    :release(which) => {
      reply = release(ro, ro.get("/offers/{@offers[which].id}"))
      if not @is_open(which) {
        expect reply.text_at("error") == "discount_closed"
      } else if @sentence_id is some(sentence_id) {
        expect reply.status() == 200
        @offers[which].release = ModelRelease {
          fee: @offers[which].fee,
          sentence_id,
          last_days: @last_days,
        }
      } else {
        expect reply.text_at("error") == "nothing_fits"
      }
    }
    :withdraw(which) => {
      expect mina.delete("/offers/{@offers[which].id}/release").status() == 204
      @offers[which].release = none
    }
    :close_discount(which) => {
      expect mina.post("/discounts/{@discount_ids[which]}/close", "").status() == 200
      @is_closed[which] = true
    }
    :move_day(which, day) => {
      reply = move_day(mina, @discount_ids[which], "2027-03-0{day}")
      expect reply.status()
        == if @is_closed[which] { 409 } else if day < @today() { 422 } else { 200 }
      if reply.status() == 200 { @last_days[which] = day }
    }
    :replace_sentence => {
      @apply(:withdraw_sentence)
      @sentence_id = ro.post("/sentences", json.encode(samples.wording()[0])).text_at("id")
    }
    :withdraw_sentence => if @sentence_id.take() is some(id) {
      expect ro.delete("/sentences/{id}").status() == 204
    }
    :pass_midnight => {
      move_clock(6h)
      @hour += 6
      for which in 0..2 {
        if @last_days[which] < @today() { @is_closed[which] = true }
      }
    }
    :lose_power => {
      power_loss()
      start([])
    }
  }

  @expect_stores_agree()
  @expect_staff_are_told()
}

fn earliest(days: [Int]) -> Int { days.min() else panic("an offer has a discount") }

fn Model.expect_stores_agree(self) {
  for which, offer in @offers {
    if offer.release is some(it) and @is_open(which) and it.sentence_id == @sentence_id {
      // Each of these editions relies on so many of the discounts.
      var in_time = List<Text>()
      for (format, count) in [("banner", 1), ("shelf_card", 1), ("listing", which + 1)] {
        if earliest(it.last_days[..count]) <= earliest(@last_days[..count]) { in_time.push(format) }
      }

      expect formats_of(offer.id) == in_time
      for format in in_time {
        fetched = anonymous().get("/published/{format}/{offer.id}")
        expect fetched.int_at("editions.0.price") == it.fee - 10_000 + 44_276
        day = earliest(@last_days[..which + 1])
        if day < 31 { expect fetched.text_at("last_day") == "2027-03-0{day}" }
      }
    } else {
      expect formats_of(offer.id) == []
    }
  }
}

// Each release here has an edition in every format, so staff have to hear of any that's missing.
fn Model.expect_staff_are_told(self) {
  listed = @office.mina.get("/offers")
  for which, offer in @offers {
    whole = @office.mina.get("/offers/{offer.id}")
    if offer.release is not none and @is_open(which) {
      lost = advertisements(whole).count(it => it.status() == 404)
      expect listed.int_at("items.{which}.editions_down") == lost
      expect whole.int_at("editions_down") == lost
    } else {
      expect not listed.json_at("items.{which}").contains("editions_down")
      expect not whole.contains("editions_down")
    }
  }
}

test "stores get what a plain model says, whatever the staff do" (actions: Actions) {
  set_time_limit(5m)
  with_server(() => {
    var model = Model()
    for action in [Action.release(0), :release(1)] + actions + [:release(0), :release(1)] {
      model.apply(action)
    }
  })
}

test "a release that races the withdrawal of its sentence is never published" {
  with_server(() => {
    office = open_office()
    drafted = office.mina.post("/offers", office.draft())
    sentence_id = office.ro.get("/sentences").text_at("items.0.id")
    (released, withdrawn) = simulate(
      only: [],
      () => tasks.all(
        () => release(office.ro, drafted),
        () => office.ro.delete("/sentences/{sentence_id}"),
      ),
    )

    expect released.status() == 200 or released.text_at("error") == "changed"
    expect withdrawn.status() == 204 and formats_of(drafted.text_at("id")) == []
  })
}

test "an edit that races a release is never published unread" {
  with_server(() => {
    office = open_office()
    drafted = office.mina.post("/offers", office.draft())
    id = drafted.text_at("id")
    (released, edited) = simulate(
      only: [],
      () => tasks.all(
        () => release(office.ro, drafted).status(),
        () => office.mina.put("/offers/{id}", office.draft().replace("75000", "65000")).status(),
      ),
    )

    if released == 200 {
      expect edited == 409
      expect anonymous().get("/published/banner/{id}").int_at("editions.0.price") == 109_276
    } else {
      expect released == 409 and edited == 200 and formats_of(id) == []
    }
  })
}

test "a repeated release that races a takedown leaves the offer down" {
  with_server(() => {
    office = open_office()
    seen = office.ro.get("/offers/{office.publish()}")
    (repeated, withdrawn) = simulate(
      only: [],
      () => tasks.all(
        () => release(office.ro, seen),
        () => office.mina.delete("/offers/{seen.text_at("id")}/release"),
      ),
    )

    expect repeated.status() == 200 or repeated.text_at("error") == "changed"
    expect withdrawn.status() == 204
    office.expect_stale(seen)
  })
}

test "whatever fails, an offer stays down once its discount's closing is acknowledged" {
  with_server(() => {
    office = open_office()
    (live, racing) = (office.publish(), office.mina.post("/offers", office.draft()))
    close = "/discounts/{office.discount_id}/close"
    (closed, _) =
      simulate(() => tasks.all(() => office.mina.post(close, ""), () => release(office.ro, racing)))

    // A marketer who got no answer tries again.
    if closed.end is not :status(200) { expect office.mina.post(close, "").status() == 200 }
    expect formats_of(live) == [] and formats_of(racing.text_at("id")) == []
  })
}

test "a release that races an earlier day never publishes the old deadline" {
  with_server(() => {
    office = open_dated_office()
    drafted = office.offer_5g()
    (released, moved) = simulate(
      only: [],
      () => tasks.all(() => release(office.ro, drafted), () => office.move_day("2099-03-15")),
    )

    expect released.status() == 200 or released.text_at("error") == "changed"
    expect moved.status() == 200 and formats_of(drafted.text_at("id")) == []
  })
}

test "whatever fails, a move that races a closing doesn't reopen the discount" {
  with_server(() => {
    office = open_dated_office()
    id = release(office.ro, office.offer_5g()).text_at("id")
    close = "/discounts/{office.discount_id}/close"
    (closed, moved) = simulate(
      () => tasks.all(() => office.mina.post(close, ""), () => office.move_day("2099-04-30"))
    )

    if closed.end is not :status(200) { expect office.mina.post(close, "").status() == 200 }
    catalog = office.mina.get("/discounts")
    expect catalog.json_at("items.0.is_open") == "false" and formats_of(id) == []
    if moved.end is :status(200) {
      expect catalog.text_at("items.0.discount.last_day") == "2099-04-30"
    }
  })
}

test "nobody outside the staff can tell that there's a draft" {
  set_time_limit(5m)
  two_worlds.run(with_server, worlds => {
    office = open_office()
    outsider = as_user("out").with_login(join("out"))
    expect change_password(outsider, "not the password", new_password).status() == 403
    _ = office.publish()
    _ = worlds.secretly(
      owner: office.mina,
      outsiders: [outsider, anonymous()],
      () => office.mina.post("/offers", office.draft().replace("봄", "비밀 행사")),
    )
    worlds.also_get(["/published/banner?limit=1"])
  })
}

test "an offer's title stays with the staff, even once it's released" {
  set_time_limit(5m)
  two_worlds.run(with_server, worlds => {
    office = open_office()
    drafted = worlds.secretly_either(
      owner: office.mina,
      outsiders: [anonymous()],
      () => office.mina.post("/offers", office.draft().replace("봄", "재고 처분")),
      () => office.mina.post("/offers", office.draft().replace("봄", "경쟁사 대응")),
    )
    seen = office.ro.get("/offers/{drafted.text_at("id")}")
    expect release(office.ro, seen).status() == 200
  })
}

// Everyone works for the same carrier, so the next two tests' "customers" share all of the data.
fn set_up_team(name: Str) -> Customer {
  (mina, ro) = (hire("{name}-mina", "marketer"), hire("{name}-ro", "reviewer"))
  for it in samples.wording() {
    expect ro.post("/sentences", json.encode(it)).status() == 201
  }

  discount_id = mina.post("/discounts", family_discount.replace("가족결합", name)).text_at("id")
  office = Office { mina, ro, discount_id }
  second_id = mina.post("/discounts", family_discount).text_at("id")
  draft = office.draft()
    .replace("봄", name)
    .replace(discount_id, "{discount_id}\",\"{second_id}")
    .replace(`"headlines":[`, `"headlines":["total",`)
  expect mina.put("/offers/{mina.post("/offers", draft).text_at("id")}", draft).status() == 200
  expect office.move_day("2099-04-30").status() == 200
  _ = office.publish()

  password = "{name}-out password"
  newcomer = as_user("{name}-out").with_login(join("{name}-out"))
  outsider = as_user("{name}-out").with_login(change_password(newcomer, password, password))
  Customer {
    people: [log_in("boss"), ro, mina, outsider],
    refused: [
      (outsider, "/* except /published/* /join /login /logout /password /healthz"),
      (mina, "POST DELETE /sentences/*"),
      (mina, "POST /offers/:id/release"),
      (ro, "/members/*"),
    ],
  }
}

test "each route refuses those whose role is too low" {
  set_time_limit(5m)
  access_test.run(with_server, set_up_team, [:shared("/*")])
}

test "no sequence of requests breaks a rule" (seed: request_search.Seed) {
  set_time_limit(5m)
  request_search.run(with_server, seed, set_up_team)
}
