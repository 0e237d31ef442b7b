// Runs the largest offers that the limits allow through the built server, and kills it to check
// that they're really on the disk.
import exec
import json { Json }
import settings
import web

data Created is Json { id: Text }
data Session is Json { id: Text, token: Text }
data Drafted is Json { id: Text, fingerprint: Text, schedule: Schedule, editions: List<Candidate> }
data Candidate { withheld: json.RawJson? = none }
data Released is Json { outdated: Bool }
data Offers is Json { items: List<Summary> }
data Summary { editions_down: Int? }
data Listings is Json { items: List<Listing>, next: Text? }
data Listing { editions: List<Edition> }
data Edition { schedule: Schedule }
data Schedule { bills: List<Bill>, total: Int }
data Bill { add_ons: Int?, payment: Int }

const kinds: List<(Text, Text)> = [
  ("plan", `{plan}{plan_fee}`),
  ("installments", `{installments}{annual_percent}`),
  ("contract_months", `{contract_months}`),
  ("family_lines", `{family_lines}`),
  ("card", `{card}{card_spend}`),
  ("autopay", ""),
  ("number_transfer", ""),
  ("trade_in", ""),
  ("min_age", `{min_age}`),
  ("max_age", `{max_age}`),
  ("add_on", `{add_on}{add_on_fee}{add_on_months}`),
  ("discount_period", `{discount}{discount_months}`),
  ("price_period", `{first_month}{last_month}{highest_payment}`),
  ("deadline", `{last_day}`),
]

fn start() -> exec.Child {
  program = settings.program("PROGRAM") else panic("PROGRAM isn't set")
  options = exec.Start {
    output: :pipe,
    error: :inherit,
    overrides: exec.any_environment(),
    env: [
      exec.Variable { name: "ADMIN_NAME", value: "boss" },
      exec.Variable { name: "ADMIN_PASSWORD", value: "a long password" },
    ],
  }

  :started(server) = exec.start(program, options) else panic("the server didn't start")
  if Exec.stream(server, :output)?.next() is none { panic("the server didn't start") }
  server
}

fn post<T: Json + Owned>(api: web.Client, path: Url, body: Str) -> T {
  api.post_json<T>(path, json.encode(json.parse(body).root().tree()))
}

// The first sentences cover one kind each. The rest cover as many as their number has bits.
fn sentence(number: Int) -> Text {
  var covers = List<Text>(), text = ""
  for bit, (kind, placeholders) in kinds {
    if if number < kinds.size { bit == number } else { ((number * 37) >> bit) % 2 == 1 } {
      covers.push(kind)
      text.add(placeholders)
    }
  }

  formats: List<Text> = ["banner", "shelf_card", "listing"]
  padding = "가".repeat(if number < kinds.size { 10 } else { 500 - text.size })
  json.object().put("text", text + padding).put("covers", covers).put("formats", formats).finish()
}

fn long_name(number: Int) -> Text { "가".repeat(57) + number.zero_pad(3) }

fn card(number: Int) -> Text {
  `{"card":{"name":"NAME","monthly_spend":100000000}}`.replace("NAME", long_name(number))
}

fn add_on(number: Int) -> Text {
  `{"add_on":{"name":"NAME","monthly_fee":100000000,"months":120}}`.replace(
    "NAME",
    long_name(number),
  )
}

// It has ten groups of its own, and the offer's plan and device are the last of its 50.
fn add_discount(api: web.Client, number: Int, name: Str, requires: [Text]) -> Text {
  names = json.encode(List.filled_by(50, at => long_name(49 - at)))
  groups = json.encode(List.filled_by(10, at => long_name(number * 10 + at)))
  limits = "\"plans\":{names},\"devices\":{names},\"groups\":{groups},\"min_plan_fee\":100000000}"
  body = `{"name":"NAME","benefit":{"percent_off_plan":5},"months":60,"last_day":"9999-12-31","requires":[ALL],`
    + limits
  post<Created>(api, "/discounts", body.replace("NAME", name).replace("ALL", requires.join(","))).id
}

fn add_offer(api: web.Client, discounts: List<Text>) -> Drafted {
  headlines = List.filled_by(8, at => "\{\"payment_in_month\":{at + 1}}").join(",")
  body = `{"title":"NAME","months":120,"plan":{"name":"NAME","monthly_fee":100000000},"device":`
    + `{"name":"NAME","price":100000000,"installments":120,"annual_percent":100},`
    + "\"discounts\":{json.encode(discounts)},\"headlines\":[{headlines}]}"
  post<Drafted>(api, "/offers", body.replace("NAME", long_name(0)))
}

fn move_last_day(api: web.Client, id: Str, day: Str) {
  body = json.object().put("last_day", day).finish()
  _ = api.request("/discounts/{id}/last_day", web.Request { method: "PUT", body: :json(body) })
}

fn main() {
  url = settings.url("URL") else panic("URL isn't set")
  guest = web.Client { site: web.site(url) }
  var server = start()
  admin = post<Session>(guest, "/login", `{"name":"boss","password":"a long password"}`)
  joined = post<Session>(guest, "/join", `{"name":"mina","password":"a long password"}`)
  boss = web.Client { site: web.site(url), auth: web.bearer_from_secret(copy admin.token, url) }
  mina = web.Client { site: web.site(url), auth: web.bearer_from_secret(copy joined.token, url) }
  role = json.object().put("role", "marketer").finish()
  _ = boss.request("/members/{joined.id}/role", web.Request { method: "PUT", body: :json(role) })
  for number in 0..500 { _ = post<Created>(boss, "/sentences", sentence(number)) }

  // This has the most conditions, which no format has room for.
  crowded = add_offer(mina, List.filled_by(20, at => {
    add_discount(mina, at, long_name(at), List.filled_by(10, n => card(at * 10 + n)))
  }))

  if crowded.editions.any(it => it.withheld is none) { panic("200 cards can't have fit") }

  costly = add_offer(mina, List.filled_by(20, at => {
    add_discount(mina, at, long_name(at), List.filled_by(10, n => add_on(at * 10 + n)))
  }))

  if costly.schedule.bills.any(it => it.add_ons != 200 * 100_000_000) { panic("a fee is wrong") }

  // This has one condition of each kind, so that every sentence has to be weighed.
  one_of_each: List<Text> = [
    card(0),
    `{"contract_months":120}`,
    `{"family_lines":99}`,
    `"autopay"`,
    `"number_transfer"`,
    `"trade_in"`,
    `{"min_age":120}`,
    `{"max_age":120}`,
    add_on(0),
  ]
  discounts = List.filled_by(20, at => add_discount(mina, at, long_name(0), one_of_each))
  var released = List<Int>()
  for _ in 0..20 {
    offer = add_offer(mina, discounts)
    released.push(offer.editions.count(it => it.withheld is none))
    reviewed = json.object().put("fingerprint", offer.fingerprint).finish()
    if post<Released>(boss, "/offers/{offer.id}/release", reviewed).outdated {
      panic("a new release is outdated")
    }
  }

  move_last_day(mina, discounts[19], "9999-12-30")
  if not guest.get_json<Listings>("/published/listing?limit=200").items.is_empty() {
    panic("a listing's deadline is too late")
  }

  counts = mina.get_json<Offers>("/offers?limit=200").items.filter_map(it => it.editions_down)
  if counts != released { panic("an edition that's down isn't counted") }

  move_last_day(mina, discounts[19], "9999-12-31")
  _ = exec.stop(server, :kill, 0s)
  server = start()
  var cursor: Text? = "", editions = List<Edition>()
  while cursor is some(from) {
    page = guest.get_json<Listings>("/published/listing?limit=200&from={from}")
    for item in page.items { editions.extend(item.editions) }
    cursor = page.next
  }

  if editions.size != 20 * 8 { panic("a listing is lost") }
  for Edition { schedule } in editions {
    if schedule.bills.size != 120 or schedule.bills.sum(it => it.payment) != schedule.total {
      panic("the payments don't add up")
    }
  }

  if exec.stop(server, :term, 10s) is not :exited(0) { panic("the server didn't stop cleanly") }
}
