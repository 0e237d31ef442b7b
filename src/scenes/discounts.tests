// Entering discounts in the catalog, listing them and closing them.
import json
import server/scenarios { Reply, anonymous, power_loss, start }
import ../main { with_server }
import ./bodies { Discount, family_discount }
import ./calls { close_discount, log_in, post_discount }

with scenarios

test "a discount is added to the catalog" {
  with_server(() => {
    body = `{"name":"가족결합","benefit":{"won_off_plan":10000},"requires":[{"family_lines":3}]}`
    added = log_in("boss").post("/discounts", body)
    expect added.status() == 201 and added.json_at("discount") == body
    expect anonymous().post("/discounts", body).status() == 401
  })
}

test "a discount that makes no sense is refused" {
  with_server(() => {
    boss = log_in("boss")
    for body in [
      `{"name":"a","benefit":{"won_off_plan":1000}}`,
      `{"name":"a","benefit":{"won_off_plan":-1},"requires":[]}`,
      `{"name":"a","benefit":{"won_off_plan":0.5},"requires":[]}`,
      `{"name":"a","benefit":{"percent_off_plan":101},"requires":[]}`,
      `{"name":"a","benefit":{"won_off_device":1000},"requires":[],"months":6}`,
      `{"name":"a","benefit":{"won_off_plan":1000},"requires":["student"]}`,
      `{"name":"a","benefit":{"won_off_plan":1000},"requires":[{"min_age":121}]}`,
      `{"name":"a","benefit":{"won_off_plan":1000},"requires":[{"max_age":-1}]}`,
      `{"name":"a","benefit":{"won_off_plan":1},"requires":[{"add_on":{"name":"a","months":1}}]}`,
      `{"name":"a\u202e","benefit":{"won_off_plan":1000},"requires":[]}`,
    ] {
      expect boss.post("/discounts", body).status() == 400
    }
  })
}

table NameList | most: Int {
  plans        | 50
  devices      | 50
  groups       | 10
}

fn discount_listing(field: NameList, names: List<Text>) -> Discount {
  match field {
    :plans => Discount { plans: names }
    :devices => Discount { devices: names }
    :groups => Discount { groups: names }
  }
}

test "a discount's plans, devices and groups are limited in number, and have to be visible" {
  with_server(() => {
    boss = log_in("boss")
    for field in NameList.all {
      for (count, name, status) in [
        (field.most, "a".repeat(60), 201),
        (field.most + 1, "a", 400),
        (0, "a", 400),
        (1, "a".repeat(61), 400),
        (1, " ", 400),
        (1, "a\u{200b}", 400),
        (1, "\u{2800}", 400),
      ] {
        discount = discount_listing(field, List.filled(count, name))
        expect post_discount(boss, discount).status() == status
      }
    }

    expect post_discount(boss, Discount { min_plan_fee: -1 }).status() == 400
  })
}

test "the longest lists of names are accepted, even if every character is escaped" {
  with_server(() => {
    names = List.filled(50, "😀".repeat(60))
    plain = json.encode(Discount { plans: names, devices: names, groups: ["약정"] })
    escaped = plain.replace("😀", `\ud83d\ude00`)
    expect escaped.size > 65_536 and log_in("boss").post("/discounts", escaped).status() == 201
  })
}

fn ids_in(page: Reply) -> List<Text> {
  List.filled_by(page.int_at("items.size"), at => page.text_at("items.{at}.id"))
}

test "the catalog is listed in the order that it was entered, in pages of 50 or up to 200" {
  with_server(() => {
    boss = log_in("boss")
    ids = List.filled_by(51, _ => post_discount(boss, Discount {}).text_at("id"))
    first = boss.get("/discounts")
    second = boss.get("/discounts?from={first.text_at("next")}")
    expect ids_in(first) == ids[..50]
    expect ids_in(second) == ids[50..] and not second.contains(`"next"`)

    for limit in [51, 200] {
      whole = boss.get("/discounts?limit={limit}")
      expect ids_in(whole) == ids and not whole.contains(`"next"`)
    }

    for limit in [0, 201] { expect boss.get("/discounts?limit={limit}").status() == 400 }
  })
}

test "a closed discount stays closed, even after a power failure" {
  with_server(() => {
    boss = log_in("boss")
    id = post_discount(boss, family_discount).text_at("id")
    expect boss.get("/discounts").json_at("items.0.is_open") == "true"
    expect close_discount(boss, id).status() == 200
    expect close_discount(boss, "unknown").status() == 404

    power_loss()
    start([])
    expect boss.get("/discounts").json_at("items.0.is_open") == "false"
  })
}
