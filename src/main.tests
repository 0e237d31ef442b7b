// These tests run the real server on a simulated network, disk and clock, which starts at 18:00 in
// Korea on 2027-03-01.
import json
import server/scenarios { Reply, TestClient, anonymous, as_user, power_loss, start }

with scenarios

fn with_server(scene: fn()) {
  scenarios.run(main, settings: ["ADMIN_NAME=boss", "ADMIN_PASSWORD=boss password"], scene)
}

fn log_in(name: Str) -> TestClient {
  as_user(name)
    .with_login(anonymous().post("/login", "name={name}&password={name}+password", :form))
}

fn join(name: Str) -> Reply {
  anonymous().post("/join", "name={name}&password={name}+password", :form)
}

fn set_role(by: TestClient, id: Str, role: Str) -> Reply {
  by.put("/members/{id}/role", json.object().put("role", role).finish())
}

fn hire(name: Str, role: Str) -> TestClient {
  joined = join(name)
  expect set_role(log_in("boss"), joined.text_at("id"), role).status() == 204
  as_user(name).with_login(joined)
}

fn approve(by: TestClient, text: Str, kind: Str) -> Reply {
  covers: List<Text> = [kind]
  formats: List<Text> = ["banner", "shelf_card", "listing"]
  by.post(
    "/sentences",
    json.object().put("text", text).put("covers", covers).put("formats", formats).finish(),
  )
}

const family_discount = """
  \{"name":"가족결합","benefit":\{"won_off_plan":10000},"requires":[\{"family_lines":3}]}
  """

test "a discount is added to the catalog" {
  with_server(() => {
    added = log_in("boss").post("/discounts", family_discount)
    expect added.status() == 201 and added.json_at("discount") == family_discount
    expect anonymous().post("/discounts", family_discount).status() == 401
  })
}

test "a discount that makes no sense is refused" {
  with_server(() => {
    boss = log_in("boss")
    for body in [
      `{"name":"a","benefit":{"won_off_plan":1000}}`,
      `{"name":"a","benefit":{"won_off_plan":-1},"requires":[]}`,
      `{"name":"a","benefit":{"won_off_plan":0.5},"requires":[]}`,
      `{"name":"a","benefit":{"percent_off_plan":101},"requires":[]}`,
      `{"name":"a","benefit":{"won_off_device":1000},"requires":[],"months":6}`,
      `{"name":"a","benefit":{"won_off_plan":1000},"requires":["student"]}`,
      `{"name":"a\u202e","benefit":{"won_off_plan":1000},"requires":[]}`,
    ] {
      expect boss.post("/discounts", body).status() == 400
    }
  })
}

test "someone who joins can do nothing, except while an admin gives them a role" {
  with_server(() => {
    (boss, joined) = (log_in("boss"), join("mina"))
    (mina, id) = (as_user("mina").with_login(joined), joined.text_at("id"))
    expect mina.post("/discounts", family_discount).status() == 403
    expect set_role(mina, id, "marketer").status() == 403

    expect set_role(boss, id, "marketer").status() == 204
    expect mina.post("/discounts", family_discount).status() == 201
    expect set_role(mina, id, "reviewer").status() == 403
    expect boss.get("/members").contains(`"name":"mina","role":"marketer"`)

    expect set_role(boss, id, "no_access").status() == 204
    expect mina.post("/discounts", family_discount).status() == 403
    expect set_role(boss, "nobody", "marketer").status() == 404
  })
}

test "a closed discount stays closed, even after a power failure" {
  with_server(() => {
    boss = log_in("boss")
    id = boss.post("/discounts", family_discount).text_at("id")
    expect boss.get("/discounts").json_at("items.0.is_open") == "true"
    expect boss.post("/discounts/{id}/close", "").status() == 200
    expect boss.post("/discounts/unknown/close", "").status() == 404

    power_loss()
    start([])
    expect boss.get("/discounts").json_at("items.0.is_open") == "false"
  })
}

test "only a reviewer approves and withdraws sentences" {
  with_server(() => {
    (mina, ro) = (hire("mina", "marketer"), hire("ro", "reviewer"))
    text = `가족 {family_lines}회선 결합 시.`
    expect approve(mina, text, "family_lines").status() == 403
    expect approve(ro, "가족 결합 시.", "family_lines").status() == 400

    id = approve(ro, text, "family_lines").text_at("id")
    expect mina.get("/sentences").text_at("items.0.sentence.text") == text
    expect mina.delete("/sentences/{id}").status() == 403
    expect ro.delete("/sentences/{id}").status() == 204
    expect ro.delete("/sentences/{id}").status() == 404
  })
}
