// The requests that scenes of several subjects make. Mina's password is "mina password", and so on.
import json { Json }
import server/scenarios { Reply, TestClient, anonymous, as_user }
import ./bodies { Discount, Draft, Sentence, all_formats }

pub fn join(name: Str) -> Reply {
  anonymous().post("/join", "name={name}&password={name}+password", :form)
}

pub fn log_in(name: Str) -> TestClient {
  as_user(name)
    .with_login(anonymous().post("/login", "name={name}&password={name}+password", :form))
}

// Someone who has just joined, and has no role.
pub fn newcomer(name: Str) -> TestClient { as_user(name).with_login(join(name)) }

pub fn hire(name: Str, role: Str) -> TestClient {
  joined = join(name)
  expect set_role(log_in("boss"), joined.text_at("id"), role).status() == 204
  as_user(name).with_login(joined)
}

pub fn set_role(by: TestClient, id: Str, role: Str) -> Reply {
  by.put("/members/{id}/role", json.object().put("role", role).finish())
}

pub fn change_password(by: TestClient, from: Str, to: Str) -> Reply {
  by.put("/password", json.object().put("old_password", from).put("new_password", to).finish())
}

pub fn post_discount(by: TestClient, discount: Discount) -> Reply {
  by.post("/discounts", json.encode(discount))
}

pub fn close_discount(by: TestClient, id: Str) -> Reply { by.post("/discounts/{id}/close", "") }

pub fn move_day(by: TestClient, discount_id: Str, day: Str) -> Reply {
  by.put("/discounts/{discount_id}/last_day", json.object().put("last_day", day).finish())
}

pub fn approve(by: TestClient, sentence: Sentence) -> Reply {
  by.post("/sentences", json.encode(sentence))
}

pub data Approved { id: Text, sentence: Sentence }
data SentencePage is Json { items: List<Approved>, next: Text? }

// Reads every page of the list.
pub fn approved_sentences(by: TestClient) -> List<Approved> {
  var approved = List<Approved>(), cursor: Text? = ""
  while cursor is some(from) {
    page = json.try_decode<SentencePage>(by.get("/sentences?from={from}").body)
      else panic("that's a page of sentences")
    approved.extend(page.items)
    cursor = page.next
  }

  approved
}

pub fn post_draft(by: TestClient, draft: Draft) -> Reply { by.post("/offers", json.encode(draft)) }

pub fn put_draft(by: TestClient, id: Str, draft: Draft) -> Reply {
  by.put("/offers/{id}", json.encode(draft))
}

// Releases the offer as it was in this reply.
pub fn release(by: TestClient, seen: Reply) -> Reply {
  body = json.object().put("fingerprint", seen.text_at("fingerprint")).finish()
  by.post("/offers/{seen.text_at("id")}/release", body)
}

pub fn take_down(by: TestClient, id: Str) -> Reply { by.delete("/offers/{id}/release") }

// The formats in which a store can get the offer, both by its id and in a list.
pub fn formats_of(id: Str) -> List<Text> {
  all_formats.filter(format => {
    is_shown = anonymous().get("/published/{format}/{id}").status() == 200
    expect anonymous().get("/published/{format}").contains(id) == is_shown
    is_shown
  })
}

// What stores get for the offer, in each format.
pub fn advertisements(id: Str) -> List<Reply> {
  all_formats.map(format => anonymous().get("/published/{format}/{id}"))
}

pub fn is_advertised_until(id: Str, day: Str) -> Bool {
  advertisements(id).all(it => it.text_at("last_day") == day)
}

// For an offer with one headline, the fine print that staff are shown in each format.
pub fn fine_prints(seen: Reply) -> List<Text> {
  List.filled_by(3, at => seen.text_at("editions.{at}.fine_print"))
}

// Expects such an offer to be withheld in each format, with this JSON for the reason.
pub fn expect_withheld(seen: Reply, why: Str) {
  for at in 0..3 { expect seen.json_at("editions.{at}.withheld") == why }
}

pub fn is_error(reply: Reply, status: Int, code: Str) -> Bool {
  reply.status() == status and reply.text_at("error") == code
}

// Expects a 422 whose message is a sentence, and names just these discounts.
pub fn expect_refused(reply: Reply, code: Str, names: [Str] = []) {
  expect is_error(reply, 422, code)
  message = reply.text_at("message")
  expect message.words().count() > 5 and message.ends_with(".") and not message.contains(code)
  expect names.all(name => message.contains("“{name}”")) and message.count("“") == names.size
}
