// The staff that most scenes begin with.
import server/scenarios { Reply, TestClient, anonymous }
import ./bodies {
  Discount, Draft, Sentence, all_formats, family_discount, s27_with_interest, sample_wording,
}
import ./calls {
  approve, approved_sentences, formats_of, hire, is_error, post_discount, post_draft, release,
}

// Mina is a marketer, and Ro is a reviewer.
pub data Office { mina: TestClient, ro: TestClient }

// Hires them, and approves just this wording. A second office needs a prefix for their names.
pub fn open_office(wording: [Sentence] = sample_wording, prefix: Str = "") -> Office {
  (mina, ro) = (hire("{prefix}mina", "marketer"), hire("{prefix}ro", "reviewer"))
  for sentence in wording { expect approve(ro, sentence).status() == 201 }
  Office { mina, ro }
}

// The id of the one approved sentence that covers just this kind.
pub fn Office.sentence_id(self, kind: Text) -> Text {
  [found] = approved_sentences(@ro).filter(it => it.sentence.covers == [kind])
    else panic("just one sentence covers that kind")
  found.id
}

pub fn Office.withdraw_sentence(self, kind: Text) {
  expect @ro.delete("/sentences/{@sentence_id(kind)}").status() == 204
}

// Returns its id.
pub fn Office.add_discount(self, discount: Discount) -> Text {
  post_discount(@mina, discount).text_at("id")
}

// Enters the discounts in the catalog, and returns the draft with them added. It isn't saved yet.
pub fn Office.draft_with(self, discounts: [Discount], draft: Draft = Draft {}) -> Draft {
  Draft { ..draft, discounts: draft.discounts + discounts.map(it => @add_discount(it)) }
}

// The offer in README.md, for a scene that any offer would suit. It costs 109,276 won a month.
pub fn Office.family_draft(self) -> Draft {
  @draft_with([family_discount], Draft { device: s27_with_interest })
}

// Mina saves it as a new offer.
pub fn Office.save(self, draft: Draft) -> Reply { post_draft(@mina, draft) }

pub fn Office.save_with(self, discounts: [Discount], draft: Draft = Draft {}) -> Reply {
  @save(@draft_with(discounts, draft))
}

// Saves and releases it, and returns its id.
pub fn Office.publish(self, draft: Draft) -> Text { release(@ro, @save(draft)).text_at("id") }

pub fn Office.reread(self, seen: Reply) -> Reply { @ro.get("/offers/{seen.text_at("id")}") }

// Releases the draft, and expects these words in each format, for the reviewer and for stores.
// A listing's fine print goes on with `listing_adds`.
pub fn Office.expect_published(
  self,
  drafted: Reply,
  text: Str,
  words: Str,
  listing_adds: Str = "",
) {
  expect release(@ro, drafted).status() == 200
  for at, format in all_formats {
    fine_print = words + if format == "listing" { listing_adds } else { "" }
    expect drafted.text_at("editions.{at}.text") == text
    expect drafted.text_at("editions.{at}.fine_print") == fine_print

    fetched = anonymous().get("/published/{format}/{drafted.text_at("id")}")
    expect fetched.int_at("editions.size") == 1 and fetched.text_at("editions.0.text") == text
    expect fetched.text_at("editions.0.fine_print") == fine_print
  }
}

// Expects a release of the offer as it was in this reply to be refused, and the offer to stay down.
pub fn Office.expect_stale(self, seen: Reply) {
  expect is_error(release(@ro, seen), 409, "changed")
  expect formats_of(seen.text_at("id")) == []
}
