// The staff that most scenes begin with.
import server/scenarios { Reply, TestClient }
import ./bodies { Discount, Draft, Sentence, family_discount, s27_with_interest, sample_wording }
import ./calls { approve, hire, post_discount, post_draft }

// Mina is a marketer, and Ro is a reviewer.
pub data Office { mina: TestClient, ro: TestClient }

// Hires them, and approves just this wording. A second office needs a prefix for their names.
pub fn open_office(wording: [Sentence] = sample_wording, prefix: Str = "") -> Office {
  (mina, ro) = (hire("{prefix}mina", "marketer"), hire("{prefix}ro", "reviewer"))
  for sentence in wording { expect approve(ro, sentence).status() == 201 }
  Office { mina, ro }
}

// Returns its id.
pub fn Office.add_discount(self, discount: Discount) -> Text {
  post_discount(@mina, discount).text_at("id")
}

// Enters the discounts in the catalog, and returns the draft with them added. It isn't saved yet.
pub fn Office.draft_with(self, discounts: [Discount], draft: Draft = Draft {}) -> Draft {
  Draft { ..draft, discounts: draft.discounts + discounts.map(it => @add_discount(it)) }
}

// The offer in README.md, for a scene that any offer would suit. It costs 109,276 won a month.
pub fn Office.family_draft(self) -> Draft {
  @draft_with([family_discount], Draft { device: s27_with_interest })
}

// Mina saves it as a new offer.
pub fn Office.save(self, draft: Draft) -> Reply { post_draft(@mina, draft) }
