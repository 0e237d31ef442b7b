// These tests break each rule in `State.rules` on purpose. The routes never do, so nothing else
// would notice if a rule were weakened or removed.
import time
import ./discounts { CatalogEntry, Discount }
import ./editions { Edition }
import ./offers { Draft, Release }
import ./pricing { Device, Plan }
import ./samples
import ./sentences { Format, Sentence, Template }

// Returns the rule that this user would break by making this edit.
fn broken_rule(before: State, user: Str, role: Int, make_edit: fn(edit State)) -> Text? {
  var after = copy before, tx = saved_state.fake_tx(user, Moment.epoch(), role: role)
  make_edit(edit after)
  saved_state.run_rules(before, after, edit tx)
  tx.broken_rule.map(rule => "{rule.text()}")
}

fn entry(won: u16, is_closed_early: Bool = false) -> CatalogEntry {
  discount = Discount { name: "a", benefit: :won_off_plan(won), requires: [] }
  CatalogEntry { discount, is_closed_early }
}

test "only a marketer changes discounts" {
  expect broken_rule(State {}, "mina", 1, state => state.discounts.put("d", entry(1))) is none
  expect broken_rule(State {}, "guest", 0, state => state.discounts.put("d", entry(1)))
    == "only a marketer changes discounts"
}

const terms_rule = "a discount only closes, or gets a new last day"
const closed_rule = "a discount that has closed stays closed"

test "a discount can be closed, but not changed, removed or opened again" {
  var before = State {}
  before.discounts.put("open", entry(1))
  before.discounts.put("closed", entry(1, is_closed_early: true))

  expect broken_rule(before, "mina", 1, state => state.discounts.put("open", entry(1, true)))
    is none
  expect broken_rule(before, "mina", 1, state => state.discounts.put("open", entry(2)))
    == terms_rule
  expect broken_rule(before, "mina", 1, state => state.discounts.remove("open")) == terms_rule
  expect broken_rule(before, "mina", 1, state => state.discounts.put("closed", entry(1)))
    == closed_rule
}

// These tests make their changes at the start of 1970.
fn ending_in(year: Int, take it: CatalogEntry = entry(1)) -> CatalogEntry {
  CatalogEntry { ..it, discount: Discount { ..it.discount, last_day: time.Date.of(year, 12, 31) } }
}

test "a last day moves only while its discount is open, and with no other term" {
  (was, now, rule): (CatalogEntry, CatalogEntry, Text?) = each(
    (entry(1), ending_in(1971), none),
    (ending_in(1971), ending_in(1970), none),
    (ending_in(1971), ending_in(1972), none),
    (ending_in(1969), ending_in(1969, entry(1, true)), none),
    (ending_in(1971), entry(1), terms_rule),
    (ending_in(1971), ending_in(1972, entry(2)), terms_rule),
    (ending_in(1969), ending_in(1971), closed_rule),
    (ending_in(1971, entry(1, true)), ending_in(1972, entry(1, true)), closed_rule),
  )
  var before = State {}
  before.discounts.put("d", was)
  expect broken_rule(before, "mina", 1, state => state.discounts.put("d", now)) == rule
}

fn sentence(text: Template) -> Sentence {
  Sentence { text, covers: [:autopay], formats: [:banner] }
}

test "a reviewer adds or removes a sentence, and nobody rewords it" {
  var before = State {}
  before.sentences.put("s", sentence("a"))
  rule = "only a reviewer changes sentences"

  expect broken_rule(before, "ro", 2, state => state.sentences.remove("s")) is none
  expect broken_rule(before, "mina", 1, state => state.sentences.remove("s")) == rule
  expect broken_rule(before, "mina", 1, state => state.sentences.put("t", sentence("b"))) == rule
  expect broken_rule(before, "ro", 2, state => state.sentences.put("s", sentence("b")))
    == "nobody rewords a sentence"
}

test "there are at most 500 sentences" {
  count = each(500, 501)
  broken = broken_rule(State {}, "ro", 2, state => {
    for i in 0..count { state.sentences.put("{i}", sentence("a")) }
  })

  expect (broken is none) == (count == 500)
}

fn offer(title: Str, drafted_by: Str) -> Offer {
  plan = Plan { name: "a", monthly_fee: 1 }
  Offer {
    draft: Draft { title, months: 1, plan, discounts: ["d"], headlines: [:total] },
    drafted_by,
  }
}

fn with_discount() -> State {
  var state = State {}
  state.discounts.put("d", entry(1))
  state
}

test "only a marketer changes offers" {
  before = with_discount()
  expect broken_rule(before, "bo", 1, state => state.offers.put("o", offer("a", "bo"))) is none
  expect broken_rule(before, "bo", 0, state => state.offers.put("o", offer("a", "bo")))
    == "only a marketer changes offers"
}

test "a draft names whoever last changed its terms" {
  var before = with_discount()
  before.offers.put("o", offer("a", "mina"))
  first = offer("a", "mina").draft
  device = Device { name: "a", price: 1, installments: 1, annual_percent: 0 }
  rule = "a draft names whoever last changed its terms"

  (id, draft, author) = each(
    ("o", first, "mina"),
    ("o", Draft { ..first, title: "b" }, "mina"),
    ("o", Draft { ..first, months: 2 }, "ro"),
    ("o", Draft { ..first, plan: Plan { name: "b", monthly_fee: 1 } }, "ro"),
    ("o", Draft { ..first, device }, "ro"),
    ("o", Draft { ..first, discounts: [] }, "ro"),
    ("o", Draft { ..first, headlines: [:payment_in_month(1)] }, "ro"),
    ("new", first, "ro"),
  )
  drafted_by = each("mina", "ro", "bo")
  expect broken_rule(before, "ro", 2, state => state.offers.put(id, Offer { draft, drafted_by }))
    == if drafted_by == author { none } else { some(rule) }
}

test "only a reviewer releases an offer, and only someone else's draft as it was saved" {
  var before = State {}
  before.discounts.put("d", entry(1))
  before.offers.put("o", offer("a", "mina"))
  by_ro = Offer { ..offer("a", "mina"), release: Release { by: "ro", editions: [] } }
  by_mina = Offer { ..by_ro, release: Release { by: "mina", editions: [] } }
  retitled = Offer { ..offer("b", "mina"), release: by_ro.release }
  edited = Offer { ..by_ro, draft: Draft { ..by_ro.draft, months: 2 }, drafted_by: "ro" }
  rule = "a release is of someone else's draft, as it was saved"

  expect broken_rule(before, "ro", 2, state => state.offers.put("o", by_ro)) is none
  expect broken_rule(before, "ro", 1, state => state.offers.put("o", by_ro))
    == "only a reviewer releases an offer"
  expect broken_rule(before, "mina", 2, state => state.offers.put("o", by_mina)) == rule
  expect broken_rule(before, "mina", 2, state => state.offers.put("o", by_ro)) == rule
  expect broken_rule(before, "ro", 2, state => state.offers.put("o", retitled)) == rule
  expect broken_rule(before, "ro", 2, state => state.offers.put("o", edited)) == rule
  expect broken_rule(before, "ro", 2, state => state.offers.put("new", edited)) == rule
}

test "an offer keeps count of its takedowns" {
  var before = with_discount()
  down = Offer { ..offer("a", "mina"), takedowns: 1 }
  before.offers.put("down", down)
  before.offers.put("up", Offer { ..down, release: Release { by: "ro", editions: [] } })
  rule = "an offer keeps count of its takedowns"

  (id, right) = each(("down", 1), ("up", 2))
  takedowns = each(0..4)
  expect broken_rule(before, "mina", 1, state => state.offers.put(id, Offer { ..down, takedowns }))
    == if takedowns == right { none } else { some(rule) }
}

test "someone could get each offer" {
  var before = State {}
  discount = Discount { ..entry(1).discount, plans: ["another"] }
  before.discounts.put("d", CatalogEntry { discount })
  before.offers.put("o", offer("a", "mina"))
  released = Offer { ..offer("a", "mina"), release: Release { by: "ro", editions: [] } }
  rule = "someone could get each offer"

  expect broken_rule(before, "ro", 2, state => state.offers.put("new", offer("a", "ro"))) == rule
  expect broken_rule(before, "ro", 2, state => state.offers.put("o", released)) == rule
}

const editions_rule = "a release has its draft's editions, in approved words"

// The offer "o" is drafted with the discount "d", and the sample sentences are approved.
fn drafted() -> State {
  var state = samples.state_with_library()
  discount = samples.discount("a", :won_off_plan(1), [:autopay])
  state.discounts.put("d", CatalogEntry { discount })
  state.discounts.put("unconditional", entry(1))
  state.offers.put("o", offer("a", "mina"))
  state
}

fn editions_of(state: State, draft: Draft) -> List<Edition> {
  draft.preview(state.discounts, state.sentences.all().to_list()).editions_that_fit()
}

fn broken_by_releasing(before: State, editions: List<Edition>) -> Text? {
  released = Offer { ..offer("a", "mina"), release: Release { by: "ro", editions } }
  broken_rule(before, "ro", 2, state => state.offers.put("o", released))
}

test "a release can't have an edition of another draft, even one with the same price" {
  (before, draft) = (drafted(), offer("a", "mina").draft)
  own = editions_of(before, draft)
  expect own.size == 3 and broken_by_releasing(before, own) is none

  other = each(
    Draft { ..draft, discounts: ["unconditional"] },
    Draft { ..draft, discounts: [] },
    Draft { ..draft, months: 2 },
    Draft { ..draft, plan: Plan { name: "b", monthly_fee: 1 } },
    Draft { ..draft, headlines: [:payment_in_month(1)] },
  )
  stray = editions_of(before, other)[each(0..3)]
  expect broken_by_releasing(before, own + [stray]) == editions_rule
}

test "a release can't have a sentence that's withdrawn, or that's approved in another form" {
  var before = drafted()
  editions = editions_of(before, offer("a", "mina").draft)
  autopay = samples.sentence_for(:autopay)
  each(
    before.sentences.remove("autopay"),
    before.sentences.put("autopay", Sentence { ..autopay, text: "자동이체 필수." }),
    before.sentences.put("autopay", Sentence { ..autopay, formats: [:banner] }),
  )
  expect broken_by_releasing(before, editions) == editions_rule
}
