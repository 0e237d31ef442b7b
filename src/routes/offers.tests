import ../pricing { Plan }
import ../samples
import ../sentences { Format, Sentence }

fn by(user: Str) -> Tx {
  saved_state.fake_tx(user, Moment.epoch(), role: access.reviewer)
}

fn draft_of(monthly_fee: u16) -> Draft {
  Draft { title: "봄", months: 1, plan: Plan { name: "5G", monthly_fee }, headlines: [:total] }
}

fn read_offer(state: State, id: Str) -> OfferView {
  offer = error.found(state.offers.get(id))
  offer_view(state, id, offer, preview_of(state, offer.draft), Moment.epoch())
}

// There are two offers and two fees, so that drafts often match, or go back to what they were.
type Which = Int where 0 <= it <= 1
type Step = save(Which, is_cheap: Bool) | release(Which) | take_down(Which)
type Steps = List<Step> where it.size <= 16

test "no fingerprint that was read before a takedown works after it" (steps: Steps) {
  var state = samples.state_with_library(), ever_read = List<Text>()
  var is_up = [false, false], stale: [List<Text>; 2] = [[], []]
  for id in ["0", "1"] { _ = save_draft(edit state, by("mina"), id, draft_of(100)) }

  for step in [Step.release(0), :release(1)] + steps {
    current = ["0", "1"].map(id => read_offer(state, id).fingerprint)
    for it in current { ever_read.push_unique(it) }

    match step {
      :save(which, is_cheap) => if not is_up[which] {
        _ = save_draft(edit state, by("mina"), "{which}", draft_of(if is_cheap { 50 } else { 100 }))
      }
      :release(which) => {
        for _ in 0..2 {
          expect save_release(edit state, by("ro"), "{which}", current[which]) succeeds
        }

        is_up[which] = true
      }
      :take_down(which) => {
        save_takedown(edit state, "{which}")
        expect is_up[which] or read_offer(state, "{which}").fingerprint == current[which]
        if is_up[which] { stale[which] = ever_read }
        is_up[which] = false
      }
    }

    for which, fingerprints in stale {
      for it in fingerprints {
        expect save_release(edit state, by("ro"), "{which}", it) fails error.Error {
          status: 409,
          ..,
        }
      }

      expect (read_offer(state, "{which}").status is :released) == is_up[which]
    }
  }
}

// The first two read the same, and the last is too long for a banner.
fn plan_sentences() -> List<Sentence> {
  plain = samples.sentence(`{plan} {plan_fee}원.`, [:plan])
  [
    plain,
    plain,
    Sentence { ..plain, text: `{plan} {plan_fee}`, formats: [:shelf_card] },
    Sentence { ..plain, text: plain.text + "가".repeat(80) },
  ]
}

// Approves one of those, or withdraws it if it's approved already.
type Toggle = Int where 0 <= it <= 3

fn toggle(edit state: State, at: Toggle) {
  if state.sentences.has("{at}") {
    state.sentences.remove("{at}")
  } else {
    state.sentences.put("{at}", plan_sentences()[at])
  }
}

fn release_as_read(edit state: State, id: Str) -> OfferView {
  save_release(edit state, by("ro"), id, read_offer(state, id).fingerprint)
}

test "an offer is outdated just when stores don't get the editions that a reviewer reads" (
  first: Toggle,
  steps: List<(Toggle, Bool)>,
) {
  var state = State {}
  toggle(edit state, first)
  _ = save_draft(edit state, by("mina"), "o", draft_of(100))
  expect release_as_read(edit state, "o").outdated == false

  for (at, releases) in steps {
    toggle(edit state, at)
    (offer, seen) = (error.found(state.offers.get("o")), read_offer(state, "o"))
    fresh = seen.editions.filter_map(it => (it.format, try it.fine_print))
    live =
      Format.all.flat_map(format => published.editions_of(state, offer, format, Moment.epoch()))
    expect seen.outdated == (live.map(it => (it.format, it.fine_print())) != fresh)

    if releases and not fresh.is_empty() {
      expect release_as_read(edit state, "o").outdated == false
    }
  }
}

test "a missing or reworded edition makes an offer outdated, and the same words don't" {
  (toggles, outdated): (List<Toggle>, Bool) = each(
    ([0], false),    // Another sentence would be used, with the same words.
    ([1], false),    // Every edition is down, and would be withheld.
    ([1, 0], true),  // Every edition is down, and could be released.
    ([2], true),     // The shelf card would be shorter.
  )
  var state = State {}
  toggle(edit state, 1)
  _ = save_draft(edit state, by("mina"), "o", draft_of(100))
  _ = release_as_read(edit state, "o")

  for at in toggles { toggle(edit state, at) }
  expect read_offer(state, "o").outdated == outdated
}

// An earlier build could release a banner that's now too wide, and editing a sentence stands in for
// it.
test "an offer is outdated if stores get an edition that would now be withheld" {
  var state = samples.state_with_library()
  _ = save_draft(edit state, by("mina"), "o", draft_of(100))
  _ = release_as_read(edit state, "o")

  not_for_banners = Sentence { ..samples.sentence_for(:plan), formats: [:shelf_card, :listing] }
  state.sentences.put("plan", not_for_banners)
  expect read_offer(state, "o").outdated == true
}
