import ../pricing { Plan }
import ../samples

fn by(user: Str) -> Tx {
  saved_state.fake_tx(user, Moment.epoch(), role: access.reviewer)
}

fn with_wording() -> State {
  var state = State {}
  for (id, it) in samples.library_of(samples.wording()) { state.sentences.put(id, it) }
  state
}

fn draft_of(monthly_fee: u16) -> Draft {
  Draft { title: "봄", months: 1, plan: Plan { name: "5G", monthly_fee }, headlines: [:total] }
}

fn read_offer(state: State, id: Str) -> OfferView {
  offer = error.found(state.offers.get(id))
  offer_view(state, id, offer, preview_of(state, offer.draft), Moment.epoch())
}

// There are two offers and two fees, so that drafts often match, or go back to what they were.
type Which = Int where 0 <= it <= 1
type Step = save(Which, is_cheap: Bool) | release(Which) | take_down(Which)
type Steps = List<Step> where it.size <= 16

test "no fingerprint that was read before a takedown works after it" (steps: Steps) {
  var state = with_wording(), ever_read = List<Text>()
  var is_up = [false, false], stale: [List<Text>; 2] = [[], []]
  for id in ["0", "1"] { _ = save_draft(edit state, by("mina"), id, draft_of(100)) }

  for step in [Step.release(0), :release(1)] + steps {
    current = ["0", "1"].map(id => read_offer(state, id).fingerprint)
    for it in current { ever_read.push_unique(it) }

    match step {
      :save(which, is_cheap) => if not is_up[which] {
        _ = save_draft(edit state, by("mina"), "{which}", draft_of(if is_cheap { 50 } else { 100 }))
      }
      :release(which) => {
        for _ in 0..2 {
          expect save_release(edit state, by("ro"), "{which}", current[which]) succeeds
        }

        is_up[which] = true
      }
      :take_down(which) => {
        take_down(edit state, "{which}")
        expect is_up[which] or read_offer(state, "{which}").fingerprint == current[which]
        if is_up[which] { stale[which] = ever_read }
        is_up[which] = false
      }
    }

    for which, fingerprints in stale {
      for it in fingerprints {
        expect save_release(edit state, by("ro"), "{which}", it) fails error.Error {
          status: 409,
          ..,
        }
      }

      expect (read_offer(state, "{which}").status is :released) == is_up[which]
    }
  }
}
