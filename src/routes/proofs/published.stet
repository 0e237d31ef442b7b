// Why a store can't tell that a draft exists. Nothing calls this code, which is only proved.
part of published

// **Drafts are for staff.** Adding or editing one makes no difference to what a store gets for any
// id, or to how it's refused.
pub fn hides_drafts(
  edit state: State,
  draft_id: Str,
  draft: Offer,
  id: Str,
  format: Format,
  now: Moment,
) -> ProofOnly<Bool> fails nothing {
  claim result

  if draft.release is not none or state.offers.get(draft_id)?.release is not none {
    return proof_only(true)
  }

  before = answer(state, id, format, now)
  state.offers.put(draft_id, draft)
  after = answer(state, id, format, now)
  proof_only(identical(before, after))
}

type Answer = found(Advertisement) | refused(error.Error)

fn answer(state: State, id: Str, format: Format, now: Moment) -> Answer {
  :found(find(state, id, format, now) catch refusal { return :refused(refusal) })
}
