// The stored data, and the rules that every change to it has to pass.
import server/saved_state { Tx }
import server/store
import ./access
import ./offers { Catalog, Offer }
import ./sentences { Sentence }

pub type State {
  pub discounts: Catalog = store.Table(),
  pub sentences: store.Table<Text, Sentence> = store.Table(),  // those that are approved now
  pub offers: store.Table<Text, Offer> = store.Table(),
}

pub State is store.Tables

pub const database = saved_state.Database<State>.new()

pub State is saved_state.Stored {
  keeps_members = true

  fn rules(before: State, after: State, edit tx: Tx) {
    check_roles(before, after, edit tx)
    check_sentences(before, after, edit tx)

    // These are also proved of every route, which needs each `proved require` to be in `rules`.
    kept_terms = tx.keeps_rule(
      "a discount only closes, or gets a new last day",
      discounts_keep_their_terms(before, after),
    )
    proved require kept_terms

    kept_closed = tx.keeps_rule(
      "a discount that has closed stays closed",
      discounts_stay_closed(before, after, tx.now),
    )
    proved require kept_closed

    kept_author = tx.keeps_rule(
      "a draft names whoever last changed its terms",
      drafts_name_their_authors(before, after, tx.user_id),
    )
    proved require kept_author

    kept_reviewed = tx.keeps_rule(
      "a release is of someone else's draft, as it was saved",
      releases_are_reviewed(before, after, tx.user_id),
    )
    proved require kept_reviewed

    kept_true_to_draft = tx.keeps_rule(
      "a release has its draft's editions, in approved words",
      releases_match_their_drafts(before, after),
    )
    proved require kept_true_to_draft

    kept_obtainable =
      tx.keeps_rule("someone could get each offer", offers_are_obtainable(before, after))
    proved require kept_obtainable

    kept_count =
      tx.keeps_rule("an offer keeps count of its takedowns", takedowns_are_counted(before, after))
    proved require kept_count
  }
}

fn check_roles(before: State, after: State, edit tx: Tx) {
  State { discounts, sentences, offers } = after
  (is_marketer, is_reviewer) = (tx.role >= access.marketer, tx.role >= access.reviewer)

  tx.guard_rule(
    "only a marketer changes discounts",
    discounts.all_changes(before.discounts, (_, _, _) => is_marketer),
  )
  tx.guard_rule(
    "only a reviewer changes sentences",
    sentences.all_changes(before.sentences, (_, _, _) => is_reviewer),
  )
  tx.guard_rule(
    "only a marketer changes offers",
    offers.all_changes(before.offers, (_, _, _) => is_marketer),
  )
  tx.guard_rule(
    "only a reviewer releases an offer",
    offers.all_new_values(before.offers, it => it.release, it => it is none or is_reviewer),
  )
}

fn check_sentences(before: State, after: State, edit tx: Tx) {
  tx.guard_rule("nobody rewords a sentence", sentences_keep_their_words(before, after))

  // Every edition weighs every sentence, so this bounds the work of a request.
  tx.guard_rule(
    "there are at most 500 sentences",
    after.sentences.size() <= 500,
    message: "There are already 500 approved sentences.",
  )
}

// In each of these, a row that's added has no `old_row`, and one that's removed has no `new_row`.
fn discounts_keep_their_terms(before: State, after: State) -> Bool {
  after.discounts.all_changes(before.discounts, (_, old_row, new_row) => {
    old_entry = old_row else return true
    new_entry = new_row else return false
    old_entry.discount.is_same_but_for_last_day(new_entry.discount)
      and (old_entry.discount.last_day is none or new_entry.discount.last_day is not none)
  })
}

fn discounts_stay_closed(before: State, after: State, now: Moment) -> Bool {
  after.discounts.all_changes(before.discounts, (_, old_row, new_row) => {
    old_entry = old_row else return true
    new_entry = new_row else return true
    if old_entry.is_open(now) { return true }
    old_entry.discount == new_entry.discount
      and (new_entry.is_closed_early or not old_entry.is_closed_early)
  })
}

fn sentences_keep_their_words(before: State, after: State) -> Bool {
  after.sentences.all_changes(before.sentences, (_, old_row, new_row) => {
    old_row is none or new_row is none
  })
}

fn drafts_name_their_authors(before: State, after: State, user_id: Str) -> Bool {
  after.offers.all_changes(before.offers, (_, old_row, new_row) => {
    new_offer = new_row else return false
    if old_row is some(old_offer) and new_offer.draft.has_terms_of(old_offer.draft) {
      new_offer.drafted_by == old_offer.drafted_by
    } else {
      new_offer.drafted_by == user_id
    }
  })
}

fn releases_are_reviewed(before: State, after: State, user_id: Str) -> Bool {
  after.offers.all_changes(before.offers, (_, old_row, new_row) => {
    new_offer = new_row else return true
    release = new_offer.release else return true
    old_offer = old_row else return false
    new_offer.draft == old_offer.draft
      and release.by == user_id
      and release.by != old_offer.drafted_by
  })
}

fn releases_match_their_drafts(before: State, after: State) -> Bool {
  after.offers.all_changes(before.offers, (_, _, new_row) => {
    offer = new_row else return true
    release = offer.release else return true
    release.is_of(offer.draft, after.discounts, after.sentences)
  })
}

// An earlier version may have saved an offer that nobody could get, which can still be taken down.
fn offers_are_obtainable(before: State, after: State) -> Bool {
  after.offers.all_changes(before.offers, (_, old_row, new_row) => {
    offer = new_row else return true
    (offer.release is none and old_row?.draft == offer.draft)
      or offer.draft.is_obtainable(after.discounts)
  })
}

fn takedowns_are_counted(before: State, after: State) -> Bool {
  after.offers.all_changes(before.offers, (_, old_row, new_row) => {
    old_offer = old_row else return true
    new_offer = new_row else return false
    is_taken_down = old_offer.release is not none and new_offer.release is none
    new_offer.takedowns - old_offer.takedowns == if is_taken_down { 1 } else { 0 }
  })
}
