// The stored data, and the rules that every change to it has to pass.
import server/saved_state { Tx }
import server/store
import ./access
import ./offers { Catalog, Offer }
import ./sentences { Sentence }

pub type State {
  pub discounts: Catalog = store.Table(),
  pub sentences: store.Table<Text, Sentence> = store.Table(),  // those that are approved now
  pub offers: store.Table<Text, Offer> = store.Table(),
}

pub State is store.Tables

pub const database = saved_state.Database<State>.new()

pub State is saved_state.Stored {
  keeps_members = true

  fn rules(before: State, after: State, edit tx: Tx) {
    State { discounts, sentences, offers } = after

    by_marketer = discounts.all_changes(before.discounts, (_, _, _) => tx.role >= access.marketer)
    tx.guard_rule("only a marketer changes discounts", by_marketer)

    same_terms = discounts.all_changes(before.discounts, (_, was, now) => match (was, now) {
      (none, _) => true
      (some(_), none) => false
      (some(a), some(b)) => a.discount.is_same_but_for_last_day(b.discount)
        and (a.discount.last_day is none or b.discount.last_day is not none)
    })

    kept_same_terms = tx.keeps_rule("a discount only closes, or gets a new last day", same_terms)
    proved require kept_same_terms

    stays_closed = discounts.all_changes(before.discounts, (_, was, now) => match (was, now) {
      (some(a), some(b)) if not a.is_open(tx.now) =>
        a.discount == b.discount and (b.is_closed_early or not a.is_closed_early)
      _ => true
    })

    kept_stays_closed = tx.keeps_rule("a discount that has closed stays closed", stays_closed)
    proved require kept_stays_closed

    by_reviewer = sentences.all_changes(before.sentences, (_, was, now) => {
      tx.role >= access.reviewer and (was is none or now is none)
    })

    tx.guard_rule("a reviewer adds or removes a sentence, and nobody rewords it", by_reviewer)

    // Every edition weighs every sentence, so this bounds the work of a request.
    tx.guard_rule(
      "there are at most 500 sentences",
      sentences.size() <= 500,
      message: "There are already 500 approved sentences.",
    )

    by_staff = offers.all_changes(before.offers, (_, _, _) => tx.role >= access.marketer)
    tx.guard_rule("only a marketer changes offers", by_staff)

    true_author = offers.all_changes(before.offers, (_, was, now) => match (was, now) {
      (_, none) => false
      (some(a), some(b)) if b.draft.has_terms_of(a.draft) => b.drafted_by == a.drafted_by
      (_, some(b)) => b.drafted_by == tx.user_id
    })

    kept_true_author = tx.keeps_rule("a draft names whoever last changed its terms", true_author)
    proved require kept_true_author

    reviewed = offers.all_changes(before.offers, (_, was, now) => match (was, now?.release) {
      (_, none) => true
      (none, some(_)) => false
      (some(offer), some(release)) =>
        now?.draft == offer.draft and release.by == tx.user_id and release.by != offer.drafted_by
    })

    kept_reviewed = tx.keeps_rule("a release is of someone else's draft, as it was saved", reviewed)
    proved require kept_reviewed

    true_to_draft = offers.all_changes(before.offers, (_, _, now) => {
      offer = now else return true
      release = offer.release else return true
      release.is_of(offer.draft, discounts, sentences)
    })

    kept_true_to_draft =
      tx.keeps_rule("a release has its draft's editions, in approved words", true_to_draft)
    proved require kept_true_to_draft

    obtainable = offers.all_changes(before.offers, (_, was, now) => {
      offer = now else return true
      (offer.release is none and was?.draft == offer.draft) or offer.draft.is_obtainable(discounts)
    })

    kept_obtainable = tx.keeps_rule("someone could get each offer", obtainable)
    proved require kept_obtainable

    counted = offers.all_changes(before.offers, (_, was, now) => match (was, now) {
      (none, _) => true
      (some(_), none) => false
      (some(a), some(b)) => b.takedowns - a.takedowns
        == if a.release is not none and b.release is none { 1 } else { 0 }
    })

    kept_counted = tx.keeps_rule("an offer keeps count of its takedowns", counted)
    proved require kept_counted

    releaser = offers.all_new_values(
      before.offers,
      it => it.release,
      it => it is none or tx.role >= access.reviewer,
    )
    tx.guard_rule("only a reviewer releases an offer", releaser)
  }
}
