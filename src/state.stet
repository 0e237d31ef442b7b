// The stored data, and the rules that every change to it has to pass.
import server/saved_state { Tx }
import server/store
import ./access
import ./discounts { CatalogEntry }
import ./sentences { Sentence }

pub type State {
  pub discounts: store.Table<Text, CatalogEntry> = store.Table(),
  pub sentences: store.Table<Text, Sentence> = store.Table(),  // those that are approved now
}

pub State is store.Tables

pub const database = saved_state.Database<State>.new()

pub State is saved_state.Stored {
  keeps_members = true

  fn rules(before: State, after: State, edit tx: Tx) {
    State { discounts, sentences } = after

    by_marketer = discounts.all_changes(before.discounts, (_, _, _) => tx.role >= access.marketer)
    tx.guard_rule("only a marketer changes discounts", by_marketer)

    only_closes = discounts.all_changes(before.discounts, (_, was, now) => match (was, now) {
      (none, _) => true
      (some(_), none) => false
      (some(a), some(b)) =>
        a.discount == b.discount and (b.is_closed_early or not a.is_closed_early)
    })

    kept_only_closes = tx.keeps_rule("a discount only changes by closing", only_closes)
    proved require kept_only_closes

    by_reviewer = sentences.all_changes(before.sentences, (_, was, now) => {
      tx.role >= access.reviewer and (was is none or now is none)
    })

    tx.guard_rule("a reviewer adds or removes a sentence, and nobody rewords it", by_reviewer)

    // Every edition weighs every sentence, so this bounds the work of a request.
    tx.guard_rule(
      "there are at most 500 sentences",
      sentences.size() <= 500,
      message: "There are already 500 approved sentences.",
    )
  }
}
