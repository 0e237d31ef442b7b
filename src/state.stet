// The stored data, and the rules that every change to it has to pass.
import server/saved_state { Tx }
import server/store
import ./access
import ./discounts { CatalogEntry }

pub type State { pub discounts: store.Table<Text, CatalogEntry> = store.Table() }
pub State is store.Tables

pub const database = saved_state.Database<State>.new()

pub State is saved_state.Stored {
  keeps_members = true

  fn rules(before: State, after: State, edit tx: Tx) {
    State { discounts } = after

    by_marketer = discounts.all_changes(before.discounts, (_, _, _) => tx.role >= access.marketer)
    tx.guard_rule("only a marketer changes discounts", by_marketer)

    only_closes = discounts.all_changes(before.discounts, (_, was, now) => match (was, now) {
      (none, _) => true
      (some(_), none) => false
      (some(a), some(b)) =>
        a.discount == b.discount and (b.is_closed_early or not a.is_closed_early)
    })

    kept_only_closes = tx.keeps_rule("a discount only changes by closing", only_closes)
    proved require kept_only_closes
  }
}
