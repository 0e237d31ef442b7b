// The stored data, and the rules that every change to it has to pass.
import server/saved_state { Tx }
import server/store
import ./access
import ./discounts { Discount }

pub data CatalogEntry { discount: Discount }

pub type State { pub discounts: store.Table<Text, CatalogEntry> = store.Table() }
pub State is store.Tables

pub const database = saved_state.Database<State>.new()

pub State is saved_state.Stored {
  keeps_members = true

  fn rules(before: State, after: State, edit tx: Tx) {
    State { discounts } = after

    by_marketer = discounts.all_changes(before.discounts, (_, _, _) => tx.role >= access.marketer)
    tx.guard_rule("only a marketer changes discounts", by_marketer)
  }
}
