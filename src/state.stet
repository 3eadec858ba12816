// The stored data, and the rules that it follows. Rows are kept in memory, and each change is
// synced to a log on disk before its response is sent.
import server/private_rows { Private }
import server/saved_state { Tx }
import server/store
import ./notebook { Notebook }

const max_notebooks = 10_000

// Rows are found by their account and their notebook's id.
pub type State { pub notebooks: store.Table<(Text, Text), Private<Notebook>> = store.Table() }
pub State is store.Tables

pub const database = saved_state.Database<State>.new()

// Deletes a removed account's rows. The library calls it as that account.
pub fn State.remove_member(edit self, edit tx: Tx, _member_id: Str) {
  State { notebooks: _ } = self  // A new table won't compile until it's listed here.
  _ = @notebooks.remove_range(:under(tx.user_id))
}

pub State is saved_state.Stored {
  keeps_members = true

  // This runs after every change. If a rule is broken, nothing is saved.
  fn rules(before: State, after: State, edit tx: Tx) {
    State { notebooks } = after  // A new table won't compile until it's listed here.

    only_own = notebooks.all_changes(before.notebooks, ((owner, _), _, _) => owner == tx.user_id)
    tx.guard_rule("an account can change only its own notebooks", only_own)

    // A row's owner decides who can read it.
    true_owner =
      notebooks.all_new_values(before.notebooks, row => row.owner, id => id == tx.user_id)
    tx.guard_rule("a notebook belongs to the account that made it", true_owner)

    tx.guard_rule(
      "an account's notebooks are within its quota",
      notebooks.count_under(tx.user_id) <= max_notebooks,
      message: "You have too many notebooks.",
    )
  }
}
