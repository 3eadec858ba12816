// The stored data, and the rules that it follows. Rows are kept in memory, and each change is
// synced to a log on disk before its response is sent.
import server/private_rows { Private }
import server/saved_state { Tx }
import server/store
import ./notebook { Notebook }

const max_notebooks = 10_000

// Rows are found by their account and their notebook's id.
pub type State { pub notebooks: store.Table<(Text, Text), Private<Notebook>> = store.Table() }
pub State is store.Tables

pub const database = saved_state.Database<State>.new()

// Deletes a removed account's rows. The library calls it as that account.
pub fn State.remove_member(edit self, edit tx: Tx, _member_id: Str) {
  State { notebooks: _ } = self  // A new table won't compile until it's listed here.
  _ = @notebooks.remove_range(:under(tx.user_id))
}

pub State is saved_state.Stored {
  keeps_members = true

  // This runs after every change. If a rule is broken, nothing is saved.
  fn rules(before: State, after: State, edit tx: Tx) {
    State { notebooks } = after  // A new table won't compile until it's listed here.

    only_own = notebooks.all_changes(before.notebooks, ((owner, _), _, _) => owner == tx.user_id)
    kept_only_own = tx.keeps_rule("an account can change only its own notebooks", only_own)
    proved require kept_only_own

    // A row's owner decides who can read it.
    true_owner =
      notebooks.all_new_values(before.notebooks, row => row.owner, id => id == tx.user_id)
    kept_true_owner = tx.keeps_rule("a notebook belongs to the account that made it", true_owner)
    proved require kept_true_owner

    tx.guard_rule(
      "an account's notebooks are within its quota",
      notebooks.count_under(tx.user_id) <= max_notebooks,
      message: "You have too many notebooks.",
    )

    // These are proved of every change, and never run. src/promises.stet builds on them.
    if not tx.skips_proof {
      proved require if before.is_sound() { after.is_sound() }
      proved require if before.is_sound() { after.may_replace(before) }
    }
  }
}

// The terms that claims use.

pub spec fn State.own_notebook(self, account: Str, id: Str) -> Notebook? {
  stored = try @notebooks.row((account, id))
  stored.read(private_rows.read_as(account))
}

// Whoever it belongs to.
spec fn State.notebook(self, id: (Text, Text)) -> Notebook? {
  stored = try @notebooks.row(id)
  stored.read(private_rows.read_as(stored.owner))
}

spec fn State.is_sound(self) -> Bool {
  every id: (Text, Text) {
    if @notebook(id) is some(found) { found.is_sound() }
  }
}

pub proof fn starts_sound() { claim State {}.is_sound() }

// A new notebook starts empty, so a deleted one's tree can't be brought back either.
spec fn State.may_replace(self, before: State) -> Bool {
  every id: (Text, Text) {
    if @notebook(id) is some(now) {
      match before.notebook(id) {
        some(was) => now.may_replace(was)
        none => now.tree.epoch == 0 and now.tree.top is none
      }
    }
  }
}
