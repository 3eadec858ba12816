// These tests break each rule in `State.rules` on purpose. The routes never do, so nothing else
// would notice if a rule were weakened or removed.

// Returns whether the rules let `user_id` make this edit, starting from a State in which Ann has
// one notebook.
fn is_allowed(user_id: Str, make_edit: fn(edit State)) -> Bool {
  var before = State {}
  add_notebook(edit before, "ann", 0)
  var after = copy before, tx = saved_state.fake_tx(user_id, Moment.epoch())
  make_edit(edit after)
  saved_state.run_rules(before, after, edit tx)
  tx.broken_rule is none
}

fn add_notebook(edit state: State, owner: Str, number: Int) {
  state.notebooks.put((owner, "{number}"), Private(owner, Notebook("Recipes")))
}

test "an account can change only its own notebooks" {
  expect is_allowed("ann", state => state.notebooks.remove(("ann", "0")))
  expect not is_allowed("bo", state => state.notebooks.remove(("ann", "0")))
  expect not is_allowed("bo", state => add_notebook(edit state, "ann", 1))
}

test "a notebook belongs to the account that made it" {
  notebook = Private("ann", Notebook("Recipes"))
  expect not is_allowed("bo", state => state.notebooks.insert(("bo", "1"), notebook))
}

test "an account has at most 10,000 notebooks" {
  expect is_allowed("ann", state => for i in 1..10_000 { add_notebook(edit state, "ann", i) })
  expect not is_allowed("ann", state => for i in 1..10_001 { add_notebook(edit state, "ann", i) })
}

test "a removed account's notebooks are deleted, and nobody else's are" {
  var state = State {}, tx = saved_state.fake_tx("ann", Moment.epoch())
  for owner in ["ann", "bo"] { add_notebook(edit state, owner, 0) }
  state.remove_member(edit tx, "ann")
  expect state.notebooks.size() == 1 and state.notebooks.has(("bo", "0"))
}
