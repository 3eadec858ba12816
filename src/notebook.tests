import ./trees { numbered, tree_of }

// Its devices are d0, d1 and so on.
fn notebook_of(count: Int) -> Notebook { Notebook { name: "Recipes", tree: tree_of(count) } }

test "changes gather in the queue, and leave the tree alone" {
  queued =
    notebook_of(3).with_removals_and_joins(["d0"], ["a"]).with_removals_and_joins(["d1"], ["b"])
  expect queued.leaving.keys() == ["d0", "d1"] and queued.joining.keys() == ["a", "b"]
  expect queued.tree == tree_of(3)
}

test "a removal that's asked for twice is queued once" {
  queued =
    notebook_of(3).with_removals_and_joins(["d0", "d0"], []).with_removals_and_joins(["d0"], [])
  expect queued.leaving.keys() == ["d0"]
}

test "a removal cancels a queued join" {
  queued = notebook_of(3).with_removals_and_joins([], ["a"]).with_removals_and_joins(["a", "a"], [])
  expect queued.leaving.is_empty() and queued.joining.is_empty()
}

test "a device that joins again still loses its old keys" {
  again = notebook_of(3).with_removals_and_joins(["d0"], ["d0"])
  expect again.leaving.has("d0") and again.joining.has("d0")

  canceled = again.with_removals_and_joins(["d0"], [])
  expect canceled.leaving.has("d0") and canceled.joining.is_empty()
}

test "a stranger can't be removed, and a member can't join" {
  notebook = notebook_of(3).with_removals_and_joins([], ["a"])
  expect notebook.with_removals_and_joins(["d0", "d3"], []) fails :not_a_member(1)
  expect notebook.with_removals_and_joins([], ["b", each("d0", "a", "b")]) fails :already_a_member(
    1
  )
}

test "queued changes count toward the limit of 5,000 devices" {
  full = notebook_of(4_000).with_removals_and_joins([], numbered(4_000, 5_000))
  expect full.with_removals_and_joins([], ["a"]) fails :too_many_devices
  expect full.with_removals_and_joins([each("d0", "d4999")], ["a"]).joining.has("a")
}

test "a notebook doesn't grow as devices come, are shared with and go" {
  var notebook = notebook_of(3)
  for guest in numbered(3, 100) {
    notebook =
      notebook.with_removals_and_joins([], [guest]).with_shares([Share { device: guest, from: 1 }])
    notebook = notebook.after_batch().with_removals_and_joins([guest], []).after_batch()
  }

  // It stores only its name, and a tree of three devices.
  expect notebook == Notebook { name: "Recipes", tree: notebook.tree } and notebook.tree.size() == 3
}
