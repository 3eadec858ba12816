import ./trees { Draw, Number, holders_of, members_of, numbered, tree_of }

// How many keys of the tree its last batch made.
fn new_key_count(tree: KeyTree) -> Int {
  holders_of(tree).count((label, _) => label.epoch == tree.epoch)
}

test "a batch changes just the devices that it names, and who holds a key never changes" (
  start: Number,
  draws: List<Draw>,
) {
  var tree = tree_of(start), members = Set.of(numbered(0, start))
  for draw in draws {
    batch = draw.batch_for(members)
    before = holders_of(tree)
    tree = tree.after_batch(batch.leaving, batch.joining)
    members = members.difference(batch.leaving).union(Set.of(batch.joining))
    expect members_of(tree) == members and tree.size() == members.size

    for label, holders in holders_of(tree) {
      if label.epoch < tree.epoch {
        expect before.get(label) == holders and not holders.has_any(batch.leaving)
      }
    }
  }
}

test "removing any one of 500 devices makes at most 8 keys in the tree" {
  tree = tree_of(500)
  for device in numbered(0, 500) {
    expect new_key_count(tree.after_batch(Set.of([device]), [])) <= 8
  }
}

test "a key that several removed devices share is replaced once" {
  // These two are in different halves of the same four, so 5 of the keys above them are shared.
  // Each one's neighbor moves up, and needs no new key.
  expect new_key_count(tree_of(64).after_batch(Set.of(["d0", "d2"]), [])) == 5
}

test "a joining device takes the leaf of one that leaves" {
  // That's its own key, and the 6 above it.
  expect new_key_count(tree_of(64).after_batch(Set.of(["d9"]), ["new"])) == 7
}

test "the tree gets lower as it empties" {
  // Each survivor is twice as far along as the last, which would leave a chain.
  survivors = Set<Device>.of(["d0", "d1", "d2", "d4", "d8", "d16", "d32", "d64", "d128", "d256"])
  tree = tree_of(512).after_batch(Set.of(numbered(0, 512)).difference(survivors), [])
  expect members_of(tree) == survivors and tree.top?.height() == 4
}

test "a notebook has a key only while it has devices" {
  emptied = tree_of(3).after_batch(Set.of(numbered(0, 3)), [])
  expect emptied.notebook_key() is none and emptied.size() == 0
  expect emptied.after_batch(Set(), ["d0"]).notebook_key()?.label() == "k3.0"
}
