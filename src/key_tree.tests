import random
import ./trees { Draw, Number, holders_of, members_of, numbered, tree_of }

// How many keys of the tree its last batch made.
fn new_key_count(tree: KeyTree) -> Int {
  holders_of(tree).count((label, _) => label.epoch == tree.epoch)
}

test "a batch changes just the devices that it names, and who holds a key never changes" (
  start: Number,
  draws: List<Draw>,
) {
  var tree = tree_of(start), members = Set.of(numbered(0, start))
  for draw in draws {
    batch = draw.batch_for(members)
    before = holders_of(tree)
    tree = tree.after_batch(batch.leaving, batch.joining)
    members = members.difference(batch.leaving).union(Set.of(batch.joining))
    expect members_of(tree) == members and tree.size() == members.size

    for label, holders in holders_of(tree) {
      if label.epoch < tree.epoch {
        expect before.get(label) == holders and not holders.has_any(batch.leaving)
      }
    }
  }
}

test "removing any one of 500 devices makes at most 8 keys in the tree" {
  tree = tree_of(500)
  for device in numbered(0, 500) {
    expect new_key_count(tree.after_batch(Set.of([device]), [])) <= 8
  }
}

test "a key that several removed devices share is replaced once" {
  // These two are in different halves of the same four, so 5 of the keys above them are shared.
  // Each one's neighbor moves up, and needs no new key.
  expect new_key_count(tree_of(64).after_batch(Set.of(["d0", "d2"]), [])) == 5
}

test "a joining device takes the leaf of one that leaves" {
  // That's its own key, and the 6 above it.
  expect new_key_count(tree_of(64).after_batch(Set.of(["d9"]), ["new"])) == 7
}

test "joins make two keys each, and share one way up the tree" {
  // These counts include the new devices' own keys.
  expect new_key_count(tree_of(63).after_batch(Set(), ["new"])) == 1 + 6
  expect new_key_count(tree_of(64).after_batch(Set(), numbered(64, 84))) == 20 + 20
  expect new_key_count(tree_of(4).after_batch(Set(), numbered(4, 504))) == 500 + 500
}

test "removing a whole side of the tree replaces nothing on the other" {
  expect new_key_count(tree_of(512).after_batch(Set.of(numbered(0, 256)), [])) == 0
  expect new_key_count(tree_of(512).after_batch(Set.of(numbered(0, 128)), [])) == 1
}

// Unlike the claims, this goes by who holds each key, and it also counts the keys that retire.
test "a batch among hundreds of devices leaves alone what its changes don't call for" (seed: Int) {
  var rng = random.new(seed), tree = tree_of(300), next = 300
  for _ in 0..12 {
    members = tree.devices()
    leaving =
      Set.of(List.filled_by(rng.below(1 << rng.below(7)), _ => members[rng.below(members.size)]))
    joining = numbered(next, next + rng.below(1 << rng.below(7)))
    next += joining.size
    (before, levels) = (holders_of(tree), tree.top?.height() else 0)
    tree = tree.after_batch(leaving, joining)
    after = holders_of(tree)

    known = before.count((_, holders) => holders.size > 1 and holders.has_any(leaving))
    unplaced = max(0, joining.size - leaving.size)
    for_joins = if unplaced > 0 { levels - 1 } else { 0 }
    made = after.count((label, holders) => label.epoch == tree.epoch and holders.size > 1)
    expect made <= min(leaving.size * levels, 2 * known) + unplaced + for_joins

    needless =
      before.count((label, holders) => not after.has(label) and not holders.has_any(leaving))
    expect needless <= known + leaving.size + for_joins
  }
}

test "the tree gets lower as it empties" {
  // Each survivor is twice as far along as the last, which would leave a chain.
  survivors = Set<Device>.of(["d0", "d1", "d2", "d4", "d8", "d16", "d32", "d64", "d128", "d256"])
  tree = tree_of(512).after_batch(Set.of(numbered(0, 512)).difference(survivors), [])
  expect members_of(tree) == survivors and tree.top?.height() == 4
}

test "a notebook has a key only while it has devices" {
  emptied = tree_of(3).after_batch(Set.of(numbered(0, 3)), [])
  expect emptied.notebook_key() is none and emptied.size() == 0
  expect emptied.after_batch(Set(), ["d0"]).notebook_key()?.label() == "k3.0"
}
