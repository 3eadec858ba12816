// A notebook's keys, and the batches that change them.
import server/store
import ./key { Epoch, Key, KeyMaker }
import ./node { Device, Leaf, Node }

// `top` is none while the notebook has no devices.
pub type KeyTree { pub readonly epoch: Epoch = 0, pub readonly top: Node? = none }
  claim if @top is some(top) { top.key().epoch <= @epoch }

pub KeyTree is store.Row

pub fn KeyTree.new() -> KeyTree {
  claim result.is_sound()

  KeyTree {}
}

pub fn KeyTree.size(self) -> Size { @top?.size() else 0 }

pub fn KeyTree.leaves(self) -> List<Leaf> { @top?.leaves() else [] }

pub fn KeyTree.devices(self) -> List<Device> {
  claim every device: Device { result.has(device) == @includes(device) }

  @leaves().map(leaf => leaf.device)
}

// Returns none if the device isn't in the tree.
pub fn KeyTree.own_key(self, device: Device) -> Key? { @top?.own_key(device) }

// Every device's at once, since `own_key` searches the whole tree.
pub fn KeyTree.own_keys(self) -> Map<Device, Key> {
  claim every device: Device { result.has(device) == @includes(device) }
  claim every device, label in result { @is_own_key(device, label) }

  Map.of(@leaves(), leaf => (leaf.device, leaf.key))
}

// The key that locks the notes. It's kept above the tree, because a removal can leave an old key at
// the top, and the notebook's has to be new in every epoch.
pub fn KeyTree.notebook_key(self) -> Key? {
  if @top is none { none } else { key.notebook_key(@epoch) }
}

// Every key that's in use.
pub fn KeyTree.keys(self) -> List<Key> {
  top = @top else return []
  top.keys() + [key.notebook_key(@epoch)]
}

// Runs one batch. A device that's in both `leaving` and `joining` starts afresh, with a new key of
// its own.
pub fn KeyTree.after_batch(self, leaving: Set<Device>, joining: [Device]) -> KeyTree {
  claim if @is_sound() { result.follows(self, leaving) }
  claim if @is_sound() and @can_admit(leaving, joining) { result.is_sound() }
  claim result.keeps_own_keys(self, leaving)
  claim result.keeps_sides(self)
  claim result.epoch == @epoch + 1
  claim result.size() == @size() - (@top?.leaves_in(leaving) else 0) + joining.size

  // Just the devices that are named leave and join.
  claim every device: Device {
    result.includes(device)
      == ((@includes(device) and not leaving.has(device)) or joining.has(device))
  }

  claim result.makes_few_keys(self, leaving, joining.size)

  epoch = @epoch + 1
  var maker = KeyMaker { epoch }, waiting = copy joining
  kept = if @top is some(top) { top.without(leaving, edit waiting, edit maker) } else { none }
  added: Node? = if waiting.is_empty() { none } else { node.build(waiting, edit maker) }
  after = KeyTree { epoch, top: node.merge_remains(kept, added, edit maker) }

  proof node.holds_or_lacks(@top)
  proof node.holds_or_lacks(after.top)
  after
}

// The terms that claims use.

pub spec fn KeyTree.includes(self, device: Device) -> Bool {
  @top is some(top) and top.includes(device)
}

// Whether this is the notebook key, or a key of the tree.
pub spec fn KeyTree.uses(self, label: Key) -> Bool {
  node.copies_of(@top, label) > 0
    or (@top is not none and label.epoch == @epoch and label.serial == 0)
}

// A device holds the notebook key, and the keys from its leaf up to the top.
pub spec fn KeyTree.gives(self, device: Device, label: Key) -> Bool {
  node.has_node(@top, label, :above, device)
    or (@includes(device) and label.epoch == @epoch and label.serial == 0)
}

// Whether this is the device's own key, which the app agreed on with it when it joined.
pub spec fn KeyTree.is_own_key(self, device: Device, label: Key) -> Bool {
  node.has_leaf(@top, device, label)
}

// Whether this is a key that the app makes and delivers: a branch's, or the notebook key.
pub spec fn KeyTree.is_delivered_key(self, label: Key) -> Bool {
  @top is some(top) and (top.has_branch(label) or (label.epoch == @epoch and label.serial == 0))
}

// No device is on two leaves, no label is on two nodes, and no node has a notebook key's label.
pub spec fn KeyTree.is_sound(self) -> Bool {
  (every device: Device { node.leaves_of(@top, device) <= 1 }) and every label: Key {
    node.copies_of(@top, label) <= if label.serial == 0 { 0 } else { 1 }
  }
}

// No device joins twice, or joins while it's staying.
pub spec fn KeyTree.can_admit(self, leaving: Set<Device>, joining: [Device]) -> Bool {
  every device: Device {
    joining.count_of(device) <= if @includes(device) and not leaving.has(device) { 0 } else { 1 }
  }
}

// What a batch that removes `leaving` may do with the keys from before it.
pub spec fn KeyTree.follows(self, before: KeyTree, leaving: Set<Device>) -> Bool {
  @epoch == before.epoch + 1 and every label: Key, device: Device {
    if @uses(label) and label.epoch <= before.epoch {
      // No retired key comes back.
      before.uses(label)
        // A key that's kept has the same holders, so no new device learns an old key.
        and @gives(device, label) == before.gives(device, label)
        // No key is kept if a leaving device held it.
        and not (leaving.has(device) and before.gives(device, label))
    }
  }
}

// Every device that stays has the same own key as before. It couldn't be sent another while it's
// offline, and every catch-up can start from this one.
pub spec fn KeyTree.keeps_own_keys(self, before: KeyTree, leaving: Set<Device>) -> Bool {
  every device: Device, label: Key {
    if before.is_own_key(device, label) and not leaving.has(device) { @is_own_key(device, label) }
  }
}

// A key that's kept has the same keys directly below it. It's only ever delivered under those, by
// the batch that made it.
pub spec fn KeyTree.keeps_sides(self, before: KeyTree) -> Bool {
  every label: Key, side: Key {
    if label.epoch <= before.epoch and node.has_side(@top, label, side) {
      node.has_side(before.top, label, side)
    }
  }
}

// A batch makes no more new branches than its changes call for.
pub spec fn KeyTree.makes_few_keys(
  self,
  before: KeyTree,
  leaving: Set<Device>,
  joins: Int,
) -> Bool {
  top = @top else return true
  made = top.branches_after(before.epoch)
  was = before.top else return made < joins

  // Removing one device makes fewer new branches than the tree had levels. With the notebook key,
  // that's at most one new key for each level.
  if was.leaves_in(leaving) == 1 and joins == 0 and made >= was.height() { return false }

  // A join that takes a freed leaf costs nothing. The others cost one each, and share one way up.
  unplaced = joins - was.leaves_in(leaving)
  for_joins = if unplaced > 0 { unplaced + max(0, was.height() - 1) } else { 0 }

  // Removals cost at most one for each level of each device, and however many there are, at most
  // two for each branch whose key one of them knew.
  for_removals = min(was.leaves_in(leaving) * was.height(), 2 * was.branches_above(leaving))
  made <= for_removals + for_joins
}

// Each member has one own key, which nobody else holds.
pub proof fn own_keys_are_private(tree: KeyTree) {
  require tree.is_sound()

  claim every device: Device, label: Key {
    tree.is_own_key(device, label) == (tree.own_key(device) == label)
  } by {
    if tree.top is some(top) { node.has_one_own_key(top, device) }
  }

  claim every device: Device, other: Device, label: Key {
    if tree.is_own_key(device, label) and tree.gives(other, label) { other == device }
  } by {
    if tree.top is some(top) { node.own_key_is_private(top, device, label) }
  }
}
