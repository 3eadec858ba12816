// The balanced tree. Each node has a key, which is held by just the devices at or below it.
//
// A node never changes. Whatever alters the devices below one, even just to rebalance, builds
// another with a new key. So a key has the same holders for as long as it's in the tree.
import server/store
import ./key { Key, KeyMaker }

// The app's own name for a device.
pub type Device = Text where 1 <= it.size <= 128

pub type Node = leaf(Leaf) | branch(Frozen<Branch>)

pub data Leaf { key: Key, device: Device }

pub type Branch {
  pub readonly key: Key,
  pub readonly taller: Node,
  pub readonly shorter: Node,
  height: Size,
  size: Size,
}
  // The tree is balanced: at every branch, the two sides differ by at most one level.
  claim @shorter.height() <= @taller.height() <= @shorter.height() + 1
  claim @height == @taller.height() + 1
  claim @size == @taller.size() + @shorter.size()
  // A branch is never older than what's below it.
  claim @taller.key().epoch <= @key.epoch and @shorter.key().epoch <= @key.epoch

pub Branch is store.Row

pub fn Node.key(self) -> Key {
  match self {
    :leaf(leaf) => leaf.key
    :branch(branch) => branch.key
  }
}

pub fn Node.height(self) -> Size {
  if self is :branch(branch) { branch.height } else { 0 }
}

// The number of devices.
pub fn Node.size(self) -> Size {
  if self is :branch(branch) { branch.size } else { 1 }
}

pub fn Node.has(self, device: Device) -> Bool {
  claim result == @includes(device)

  match self {
    :leaf(leaf) => leaf.device == device
    :branch(branch) => branch.taller.has(device) or branch.shorter.has(device)
  }
}

pub fn Node.own_key(self, device: Device) -> Key? {
  claim (result is not none) == @includes(device)
  claim if result is some(key) { @has_leaf(device, key) }

  match self {
    :leaf(leaf) => if leaf.device == device { leaf.key } else { none }
    :branch(branch) => branch.taller.own_key(device) else branch.shorter.own_key(device)
  }
}

pub fn Node.leaves(self) -> List<Leaf> {
  claim every device: Device {
    result.any(leaf => leaf.device == device) == @includes(device)
  }

  claim every leaf: Leaf { result.has(leaf) == @has_leaf(leaf.device, leaf.key) }
  claim every device: Device {
    result.count(leaf => leaf.device == device) == @leaves_of(device)
  }

  match self {
    :leaf(leaf) => [leaf]
    :branch(branch) => branch.taller.leaves() + branch.shorter.leaves()
  }
}

// Every key at or below this node.
pub fn Node.keys(self) -> List<Key> {
  claim every key: Key { result.has(key) == (@copies_of(key) > 0) }

  match self {
    :leaf(leaf) => [leaf.key]
    :branch(branch) => branch.taller.keys() + branch.shorter.keys() + [branch.key]
  }
}

// Between sides of one height, the emptier counts as shorter, so that joins fill it first.
fn Node.is_shorter_than(self, other: Node) -> Bool {
  @height() < other.height() or (@height() == other.height() and @size() < other.size())
}

fn new_leaf(device: Device, edit maker: KeyMaker) -> Node {
  :leaf(Leaf { key: maker.next(), device })
}

fn new_branch(a: Node, b: Node, edit maker: KeyMaker) -> Node {
  require -1 <= a.height() - b.height() <= 1
  require a.key().epoch <= maker.epoch and b.key().epoch <= maker.epoch

  (taller, shorter) = if a.is_shorter_than(b) { (b, a) } else { (a, b) }
  (height, size) = (taller.height() + 1, a.size() + b.size())
  :branch(Frozen.of(Branch { key: maker.next(), taller, shorter, height, size }))
}

// Makes one balanced tree of two. The devices have no order to keep, so this needs no rotations: a
// tree that's too short to pair with the other sinks down that one's shorter side until it fits.
pub fn merge(a: Node, b: Node, edit maker: KeyMaker) -> Node {
  require a.key().epoch <= maker.epoch and b.key().epoch <= maker.epoch
  decreases a.height() + b.height()

  claim is_made_from(result, a, b, old maker, maker)
  claim result.size() == a.size() + b.size()
  claim every device: Device, key: Key {
    if a.has_leaf(device, key) or b.has_leaf(device, key) { result.has_leaf(device, key) }
  }

  claim max(a.height(), b.height()) <= result.height() <= max(a.height(), b.height()) + 1
  claim if a.is_all_after(maker.epoch - 1) and b.is_all_after(maker.epoch - 1) {
    result.is_all_after(maker.epoch - 1)
  }

  claim if -1 <= a.height() - b.height() <= 1 { result.height() == max(a.height(), b.height()) + 1 }
  claim result.branches_after(maker.epoch - 1)
    <= a.branches_after(maker.epoch - 1)
      + b.branches_after(maker.epoch - 1)
      + max(1, max(a.height() - b.height(), b.height() - a.height()))

  // Sinking through branches that this batch has only just made replaces no more keys.
  claim if (a.is_all_after(maker.epoch - 1) and a.height() >= b.height())
      or (b.is_all_after(maker.epoch - 1) and b.height() >= a.height()) {
    result.branches_after(maker.epoch - 1)
      <= a.branches_after(maker.epoch - 1) + b.branches_after(maker.epoch - 1) + 1
  }

  claim every device: Device {
    result.leaves_of(device) == a.leaves_of(device) + b.leaves_of(device)
  }

  (high, low) = if a.is_shorter_than(b) { (b, a) } else { (a, b) }
  if high is :branch(top) and top.height > low.height() + 1 {
    lowered = merge(top.shorter, low, edit maker)
    return new_branch(top.taller, lowered, edit maker)
  }

  new_branch(high, low, edit maker)
}

// Builds a tree of new devices, as low as it can be.
pub fn build(devices: [Device], edit maker: KeyMaker) -> Node {
  require not devices.is_empty()
  decreases devices.size

  claim is_made_from(result, none, none, old maker, maker)
  claim result.size() == devices.size and result.is_all_after(maker.epoch - 1)
  claim every device: Device { result.leaves_of(device) == devices.count_of(device) }

  if devices.size == 1 { return new_leaf(devices[0], edit maker) }
  half = devices.size / 2
  first = build(devices[..half], edit maker)
  second = build(devices[half..], edit maker)
  merge(first, second, edit maker)
}

pub fn Node.has_any_of(self, devices: Set<Device>) -> Bool {
  claim result == (@leaves_in(devices) > 0)
  claim if not result {
    every device: Device { not (@includes(device) and devices.has(device)) }
  }

  match self {
    :leaf(leaf) => devices.has(leaf.device)
    :branch(branch) => branch.taller.has_any_of(devices) or branch.shorter.has_any_of(devices)
  }
}

// Merges what's left of two trees, either of which may be gone.
pub fn merge_remains(a: Node?, b: Node?, edit maker: KeyMaker) -> Node? {
  require if a is some(top) { top.key().epoch <= maker.epoch }
  require if b is some(top) { top.key().epoch <= maker.epoch }

  claim is_made_from(result, a, b, old maker, maker)

  first = a else return b
  second = b else return a
  merge(first, second, edit maker)
}

// Returns the tree without the `leaving` devices, or none if it's then empty. It rebuilds each
// branch above them once, however many of them share it.
//
// A device from `waiting` takes each leaf that's freed, since the keys above that one have to be
// replaced anyway.
pub fn Node.without(
  self,
  leaving: Set<Device>,
  edit waiting: List<Device>,
  edit maker: KeyMaker,
) -> Node? {
  require @key().epoch <= maker.epoch

  claim is_made_from(result, self, none, old maker, maker)
  claim every key: Key, device: Device {
    if key.epoch < maker.epoch and leaving.has(device) { not has_node(result, key, :above, device) }
  }

  claim every device: Device {
    staying = if leaving.has(device) { 0 } else { @leaves_of(device) }
    leaves_of(result, device) + waiting.count_of(device) == staying + (old waiting).count_of(device)
  }

  claim every device: Device, key: Key {
    if @has_leaf(device, key) and not leaving.has(device) { has_leaf(result, device, key) }
  }

  claim waiting.size == max(0, (old waiting).size - @leaves_in(leaving))
  claim (result?.size() else 0) + waiting.size == @size() - @leaves_in(leaving) + (old waiting).size
  claim if @leaves_in(leaving) == 0 { result == self }
  claim if @leaves_in(leaving) == 1 and (old waiting).is_empty() and @key().epoch < maker.epoch {
    match result {
      none => @height() == 0
      some(rest) => @height() - 1 <= rest.height() <= @height()
        and rest.branches_after(maker.epoch - 1) < @height()
    }
  }

  // Each level above a leaving device costs either a new branch or a level of the tree's height.
  claim if @key().epoch < maker.epoch {
    match result {
      none => @height() <= @levels_above(leaving)
      some(rest) => rest.height() <= @height()
        and rest.branches_after(maker.epoch - 1) + @height() - rest.height()
          <= @levels_above(leaving)
    }
  }

  if not @has_any_of(leaving) { return self }

  match self {
    :leaf(_) => new_leaf(try waiting.pop(), edit maker)
    :branch(branch) => {
      taller = branch.taller.without(leaving, edit waiting, edit maker)
      shorter = branch.shorter.without(leaving, edit waiting, edit maker)
      merge_remains(taller, shorter, edit maker)
    }
  }
}

// The terms that claims use.

pub spec fn Node.includes(self, device: Device) -> Bool {
  match self {
    :leaf(leaf) => leaf.device == device
    :branch(branch) => branch.taller.includes(device) or branch.shorter.includes(device)
  }
}

// Whether this is the device's own key.
pub spec fn Node.has_leaf(self, device: Device, key: Key) -> Bool {
  claim if result { @has_node(key, :above, device) }

  match self {
    :leaf(leaf) => leaf.device == device and leaf.key == key
    :branch(branch) => branch.taller.has_leaf(device, key) or branch.shorter.has_leaf(device, key)
  }
}

// Whether this is a key that's above other keys.
pub spec fn Node.has_branch(self, key: Key) -> Bool {
  claim if result { @copies_of(key) > 0 }

  :branch(branch) = self else return false
  branch.key == key or branch.taller.has_branch(key) or branch.shorter.has_branch(key)
}

// Whether a branch has this key, and has the key `side` directly below it.
pub spec fn Node.has_side(self, key: Key, side: Key) -> Bool {
  claim if result { key.epoch <= @key().epoch and @copies_of(side) > 0 }

  :branch(branch) = self else return false
  (branch.key == key and (branch.taller.key() == side or branch.shorter.key() == side))
    or branch.taller.has_side(key, side)
    or branch.shorter.has_side(key, side)
}

pub spec fn Node.leaves_of(self, device: Device) -> Int {
  claim result >= 0 and (result > 0) == @includes(device)

  match self {
    :leaf(leaf) => if leaf.device == device { 1 } else { 0 }
    :branch(branch) => branch.taller.leaves_of(device) + branch.shorter.leaves_of(device)
  }
}

pub spec fn Node.leaves_in(self, devices: Set<Device>) -> Int {
  claim result >= 0

  match self {
    :leaf(leaf) => if devices.has(leaf.device) { 1 } else { 0 }
    :branch(branch) => branch.taller.leaves_in(devices) + branch.shorter.leaves_in(devices)
  }
}

// How many branches have a key that's newer than epoch `since`.
pub spec fn Node.branches_after(self, since: Int) -> Int {
  claim 0 <= result < @size()

  :branch(branch) = self else return 0
  below = branch.taller.branches_after(since) + branch.shorter.branches_after(since)
  if branch.key.epoch <= since { 0 } else { 1 + below }
}

// Whether every branch does.
pub spec fn Node.is_all_after(self, since: Int) -> Bool { @branches_after(since) == @size() - 1 }

// How many branches have a key that at least one of the devices holds.
pub spec fn Node.branches_above(self, devices: Set<Device>) -> Int {
  claim result >= 0

  :branch(branch) = self else return 0
  if @leaves_in(devices) == 0 { return 0 }
  1 + branch.taller.branches_above(devices) + branch.shorter.branches_above(devices)
}

// The levels on the ways down to the devices, counting once what they share. A branch stands for
// two levels if a way goes on to a side that's two below it.
pub spec fn Node.levels_above(self, devices: Set<Device>) -> Int {
  claim 0 <= result <= 2 * @branches_above(devices)
  claim result <= @leaves_in(devices) * @height()

  :branch(branch) = self else return 0
  if @leaves_in(devices) == 0 { return 0 }
  lowest = if branch.shorter.leaves_in(devices) > 0 { branch.shorter } else { branch.taller }
  @height()
    - lowest.height()
    + branch.taller.levels_above(devices)
    + branch.shorter.levels_above(devices)
}

// How many nodes have this key.
pub spec fn Node.copies_of(self, key: Key) -> Int {
  claim result >= 0
  claim if key.epoch > @key().epoch { result == 0 }

  here = if @key() == key { 1 } else { 0 }
  :branch(branch) = self else return here
  here + branch.taller.copies_of(key) + branch.shorter.copies_of(key)
}

// A device holds the keys of just the nodes that are above it, which include its own leaf.
pub type Position = above | not_above

// Whether a node has this key, and is in that position to the device.
pub spec fn Node.has_node(self, key: Key, position: Position, device: Device) -> Bool {
  claim if result { @copies_of(key) > 0 }
  claim if result and position is :above { @includes(device) }

  if @key() == key and @includes(device) == (position is :above) { return true }
  :branch(branch) = self else return false
  branch.taller.has_node(key, position, device) or branch.shorter.has_node(key, position, device)
}

pub spec fn leaves_of(tree: Node?, device: Device) -> Int { tree?.leaves_of(device) else 0 }

pub spec fn has_leaf(tree: Node?, device: Device, key: Key) -> Bool {
  tree is some(top) and top.has_leaf(device, key)
}

pub spec fn has_side(tree: Node?, key: Key, side: Key) -> Bool {
  tree is some(top) and top.has_side(key, side)
}

pub spec fn copies_of(tree: Node?, key: Key) -> Int { tree?.copies_of(key) else 0 }

pub spec fn has_node(tree: Node?, key: Key, position: Position, device: Device) -> Bool {
  tree is some(top) and top.has_node(key, position, device)
}

// Each node of `tree` either has a key that the maker handed out between `before` and `after`, or
// is one of `a`'s or `b`'s, with the same sides and devices below it. No key is used twice.
pub spec fn is_made_from(
  tree: Node?,
  a: Node?,
  b: Node?,
  before: KeyMaker,
  after: KeyMaker,
) -> Bool {
  after.epoch == before.epoch
    and after.made >= before.made
    and (tree is none or (tree is some(top) and top.key().epoch <= after.epoch))
    and every key: Key {
      is_new = key.epoch == after.epoch and before.made < key.serial <= after.made
      copies_of(tree, key) <= copies_of(a, key) + copies_of(b, key) + if is_new { 1 } else { 0 }
    }
    and every key: Key, position: Position, device: Device {
      if key.epoch < after.epoch and has_node(tree, key, position, device) {
        has_node(a, key, position, device) or has_node(b, key, position, device)
      }
    }
    and every key: Key, side: Key {
      if key.epoch < after.epoch and has_side(tree, key, side) {
        has_side(a, key, side) or has_side(b, key, side)
      }
    }
}

// A device either holds a key of the tree or lacks it, and not both if the key is on one node.
pub proof fn holds_or_lacks(tree: Node?) {
  decreases (tree?.height() else 0)

  claim every key: Key, device: Device {
    (holds, lacks) = (has_node(tree, key, :above, device), has_node(tree, key, :not_above, device))
    copies = copies_of(tree, key)
    (copies > 0) == (holds or lacks) and (copies > 1 or not (holds and lacks))
  }

  if tree is some(:branch(branch)) {
    holds_or_lacks(branch.taller)
    holds_or_lacks(branch.shorter)
  }
}

// Each key is a branch's or a device's own. So a plan's `new_keys` and `device_keys` between them
// have every new key, and none is in both.
pub proof fn is_branch_or_leaf(tree: Node, key: Key) {
  spec is_own = any device: Device { tree.has_leaf(device, key) }
  claim (tree.copies_of(key) > 0) == (tree.has_branch(key) or is_own)
  claim if tree.has_branch(key) and is_own { tree.copies_of(key) > 1 }

  match tree {
    :leaf(leaf) => { prove tree.has_leaf(leaf.device, leaf.key) }
    :branch(branch) => {
      is_branch_or_leaf(branch.taller, key)
      is_branch_or_leaf(branch.shorter, key)
    }
  }
}

// A device that's on one leaf has just one own key.
pub proof fn has_one_own_key(tree: Node, device: Device) {
  claim if tree.includes(device) {
    any key: Key { tree.has_leaf(device, key) }
  }

  claim every a: Key, b: Key {
    if tree.leaves_of(device) <= 1 and tree.has_leaf(device, a) and tree.has_leaf(device, b) {
      a == b
    }
  }

  match tree {
    :leaf(leaf) => { prove tree.has_leaf(leaf.device, leaf.key) }
    :branch(branch) => {
      has_one_own_key(branch.taller, device)
      has_one_own_key(branch.shorter, device)
    }
  }
}

// No other device holds a device's own key.
pub proof fn own_key_is_private(tree: Node, device: Device, key: Key) {
  claim every other: Device {
    if tree.has_leaf(device, key) and tree.has_node(key, :above, other) {
      other == device or tree.copies_of(key) > 1
    }
  }

  if tree is :branch(branch) {
    own_key_is_private(branch.taller, device, key)
    own_key_is_private(branch.shorter, device, key)
  }
}

// The leaves of a set of devices can be counted one device at a time.
pub proof fn leaves_add_up(tree: Node, devices: Set<Device>) {
  claim tree.leaves_in(devices) == devices.keys().sum(device => tree.leaves_of(device))

  if tree is :branch(branch) {
    leaves_add_up(branch.taller, devices)
    leaves_add_up(branch.shorter, devices)
  }
}

// The fewest devices that a balanced tree of this height can have, which is a Fibonacci number.
spec fn fewest_devices(height: Int) -> Int {
  claim result >= 1

  if height <= 0 { 1 } else { fewest_devices(height - 1) + fewest_devices(height - 2) }
}

proof fn has_enough_devices(tree: Node) {
  claim every height in 0..=tree.height() { tree.size() >= fewest_devices(height) }

  if tree is :branch(branch) {
    has_enough_devices(branch.taller)
    has_enough_devices(branch.shorter)
  }
}

// A tree of hundreds of devices has at most 13 levels of branches, and one of 5,000 has 17.
pub proof fn is_low(tree: Node) {
  claim if tree.size() < 987 { tree.height() <= 13 }
  claim if tree.size() <= 5_000 { tree.height() <= 17 }

  has_enough_devices(tree)
  prove fewest_devices(14) == 987 and fewest_devices(18) > 5_000
}
