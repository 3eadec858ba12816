// The balanced tree. Each node has a key, which is held by just the devices at or below it.
//
// A node never changes. Whatever alters the devices below one, even just to rebalance, builds
// another with a new key. So a key has the same holders for as long as it's in the tree.
import server/store
import ./key { Key, KeyMaker }

// The app's own name for a device.
pub type Device = Text where 1 <= it.size <= 128

pub type Node = leaf(Leaf) | branch(Frozen<Branch>)

pub data Leaf { key: Key, device: Device }

pub type Branch {
  pub readonly key: Key,
  pub readonly taller: Node,
  pub readonly shorter: Node,
  height: Size,
  size: Size,
}
  // The tree is balanced: at every branch, the two sides differ by at most one level.
  claim @shorter.height() <= @taller.height() <= @shorter.height() + 1
  claim @height == @taller.height() + 1
  claim @size == @taller.size() + @shorter.size()

pub Branch is store.Row

pub fn Node.key(self) -> Key {
  match self {
    :leaf(leaf) => leaf.key
    :branch(branch) => branch.key
  }
}

pub fn Node.height(self) -> Size {
  if self is :branch(branch) { branch.height } else { 0 }
}

// The number of devices.
pub fn Node.size(self) -> Size {
  if self is :branch(branch) { branch.size } else { 1 }
}

pub fn Node.has(self, device: Device) -> Bool {
  claim result == @includes(device)

  match self {
    :leaf(leaf) => leaf.device == device
    :branch(branch) => branch.taller.has(device) or branch.shorter.has(device)
  }
}

pub fn Node.leaves(self) -> List<Leaf> {
  match self {
    :leaf(leaf) => [leaf]
    :branch(branch) => branch.taller.leaves() + branch.shorter.leaves()
  }
}

// Every key at or below this node.
pub fn Node.keys(self) -> List<Key> {
  match self {
    :leaf(leaf) => [leaf.key]
    :branch(branch) => branch.taller.keys() + branch.shorter.keys() + [branch.key]
  }
}

// Between sides of one height, the emptier counts as shorter, so that joins fill it first.
fn Node.is_shorter_than(self, other: Node) -> Bool {
  @height() < other.height() or (@height() == other.height() and @size() < other.size())
}

fn new_leaf(device: Device, edit maker: KeyMaker) -> Node {
  :leaf(Leaf { key: maker.next(), device })
}

fn new_branch(a: Node, b: Node, edit maker: KeyMaker) -> Node {
  require -1 <= a.height() - b.height() <= 1

  (taller, shorter) = if a.is_shorter_than(b) { (b, a) } else { (a, b) }
  (height, size) = (taller.height() + 1, a.size() + b.size())
  :branch(Frozen.of(Branch { key: maker.next(), taller, shorter, height, size }))
}

// Makes one balanced tree of two. The devices have no order to keep, so this needs no rotations: a
// tree that's too short to pair with the other sinks down that one's shorter side until it fits.
pub fn merge(a: Node, b: Node, edit maker: KeyMaker) -> Node {
  decreases a.height() + b.height()

  claim max(a.height(), b.height()) <= result.height() <= max(a.height(), b.height()) + 1
  claim every device: Device {
    result.includes(device) == (a.includes(device) or b.includes(device))
  }

  (high, low) = if a.is_shorter_than(b) { (b, a) } else { (a, b) }
  if high is :branch(top) and top.height > low.height() + 1 {
    lowered = merge(top.shorter, low, edit maker)
    return new_branch(top.taller, lowered, edit maker)
  }

  new_branch(high, low, edit maker)
}

// Builds a tree of new devices, as low as it can be.
pub fn build(devices: [Device], edit maker: KeyMaker) -> Node {
  require not devices.is_empty()
  decreases devices.size

  claim every device: Device { result.includes(device) == devices.has(device) }

  if devices.size == 1 { return new_leaf(devices[0], edit maker) }
  half = devices.size / 2
  first = build(devices[..half], edit maker)
  second = build(devices[half..], edit maker)
  merge(first, second, edit maker)
}

pub fn Node.has_any_of(self, devices: Set<Device>) -> Bool {
  claim result == (@leaves_in(devices) > 0)
  claim if not result {
    every device: Device { not (@includes(device) and devices.has(device)) }
  }

  match self {
    :leaf(leaf) => devices.has(leaf.device)
    :branch(branch) => branch.taller.has_any_of(devices) or branch.shorter.has_any_of(devices)
  }
}

// Merges what's left of two trees, either of which may be gone.
pub fn merge_remains(a: Node?, b: Node?, edit maker: KeyMaker) -> Node? {
  first = a else return b
  second = b else return a
  merge(first, second, edit maker)
}

// Returns the tree without the `leaving` devices, or none if it's then empty. It rebuilds each
// branch above them once, however many of them share it.
//
// A device from `waiting` takes each leaf that's freed, since the keys above that one have to be
// replaced anyway.
pub fn Node.without(
  self,
  leaving: Set<Device>,
  edit waiting: List<Device>,
  edit maker: KeyMaker,
) -> Node? {
  claim every device: Device {
    (result?.includes(device) == true or waiting.has(device))
      == ((@includes(device) and not leaving.has(device)) or (old waiting).has(device))
  }

  if not @has_any_of(leaving) { return self }

  match self {
    :leaf(_) => new_leaf(try waiting.pop(), edit maker)
    :branch(branch) => {
      taller = branch.taller.without(leaving, edit waiting, edit maker)
      shorter = branch.shorter.without(leaving, edit waiting, edit maker)
      merge_remains(taller, shorter, edit maker)
    }
  }
}

// The terms that claims use.

pub spec fn Node.includes(self, device: Device) -> Bool {
  match self {
    :leaf(leaf) => leaf.device == device
    :branch(branch) => branch.taller.includes(device) or branch.shorter.includes(device)
  }
}

pub spec fn Node.leaves_in(self, devices: Set<Device>) -> Int {
  claim result >= 0

  match self {
    :leaf(leaf) => if devices.has(leaf.device) { 1 } else { 0 }
    :branch(branch) => branch.taller.leaves_in(devices) + branch.shorter.leaves_in(devices)
  }
}

// The fewest devices that a balanced tree of this height can have, which is a Fibonacci number.
spec fn fewest_devices(height: Int) -> Int {
  claim result >= 1

  if height <= 0 { 1 } else { fewest_devices(height - 1) + fewest_devices(height - 2) }
}

proof fn has_enough_devices(tree: Node) {
  claim every height in 0..=tree.height() { tree.size() >= fewest_devices(height) }

  if tree is :branch(branch) {
    has_enough_devices(branch.taller)
    has_enough_devices(branch.shorter)
  }
}

// A tree of hundreds of devices has at most 13 levels of branches, and one of 5,000 has 17.
pub proof fn is_low(tree: Node) {
  claim if tree.size() < 987 { tree.height() <= 13 }
  claim if tree.size() <= 5_000 { tree.height() <= 17 }

  has_enough_devices(tree)
  prove fewest_devices(14) == 987 and fewest_devices(18) > 5_000
}
