// Helpers for the tests that need a tree that has been through some batches.
import ./key { Key }
import ./key_tree { KeyTree }
import ./node { Device, Node }

pub fn numbered(from: Int, to: Int) -> List<Device> {
  List.filled_by(to - from, i => "d{from + i}")
}

// The tree after one batch, in which `count` devices join.
pub fn tree_of(count: Int) -> KeyTree { KeyTree().after_batch(Set(), numbered(0, count)) }

// There are few names, so that devices often leave and come back.
pub type Number = Int where 0 <= it < 40
pub data Draw { leaving: List<Number>, joining: List<Number> }

pub data Batch { leaving: Set<Device>, joining: List<Device> }

// Keeps the parts of a draw that can happen to a notebook with these members.
pub fn Draw.batch_for(self, members: Set<Device>) -> Batch {
  var batch = Batch { leaving: Set(), joining: [] }
  for number in @leaving {
    if members.has("d{number}") { batch.leaving.add("d{number}") }
  }

  for number in @joining {
    device: Device = "d{number}"
    if batch.leaving.has(device) or not members.has(device) { batch.joining.push_unique(device) }
  }

  batch
}

pub fn members_of(tree: KeyTree) -> Set<Device> { Set.of(tree.devices()) }

// Each key of the tree, with the devices below it.
pub fn holders_of(tree: KeyTree) -> Map<Key, Set<Device>> {
  var holders = Map<Key, Set<Device>>()
  if tree.top is some(top) { add_holders(top, edit holders) }
  holders
}

fn add_holders(below: Node, edit holders: Map<Key, Set<Device>>) {
  expect not holders.has(below.key())  // No label is on two nodes.
  holders[below.key()] = Set.of(below.leaves().map(leaf => leaf.device))
  if below is :branch(branch) {
    add_holders(branch.taller, edit holders)
    add_holders(branch.shorter, edit holders)
  }
}
