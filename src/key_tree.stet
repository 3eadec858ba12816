// A notebook's keys, and the batches that change them.
import server/store
import ./key { Epoch, Key, KeyMaker }
import ./node { Device, Leaf, Node }

// `top` is none while the notebook has no devices.
pub type KeyTree { pub readonly epoch: Epoch = 0, pub readonly top: Node? = none }
pub KeyTree is store.Row

pub fn KeyTree.new() -> KeyTree { KeyTree {} }

pub fn KeyTree.size(self) -> Size { @top?.size() else 0 }

pub fn KeyTree.leaves(self) -> List<Leaf> { @top?.leaves() else [] }

pub fn KeyTree.devices(self) -> List<Device> { @leaves().map(leaf => leaf.device) }

// The key that locks the notes. It's kept above the tree, because a removal can leave an old key at
// the top, and the notebook's has to be new in every epoch.
pub fn KeyTree.notebook_key(self) -> Key? {
  if @top is none { none } else { key.notebook_key(@epoch) }
}

// Every key that's in use.
pub fn KeyTree.keys(self) -> List<Key> {
  top = @top else return []
  top.keys() + [key.notebook_key(@epoch)]
}

// Runs one batch. A device that's in both `leaving` and `joining` starts afresh, with a new key of
// its own.
pub fn KeyTree.after_batch(self, leaving: Set<Device>, joining: [Device]) -> KeyTree {
  claim result.epoch == @epoch + 1

  // Just the devices that are named leave and join.
  claim every device: Device {
    result.includes(device)
      == ((@includes(device) and not leaving.has(device)) or joining.has(device))
  }

  epoch = @epoch + 1
  var maker = KeyMaker { epoch }, waiting = copy joining
  kept = if @top is some(top) { top.without(leaving, edit waiting, edit maker) } else { none }
  added: Node? = if waiting.is_empty() { none } else { node.build(waiting, edit maker) }
  KeyTree { epoch, top: node.merge_remains(kept, added, edit maker) }
}

// The terms that claims use.

pub spec fn KeyTree.includes(self, device: Device) -> Bool {
  @top is some(top) and top.includes(device)
}
