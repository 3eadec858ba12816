// Which key to deliver under which.
//
// Everything here is read from the current tree, and no history is kept. So even a caller that's
// many batches behind is never sent to a key that has since been retired.
import ./key { Epoch, Key }
import ./key_tree { KeyTree }
import ./node { Device, Node }

// The app encrypts `key` with `under`, and whoever holds `under` opens it.
pub data Delivery { key: Key, under: Key }

// The deliveries that take every device from epoch `since` to the current one, from the leaves up.
pub fn deliveries(tree: KeyTree, since: Epoch) -> List<Delivery> {
  top = tree.top else return []
  deliveries_below(top, since) + notebook_delivery(tree.epoch, top, since)
}

fn deliveries_below(top: Node, since: Epoch) -> List<Delivery> {
  :branch(branch) = top else return []

  // A branch is never older than what's below it.
  if branch.key.epoch <= since { return [] }

  lower = deliveries_below(branch.taller, since) + deliveries_below(branch.shorter, since)
  lower + [
    Delivery { key: branch.key, under: branch.taller.key() },
    Delivery { key: branch.key, under: branch.shorter.key() },
  ]
}

fn notebook_delivery(epoch: Epoch, top: Node, since: Epoch) -> List<Delivery> {
  if epoch <= since { return [] }
  [Delivery { key: key.notebook_key(epoch), under: top.key() }]
}

pub data CatchUp { device_key: Key, steps: List<Delivery> }

// Just the deliveries that one device needs, if it has its keys from epoch `since`. They climb from
// its leaf, so there's at most one for each level. Returns none if it isn't in the tree.
pub fn catch_up(tree: KeyTree, device: Device, since: Epoch) -> CatchUp? {
  top = try tree.top
  var found = try climb(top, device, since)
  found.steps += notebook_delivery(tree.epoch, top, since)
  found
}

fn climb(top: Node, device: Device, since: Epoch) -> CatchUp? {
  match top {
    :leaf(leaf) => if leaf.device == device {
      CatchUp { device_key: leaf.key, steps: [] }
    } else {
      none
    }
    :branch(branch) => {
      side = if branch.taller.has(device) { branch.taller } else { branch.shorter }
      var found = try climb(side, device, since)
      if branch.key.epoch > since {
        found.steps.push(Delivery { key: branch.key, under: side.key() })
      }

      found
    }
  }
}

// The keys that were in use before a batch, and aren't after it.
pub fn retired(before: KeyTree, after: KeyTree) -> List<Key> {
  kept = Set.of(after.keys())
  before.keys().filter(each => not kept.has(each))
}
