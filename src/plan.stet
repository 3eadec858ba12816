// Which key to deliver under which.
//
// Everything here is read from the current tree, and no history is kept. So even a caller that's
// many batches behind is never sent to a key that has since been retired.
import ./key { Epoch, Key }
import ./key_tree { KeyTree }
import ./node { Device, Node }

// The app encrypts `key` with `under`, and whoever holds `under` opens it.
pub data Delivery { key: Key, under: Key }

// The deliveries that take every device from epoch `since` to the current one, from the leaves up.
pub fn deliveries(tree: KeyTree, since: Epoch) -> List<Delivery> {
  claim if tree.is_sound() {
    every step in result { is_safe(step, tree, since) }
  }

  claim if tree.is_sound() {
    every device: Device { reaches(result, tree, device, since) }
  }

  claim every step: Delivery {
    result.has(step) == (is_due(step, tree) and step.key.epoch > since)
  }

  // It delivers every newer key but the devices' own.
  claim every label: Key {
    result.any(step => step.key == label) == (tree.is_delivered_key(label) and label.epoch > since)
  }

  // Each new branch's key goes out once under each of its sides, and the notebook key goes out
  // once.
  claim if tree.top is some(top) and since < tree.epoch {
    result.size == 2 * top.branches_after(since) + 1
  }

  top = tree.top else return []
  proof node.holds_or_lacks(top)
  deliveries_below(top, since) + notebook_delivery(tree.epoch, top, since)
}

fn deliveries_below(top: Node, since: Epoch) -> List<Delivery> {
  claim result.size == 2 * top.branches_after(since)
  claim every step in result { is_edge(step, top) and step.key.epoch > since }
  claim every step: Delivery {
    result.has(step) == (top.has_side(step.key, step.under) and step.key.epoch > since)
  }

  claim every label: Key {
    result.any(step => step.key == label) == (top.has_branch(label) and label.epoch > since)
  }

  claim every device: Device {
    if top.leaves_of(device) == 1 { climbs(result, top, device, since) }
  }

  :branch(branch) = top else return []

  // A branch is never older than what's below it.
  if branch.key.epoch <= since { return [] }

  (first, second) =
    (deliveries_below(branch.taller, since), deliveries_below(branch.shorter, since))
  proof more_steps_do_no_harm(first, second)
  var steps = first + second
  steps.push(Delivery { key: branch.key, under: branch.taller.key() })
  steps.push(Delivery { key: branch.key, under: branch.shorter.key() })
  steps
}

fn notebook_delivery(epoch: Epoch, top: Node, since: Epoch) -> List<Delivery> {
  if epoch <= since { return [] }
  [Delivery { key: key.notebook_key(epoch), under: top.key() }]
}

pub data CatchUp { device_key: Key, steps: List<Delivery> }

// Just the deliveries that one device needs, if it has its keys from epoch `since`. They climb from
// its leaf, so there's at most one for each level. Returns none if it isn't in the tree.
pub fn catch_up(tree: KeyTree, device: Device, since: Epoch) -> CatchUp? {
  claim (result is not none) == tree.includes(device)
  claim if result is some(found) {
    tree.top is some(top)
      and top.has_leaf(device, found.device_key)
      and found.steps.size <= top.height() + 1
  }

  claim if result is some(found) and tree.is_sound() {
    reaches(found.steps, tree, device, since) and every step in found.steps {
      is_safe(step, tree, since) and tree.gives(device, step.under)
    }
  }

  claim if result is some(found) {
    every step in found.steps { is_due(step, tree) }
  }

  top = try tree.top
  proof node.holds_or_lacks(top)
  var found = try climb(top, device, since)
  found.steps += notebook_delivery(tree.epoch, top, since)
  found
}

fn climb(top: Node, device: Device, since: Epoch) -> CatchUp? {
  claim (result is not none) == top.includes(device)
  claim if result is some(found) {
    (top.leaves_of(device) > 1 or climbs(found.steps, top, device, since))
      and top.has_leaf(device, found.device_key)
      and found.steps.size <= top.height()
      and every step in found.steps {
        is_edge(step, top) and step.key.epoch > since and top.has_node(step.under, :above, device)
      }
  }

  claim if result is some(found) {
    every step in found.steps { top.has_side(step.key, step.under) }
  }

  match top {
    :leaf(leaf) => if leaf.device == device {
      CatchUp { device_key: leaf.key, steps: [] }
    } else {
      none
    }
    :branch(branch) => {
      side = if branch.taller.has(device) { branch.taller } else { branch.shorter }
      var found = try climb(side, device, since)
      if branch.key.epoch > since {
        found.steps.push(Delivery { key: branch.key, under: side.key() })
      }

      found
    }
  }
}

// The keys that were in use before a batch, and aren't after it.
pub fn retired(before: KeyTree, after: KeyTree) -> List<Key> {
  claim every label: Key {
    result.has(label) == (before.uses(label) and not after.uses(label))
  }

  kept = Set.of(after.keys())
  before.keys().filter(each => not kept.has(each))
}

// The terms that claims use.

// The step delivers a newer key than `since`, uses only current keys, and can only be opened by
// devices that are meant to hold its key.
pub spec fn is_safe(step: Delivery, tree: KeyTree, since: Epoch) -> Bool {
  step.key.epoch > since
    and tree.uses(step.key)
    and tree.uses(step.under)
    and every device: Device {
      if tree.gives(device, step.under) { tree.gives(device, step.key) }
    }
}

// The step delivers a branch's key under one of its sides, or the notebook key under the top one.
pub spec fn is_due(step: Delivery, tree: KeyTree) -> Bool {
  top = tree.top else return false
  top.has_side(step.key, step.under)
    or (step.key.epoch == tree.epoch and step.key.serial == 0 and step.under == top.key())
}

// Whether someone who has `from`, and goes through the steps once in order, ends up with `to`.
pub spec fn leads(steps: [Delivery], from: Key, to: Key) -> Bool {
  last = steps.last() else return from == to
  earlier = steps[..steps.size - 1]
  leads(earlier, from, to) or (last.key == to and leads(earlier, from, last.under))
}

// Whether the steps take the device from a key that it already has to each of its keys that's newer
// than `since`. That includes the notebook key, and those that it will need for the next batch.
pub spec fn reaches(steps: [Delivery], tree: KeyTree, device: Device, since: Epoch) -> Bool {
  top = tree.top else return true
  every label: Key {
    if tree.gives(device, label) and label.epoch > since {
      leads(steps, highest_known(top, device, since), label)
    }
  }
}

// The same for a part of the tree.
spec fn climbs(steps: [Delivery], top: Node, device: Device, since: Epoch) -> Bool {
  start = highest_known(top, device, since)
  leads(steps, start, top.key()) and every label: Key {
    if top.has_node(label, :above, device) and label.epoch > since { leads(steps, start, label) }
  }
}

// Where a device starts: at a key of its own that it had by epoch `since`, or else at its leaf.
pub spec fn highest_known(top: Node, device: Device, since: Epoch) -> Key {
  claim if top.includes(device) {
    top.has_node(result, :above, device) and (result.epoch <= since or top.has_leaf(device, result))
  }

  :branch(branch) = top else return top.key()
  if branch.key.epoch <= since { return branch.key }
  highest_known(
    if branch.taller.includes(device) { branch.taller } else { branch.shorter },
    device,
    since,
  )
}

// Both keys are in the tree, and each device either lacks `under` or holds `key`.
spec fn is_edge(step: Delivery, top: Node) -> Bool {
  top.copies_of(step.key) > 0 and top.copies_of(step.under) > 0 and every device: Device {
    top.has_node(step.under, :not_above, device) or top.has_node(step.key, :above, device)
  }
}

proof fn more_steps_do_no_harm(first: [Delivery], second: [Delivery]) {
  claim every from: Key, to: Key {
    if from == to or leads(first, from, to) or leads(second, from, to) {
      leads(first + second, from, to)
    }
  }
}
