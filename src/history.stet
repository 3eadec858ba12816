// The spec's promises, over any number of batches. This module has only proofs.
import ./key { Epoch, Key }
import ./key_tree { KeyTree }
import ./node { Device }
import ./plan

// `trees` are a notebook's trees in successive epochs, and `leaving[i]` left just after `trees[i]`.
// `Notebook.after_batch` claims just this of each step.
pub spec fn is_history(trees: [KeyTree], leaving: [Set<Device>]) -> Bool {
  trees.size == leaving.size + 1
    and (every tree in trees { tree.is_sound() })
    and every i in 0..leaving.size { trees[i + 1].follows(trees[i], leaving[i]) }
}

// A key that a device ever held is out of use once the device has been removed. No plan and no
// catch-up delivers anything under it, or delivers it, however far back they start.
pub proof fn nothing_goes_under_a_removed_key(
  trees: [KeyTree],
  leaving: [Set<Device>],
  device: Device,
  label: Key,
  held_at: Int,
  left_at: Int,
  now: Int,
) {
  require is_history(trees, leaving), 0 <= held_at <= left_at < now < trees.size
  require trees[held_at].gives(device, label), leaving[left_at].has(device)

  claim not trees[now].uses(label)
  claim every since: Epoch {
    every step in plan.deliveries(trees[now], since) { step.under != label and step.key != label }
  }

  claim every since: Epoch, other: Device {
    if plan.catch_up(trees[now], other, since) is some(found) {
      every step in found.steps { step.under != label and step.key != label }
    }
  }

  holders_never_change(trees, leaving, device, label, held_at, now)
}

// If a key from epoch `then` or before is still in use, it has had the same holders ever since, and
// none of them has left. So a device that was offline has the old key that its catch-up starts
// from, and one that joined later holds no old key.
pub proof fn holders_never_change(
  trees: [KeyTree],
  leaving: [Set<Device>],
  device: Device,
  label: Key,
  then: Int,
  now: Int,
) {
  require is_history(trees, leaving), 0 <= then <= now < trees.size
  decreases now

  claim trees[then].epoch <= trees[now].epoch
  claim if trees[now].uses(label) and label.epoch <= trees[then].epoch {
    trees[now].gives(device, label) == trees[then].gives(device, label) and every i in then..now {
      not (leaving[i].has(device) and trees[then].gives(device, label))
    }
  }

  if then < now {
    holders_never_change(trees, leaving, device, label, then, now - 1)
  }
}
