// The notebook keys of past epochs, which a device needs to read older notes.
//
// Each goes under the device's own key, unless the app asks for the top one. Any key but its own
// may be shared with a device that isn't allowed to read as far back, so a step goes only as far up
// the tree as all of a key's holders may read it.
import ./key { Epoch, Key }
import ./key_tree
import ./node { Device, Node }
import ./notebook { Notebook }
import ./plan { Delivery }

pub type StepsPerPage = Int where 1 <= it <= 1_000

// `next` is the last step's epoch, if more remain.
pub data Page { steps: List<Delivery>, next: Epoch? }

// The oldest keys after epoch `since` that the member with this own key may read.
pub fn page(notebook: Notebook, own_key: Key, since: Epoch, limit: StepsPerPage) -> Page {
  claim has_just(result.steps, notebook, own_key, since, result.next else notebook.tree.epoch)
  claim result.steps.size <= limit

  // So following `next` comes to an end, and never to an empty page.
  claim if result.next is some(next) {
    result.steps.size == limit
      and next == result.steps[limit - 1].key.epoch
      and any epoch: Epoch { epoch > next and is_old_key_for(notebook, own_key, epoch) }
  }

  var steps = List<Delivery>()
  for epoch in max(since + 1, notebook.reads_from(own_key))..notebook.tree.epoch {
    invariant steps.size <= limit and has_just(steps, notebook, own_key, since, epoch - 1)

    if notebook.empty_epochs.has(epoch) { continue }
    if steps.size == limit { return Page { steps, next: steps[limit - 1].key.epoch } }
    steps.push(Delivery { key: key.notebook_key(epoch), under: own_key })
  }

  Page { steps, next: none }
}

// Which of its keys a device's history is asked to go under.
pub type Under = own | top

// Takes the steps of a member's page, and puts them under the keys that were asked for.
pub fn put_under(
  notebook: Notebook,
  device: Device,
  steps: [Delivery],
  under: Under,
) -> List<Delivery> {
  claim has_same_keys(result, steps)
  claim if under is :own { result == steps }

  // Whatever is asked for, the device holds each step's key, and so does none that may not read it.
  claim if notebook.tree.is_sound() and are_own_steps(steps, notebook, device) {
    every step in result {
      step.under.serial != 0 and notebook.tree.gives(device, step.under) and every other: Device {
        if notebook.tree.gives(other, step.under) { notebook.may_read(other, step.key.epoch) }
      }
    }
  }

  // A step that every member may read goes under the top key.
  claim if under is :top and notebook.tree.is_sound() and are_own_steps(steps, notebook, device) {
    every step in result {
      if notebook.tree.top is some(top) and all_may_read(notebook, top, step.key.epoch) {
        step.under == top.key()
      }
    }
  }

  proof if notebook.tree.is_sound() { key_tree.own_keys_are_private(notebook.tree) }
  proof node.holds_or_lacks(notebook.tree.top)
  match under {
    :own => copy steps
    :top => raised(notebook, notebook.tree.top else panic("it has a member"), device, steps)
  }
}

// Moves each step up to the device's highest key in this part of the tree whose holders may all
// read it.
fn raised(notebook: Notebook, top: Node, device: Device, steps: [Delivery]) -> List<Delivery> {
  claim has_same_keys(result, steps)
  claim if is_part_of(top, notebook)
      and top.includes(device)
      and are_own_steps(steps, notebook, device) {
    every step in result {
      top.has_node(step.under, :above, device)
        and (step.under == top.key() or not all_may_read(notebook, top, step.key.epoch))
        and every other: Device {
          top.has_node(step.under, :not_above, other) or notebook.may_read(other, step.key.epoch)
        }
    }
  }

  :branch(branch) = top else return copy steps
  side = if branch.taller.has(device) { branch.taller } else { branch.shorter }
  from = all_read_from(notebook, top)
  raised(notebook, side, device, steps).map(step => {
    if step.key.epoch >= from { Delivery { ..step, under: branch.key } } else { step }
  })
}

// The earliest epoch that every holder of this node's key may read.
fn all_read_from(notebook: Notebook, top: Node) -> Epoch {
  claim if is_part_of(top, notebook) {
    every epoch: Int { (result <= epoch) == all_may_read(notebook, top, epoch) }
  }

  match top {
    :leaf(leaf) => {
      prove top.has_leaf(leaf.device, leaf.key) and top.includes(leaf.device)
      notebook.reads_from(leaf.key)
    }
    :branch(branch) =>
      max(all_read_from(notebook, branch.taller), all_read_from(notebook, branch.shorter))
  }
}

// The terms that claims use.

spec fn is_old_key_for(notebook: Notebook, own_key: Key, epoch: Int) -> Bool {
  notebook.reads_from(own_key) <= epoch < notebook.tree.epoch and notebook.has_key_for(epoch)
}

spec fn all_may_read(notebook: Notebook, top: Node, epoch: Int) -> Bool {
  every device: Device {
    if top.includes(device) { notebook.may_read(device, epoch) }
  }
}

// Each of the node's leaves is a member's, with its own key.
spec fn is_part_of(top: Node, notebook: Notebook) -> Bool {
  every device: Device, label: Key {
    if top.has_leaf(device, label) { notebook.tree.own_key(device) == label }
  }
}

// Each step goes under the member's own key, and is for an epoch that it may read.
spec fn are_own_steps(steps: [Delivery], notebook: Notebook, device: Device) -> Bool {
  every step in steps {
    notebook.tree.own_key(device) == step.under and notebook.may_read(device, step.key.epoch)
  }
}

spec fn has_same_keys(a: [Delivery], b: [Delivery]) -> Bool {
  a.size == b.size and every i, step in a { step.key == b[i].key }
}

// The steps deliver just the member's old keys after `since` and up to `last`, oldest first.
spec fn has_just(
  steps: [Delivery],
  notebook: Notebook,
  own_key: Key,
  since: Epoch,
  last: Int,
) -> Bool {
  (every step in steps {
    step.under == own_key
      and step.key.serial == 0
      and since < step.key.epoch <= last
      and is_old_key_for(notebook, own_key, step.key.epoch)
  })
    and (every epoch: Epoch {
      if since < epoch <= last and is_old_key_for(notebook, own_key, epoch) {
        any step in steps { step.key.epoch == epoch }
      }
    })
    and every j in 0..steps.size {
      every i in 0..j { steps[i].key.epoch < steps[j].key.epoch }
    }
}
