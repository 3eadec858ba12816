// The spec's promises, over any number of changes. This module has only proofs.
import ./history { StepsPerPage, Under }
import ./key { Epoch, Key }
import ./key_tree
import ./node { Device }
import ./notebook { Notebook }
import ./plan { Delivery }

// `saved` is what was stored for one notebook after each change in turn. `State.rules` has every
// route prove just this of each step.
pub spec fn are_successive(saved: [Notebook]) -> Bool {
  (every each in saved { each.is_sound() })
    and every i in 1..saved.size { saved[i].may_replace(saved[i - 1]) }
}

// Once a device's removal has been queued, any key that it ever held is out of use from the next
// epoch on. No plan and no catch-up delivers anything under it, or delivers it, however far back
// they start.
pub proof fn nothing_goes_under_a_removed_key(
  saved: [Notebook],
  device: Device,
  label: Key,
  held_at: Int,
  queued_at: Int,
  now: Int,
) {
  require are_successive(saved), 0 <= held_at <= queued_at < now < saved.size
  require saved[held_at].tree.gives(device, label), saved[queued_at].leaving.has(device)
  require saved[now].tree.epoch > saved[queued_at].tree.epoch

  spec tree = saved[now].tree
  claim not tree.uses(label)
  claim every since: Epoch {
    every step in plan.deliveries(tree, since) { step.under != label and step.key != label }
  }

  claim every since: Epoch, other: Device {
    if plan.catch_up(tree, other, since) is some(found) {
      every step in found.steps { step.under != label and step.key != label }
    }
  }

  // Nor does history deliver under it, since that only uses keys which its device holds.
  claim every other: Device {
    tree.own_key(other) != label and not tree.gives(other, label)
  }

  holders_never_change(saved, device, label, held_at, queued_at)
  holders_never_change(saved, device, label, queued_at, now)
  removal_waits_for_its_batch(saved, device, label, queued_at, now)
}

// A device whose removal was never queued is still in the tree, however long it has been offline.
// Its catch-up leads to the notebook key from a key that it really had at the time.
pub proof fn a_remaining_device_catches_up(saved: [Notebook], device: Device, then: Int, now: Int) {
  require are_successive(saved), 0 <= then <= now < saved.size
  require saved[then].tree.includes(device)
  require every i in then..now { not saved[i].leaving.has(device) }

  spec was = saved[then].tree
  spec tree = saved[now].tree
  claim tree.top is some(top)
    and plan.catch_up(tree, device, was.epoch) is some(found)
    and was.gives(device, plan.highest_known(top, device, was.epoch))
    and (tree.epoch == was.epoch
      or plan.leads(
        found.steps,
        plan.highest_known(top, device, was.epoch),
        key.notebook_key(tree.epoch),
      ))

  own_key_lasts(saved, device, then, now)
  if tree.top is some(top) {
    holders_never_change(saved, device, plan.highest_known(top, device, was.epoch), then, now)
  }
}

// Each step of a catch-up was in the plan of the batch that made its key, so the app never has to
// encrypt anything for a device that returns.
pub proof fn a_catch_up_was_planned(
  saved: [Notebook],
  device: Device,
  since: Epoch,
  step: Delivery,
  then: Int,
  now: Int,
) {
  require are_successive(saved), 0 <= then <= now < saved.size
  require plan.catch_up(saved[now].tree, device, since) is some(found) and found.steps.has(step)
  require saved[then].tree.epoch == step.key.epoch > 0

  claim plan.deliveries(saved[then].tree, step.key.epoch - 1).has(step)

  was_always_due(saved, step, then, now)
}

// If a device could ever open a step of any plan or catch-up that delivers a notebook key, it was
// allowed to read that epoch when the step was given. Nothing goes under a notebook key, so an old
// one that was shared opens no other.
pub proof fn plans_give_no_earlier_key(
  saved: [Notebook],
  step: Delivery,
  device: Device,
  given_at: Int,
  held_at: Int,
) {
  require are_successive(saved), 0 <= given_at < saved.size, 0 <= held_at < saved.size
  require plan.is_due(step, saved[given_at].tree) and plan.is_safe(step, saved[given_at].tree, 0)

  claim step.under.serial != 0
  claim if step.key.serial == 0 and saved[held_at].tree.gives(device, step.under) {
    saved[given_at].may_read(device, step.key.epoch)
  }

  holders_never_change(saved, device, step.under, min(given_at, held_at), max(given_at, held_at))
}

// A step of history can only ever be opened by devices that may read that epoch. Unless the top key
// was asked for, that's just the device that it's for.
pub proof fn history_gives_no_earlier_key(
  saved: [Notebook],
  asker: Device,
  since: Epoch,
  limit: StepsPerPage,
  under: Under,
  step: Delivery,
  device: Device,
  given_at: Int,
  held_at: Int,
) {
  require are_successive(saved), 0 <= given_at < saved.size, 0 <= held_at < saved.size
  require saved[given_at].tree.own_key(asker) is some(own_key)
    and history.put_under(
      saved[given_at],
      asker,
      history.page(saved[given_at], own_key, since, limit).steps,
      under,
    ).has(step)

  claim step.under.serial != 0
  claim if saved[held_at].tree.gives(device, step.under) {
    (device == asker or under is :top) and saved[given_at].may_read(device, step.key.epoch)
  }

  key_tree.own_keys_are_private(saved[given_at].tree)
  holders_never_change(saved, device, step.under, min(given_at, held_at), max(given_at, held_at))
}

// A device that was offline since `then` can open every step of its history once it has caught up:
// it had the key at the time, or its catch-up leads there. `history.put_under` claims that it gets
// the same notebook keys whatever they go under.
pub proof fn a_caught_up_device_opens_its_history(
  saved: [Notebook],
  device: Device,
  since: Epoch,
  limit: StepsPerPage,
  under: Under,
  step: Delivery,
  then: Int,
  now: Int,
) {
  require are_successive(saved), 0 <= then <= now < saved.size
  require saved[now].tree.own_key(device) is some(own_key)
    and history.put_under(
      saved[now],
      device,
      history.page(saved[now], own_key, since, limit).steps,
      under,
    ).has(step)

  spec was = saved[then].tree
  spec tree = saved[now].tree
  claim tree.gives(device, step.under)
  claim tree.top is some(top)
    and plan.catch_up(tree, device, was.epoch) is some(found)
    and (was.gives(device, step.under)
      or plan.leads(found.steps, plan.highest_known(top, device, was.epoch), step.under))

  holders_never_change(saved, device, step.under, then, now)
}

// If an earlier epoch really had a notebook key, and a member may read it, that key is on the page
// or after its `next`. `a_remaining_device_catches_up` covers the current key.
pub proof fn history_misses_no_key(
  saved: [Notebook],
  device: Device,
  since: Epoch,
  limit: StepsPerPage,
  then: Int,
  now: Int,
) {
  require are_successive(saved), 0 <= then <= now < saved.size
  require since < saved[then].tree.epoch < saved[now].tree.epoch
  require saved[then].tree.top is not none, saved[now].may_read(device, saved[then].tree.epoch)

  spec wanted = key.notebook_key(saved[then].tree.epoch)
  claim saved[now].tree.own_key(device) is some(own_key)
    and (history.page(saved[now], own_key, since, limit).steps
        .has(Delivery { key: wanted, under: own_key })
      or (history.page(saved[now], own_key, since, limit).next is some(next)
        and since < next < wanted.epoch))

  empty_epochs_are_right(saved, then, now)
}

// History leaves out just the epochs in which the notebook had no devices.
pub proof fn empty_epochs_are_right(saved: [Notebook], then: Int, now: Int) {
  require are_successive(saved), 0 <= then <= now < saved.size, saved[then].tree.epoch > 0
  decreases now

  claim saved[then].tree.epoch <= saved[now].tree.epoch
  claim saved[now].has_key_for(saved[then].tree.epoch) == (saved[then].tree.top is not none)

  if then < now { empty_epochs_are_right(saved, then, now - 1) }
}

// What a member is due to read, it may read from the next batch on, until its removal is queued.
pub proof fn a_share_is_never_lost(
  saved: [Notebook],
  device: Device,
  epoch: Int,
  then: Int,
  now: Int,
) {
  require are_successive(saved), 0 <= then <= now < saved.size
  require saved[then].tree.includes(device), saved[then].will_read(device, epoch)
  require every i in then..=now { not saved[i].leaving.has(device) }
  decreases now

  claim saved[now].tree.includes(device) and saved[now].will_read(device, epoch)
  claim if saved[now].tree.epoch > saved[then].tree.epoch { saved[now].may_read(device, epoch) }

  if then < now { a_share_is_never_lost(saved, device, epoch, then, now - 1) }
}

// If a key from the epoch of `then` or before is still in use, it has had the same holders ever
// since. So a device that joined later holds no old key.
pub proof fn holders_never_change(
  saved: [Notebook],
  device: Device,
  label: Key,
  then: Int,
  now: Int,
) {
  require are_successive(saved), 0 <= then <= now < saved.size
  decreases now

  spec was = saved[then].tree
  spec tree = saved[now].tree
  claim was.epoch <= tree.epoch
  claim if tree.uses(label) and label.epoch <= was.epoch {
    was.uses(label) and tree.gives(device, label) == was.gives(device, label)
  }

  if then < now { holders_never_change(saved, device, label, then, now - 1) }
}

// A removal stays queued until the epoch changes, and then the device's keys are gone.
proof fn removal_waits_for_its_batch(
  saved: [Notebook],
  device: Device,
  label: Key,
  then: Int,
  now: Int,
) {
  require are_successive(saved), 0 <= then <= now < saved.size, saved[then].leaving.has(device)
  decreases now

  spec was = saved[then].tree
  spec tree = saved[now].tree
  claim if tree.epoch == was.epoch {
    identical(tree, was) and saved[now].leaving.has(device)
  } else {
    tree.epoch > was.epoch and not (was.gives(device, label) and tree.uses(label))
  }

  if then < now {
    removal_waits_for_its_batch(saved, device, label, then, now - 1)
  }
}

// A delivery that's due now has been ever since its key was made.
proof fn was_always_due(saved: [Notebook], step: Delivery, then: Int, now: Int) {
  require are_successive(saved), 0 <= then <= now < saved.size
  decreases now

  claim saved[then].tree.epoch <= saved[now].tree.epoch
  claim if plan.is_due(step, saved[now].tree) and step.key.epoch <= saved[then].tree.epoch {
    plan.is_due(step, saved[then].tree)
  }

  if then < now { was_always_due(saved, step, then, now - 1) }
}

// A device that stays has the same own key throughout.
proof fn own_key_lasts(saved: [Notebook], device: Device, then: Int, now: Int) {
  require are_successive(saved), 0 <= then <= now < saved.size
  require saved[then].tree.includes(device)
  require every i in then..now { not saved[i].leaving.has(device) }
  decreases now

  claim saved[now].tree.includes(device)
  claim every label: Key {
    saved[now].tree.is_own_key(device, label) == saved[then].tree.is_own_key(device, label)
  }

  if then < now { own_key_lasts(saved, device, then, now - 1) }
  if saved[then].tree.top is some(top) { node.has_one_own_key(top, device) }
  if saved[now].tree.top is some(top) { node.has_one_own_key(top, device) }
}
