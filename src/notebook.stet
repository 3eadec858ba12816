// A notebook: its tree of keys, how far back its devices read, and the joins, removals and shares
// that wait for its next batch.
import server/store
import ./key { Epoch, Key }
import ./key_tree { KeyTree }
import ./node { Device }

pub const max_devices = 5_000

pub type Name = Text where 1 <= it.size <= 200

pub type Notebook {
  pub readonly name: Name,
  pub readonly tree: KeyTree = KeyTree(),
  // These three are the queue.
  pub readonly leaving: Set<Device> = Set(),
  pub readonly joining: Set<Device> = Set(),
  pub readonly sharing: Map<Device, Epoch> = Map(),
  // The shares of all past batches, by the member's own key. That's shorter than its name, and a
  // name that joins again has another.
  pub readonly shares_in_effect: Map<Key, Epoch> = Map(),
  // The past epochs, from 1 on, that had no devices and so no notebook key.
  pub readonly empty_epochs: Set<Epoch> = Set(),
}

// Stored data has this field under its earlier name.
pub Notebook is store.Row { shares_in_effect as "shared" }

pub fn Notebook.new(name: Name) -> Notebook {
  claim result.is_sound()

  Notebook { name }
}

// The earliest epoch whose notebook key the member with this own key may have. That key was made by
// the batch that added it.
pub fn Notebook.reads_from(self, own_key: Key) -> Epoch {
  @shares_in_effect.get(own_key) else own_key.epoch
}

pub type BatchEpoch = Int where it >= 1

// Asks that a device may read the notebook keys from this epoch on.
pub data Share { device: Device, from: BatchEpoch }

// A number is a position in the list of removals, of joins or of shares.
pub type Refusal =
  | not_a_member(Size)
  | already_a_member(Size)
  | too_many_devices
  | share(Size, ShareRefusal)

pub type ShareRefusal = future_epoch | leaving | not_a_member

// Returns the notebook with all of one request queued: its removals, its joins and then its shares.
pub fn Notebook.with_request(
  self,
  removals: [Device],
  joins: [Device],
  shares: [Share],
) -> Notebook {
  claim if succeeds {
    result.has_queued(self, removals, joins) and result.may_replace(self)
  }

  claim if succeeds and @is_sound() { result.has_shared(self, removals, joins, shares) }

  @with_removals_and_joins(removals, joins).with_shares(shares)
}

// Returns the notebook with these changes queued, the removals first. Removing a device that's
// only queued to join cancels its join. Any removal drops the device's queued share.
fn Notebook.with_removals_and_joins(self, removals: [Device], joins: [Device]) -> Notebook {
  claim if succeeds and @is_sound() { result.is_sound() }
  claim if succeeds { result.has_queued(self, removals, joins) }
  claim if succeeds { identical(result.tree, @tree) and result.has_same_past(self) }
  claim if succeeds {
    every device: Device {
      result.sharing.get(device) == if removals.has(device) { none } else { @sharing.get(device) }
    }
  }

  // Nothing stands in the way of removing a notebook's devices, even if it's full.
  claim if @is_sound() and joins.is_empty() and removals.all(device => @knows(device)) { succeeds }

  // New devices can join while there's room for them.
  claim if removals.all(device => @knows(device)) and @has_room_for(joins) { succeeds }

  members = Set.of(@tree.devices())
  var leaving = copy @leaving, joining = copy @joining, sharing = copy @sharing

  for at, device in removals {
    invariant leaving.size >= @leaving.size and joining.size <= @joining.size

    if not members.has(device) and not @joining.has(device) { fail Refusal.not_a_member(at) }
    if members.has(device) { leaving.add(device) }
    _ = joining.swap_remove(device)
    sharing.swap_remove(device)
  }

  for at, device in joins {
    invariant joining.size <= @joining.size + at

    is_staying = members.has(device) and not leaving.has(device)
    if is_staying or joining.has(device) { fail Refusal.already_a_member(at) }
    joining.add(device)
  }

  if @tree.size() - leaving.size + joining.size > max_devices { fail Refusal.too_many_devices }
  Notebook { ..self, leaving, joining, sharing }
}

// Returns the notebook with these shares queued, apart from those that would add nothing.
fn Notebook.with_shares(take self, shares: [Share]) -> Notebook {
  claim if succeeds {
    identical(result, Notebook { ..self, sharing: result.sharing })
  }

  claim if succeeds and @is_sound() { result.is_sound() }
  claim succeeds == shares.all(share => share.from <= @tree.epoch + 1 and @will_have(share.device))

  claim if succeeds and @is_sound() {
    every device: Device, epoch: Int {
      result.will_read(device, epoch)
        == (@will_read(device, epoch) or covers(shares, device, epoch))
    }
  }

  if shares.is_empty() { return self }
  proof if @is_sound() { key_tree.own_keys_are_private(@tree) }
  own_keys = @tree.own_keys()
  coming = @tree.epoch + 1
  var sharing = copy @sharing

  for at, share in shares {
    invariant if @is_sound() {
      every device, from in sharing { @gains_by(device, from) }
    }

    invariant if @is_sound() {
      every device: Device, epoch: Int {
        (@will_read_anyway(device, epoch) or (sharing.get(device) is some(from) and from <= epoch))
          == (@will_read(device, epoch) or covers(shares[..at], device, epoch))
      }
    }

    if share.from > coming { fail Refusal.share(at, :future_epoch) }
    unshared = if @joining.has(share.device) {
      coming
    } else {
      if @leaving.has(share.device) { fail Refusal.share(at, :leaving) }
      @reads_from(own_keys.get(share.device) else fail Refusal.share(at, :not_a_member))
    }

    if share.from < (sharing.get(share.device) else unshared) { sharing[share.device] = share.from }
  }

  Notebook { ..self, sharing }
}

pub fn Notebook.has_queued_changes(self) -> Bool {
  not (@leaving.is_empty() and @joining.is_empty() and @sharing.is_empty())
}

// Runs everything that's queued as one batch.
pub fn Notebook.after_batch(self) -> Notebook {
  claim result.has_run_queue_of(self)
  claim if @is_sound() { result.is_sound() and result.is_batch_of(self) }

  proof if @tree.top is some(top) { node.leaves_add_up(top, @leaving) }
  tree = @tree.after_batch(@leaving, @joining.keys())
  proof if @is_sound() {
    key_tree.own_keys_are_private(@tree)
    key_tree.own_keys_are_private(tree)
  }

  prove if @is_sound() {
    every device: Device, own_key: Key {
      if tree.is_own_key(device, own_key) {
        if @joining.has(device) {
          own_key.epoch == tree.epoch
        } else {
          @tree.is_own_key(device, own_key)
        }
      }
    }
  }

  // An empty epoch is noted as it ends, so that one which an older release began is noted too.
  var empty_epochs = copy @empty_epochs
  if @tree.top is none and @tree.epoch > 0 { empty_epochs.add(@tree.epoch) }

  after = Notebook {
    name: @name,
    tree,
    leaving: Set(),
    joining: Set(),
    sharing: Map(),
    shares_in_effect: @shares_after(tree),
    empty_epochs,
  }

  prove after.has_run_queue_of(self)
  prove if @is_sound() { after.extends_past_of(self) }
  after
}

// The shares that are in effect once the batch has made this tree.
fn Notebook.shares_after(self, tree: KeyTree) -> Map<Key, Epoch> {
  claim every label, _ in result {
    any device: Device { tree.is_own_key(device, label) }
  }

  claim if tree.is_sound() {
    every device: Device, label: Key {
      if tree.is_own_key(device, label) {
        result.get(label) == (@sharing.get(device) else @shares_in_effect.get(label))
      }
    }
  }

  proof if tree.is_sound() { key_tree.own_keys_are_private(tree) }
  var in_effect = Map<Key, Epoch>()
  leaves = tree.leaves()
  for at, leaf in leaves {
    invariant every label, from in in_effect {
      any device: Device {
        tree.is_own_key(device, label)
          and (@sharing.get(device) else @shares_in_effect.get(label)) == from
      }
    }

    invariant every done in leaves[..at] {
      if @sharing.has(done.device) or @shares_in_effect.has(done.key) { in_effect.has(done.key) }
    }

    from = @sharing.get(leaf.device) else @shares_in_effect.get(leaf.key) else continue
    in_effect[leaf.key] = from
  }

  in_effect
}

// The terms that claims use. They say 5_000, as README.md does, and not `max_devices`, so that a
// slip in that constant fails the proofs and doesn't just change what they prove.

pub spec fn Notebook.knows(self, device: Device) -> Bool {
  @tree.includes(device) or @joining.has(device)
}

// Whether the device is a member once the queue has run.
pub spec fn Notebook.will_have(self, device: Device) -> Bool {
  @joining.has(device) or (@tree.includes(device) and not @leaving.has(device))
}

// Whether the device is a member, and the epoch is no earlier than its `reads_from`.
pub spec fn Notebook.may_read(self, device: Device, epoch: Int) -> Bool {
  @tree.own_key(device) is some(own_key) and @reads_from(own_key) <= epoch
}

// Whether it's due to be so once the queue has run.
pub spec fn Notebook.will_read(self, device: Device, epoch: Int) -> Bool {
  @will_read_anyway(device, epoch) or (@sharing.get(device) is some(from) and from <= epoch)
}

// The same, leaving out the queued shares.
spec fn Notebook.will_read_anyway(self, device: Device, epoch: Int) -> Bool {
  if @joining.has(device) { return epoch > @tree.epoch }
  @may_read(device, epoch) and not @leaving.has(device)
}

// Whether a share from this epoch is worth queuing.
spec fn Notebook.gains_by(self, device: Device, from: Epoch) -> Bool {
  @will_have(device) and not @will_read_anyway(device, from)
}

spec fn covers(shares: [Share], device: Device, epoch: Int) -> Bool {
  any share in shares { share.device == device and share.from <= epoch }
}

// Whether the epoch has begun, and has a notebook key.
pub spec fn Notebook.has_key_for(self, epoch: Int) -> Bool {
  1 <= epoch <= @tree.epoch
    and if epoch == @tree.epoch { @tree.top is not none } else { not @empty_epochs.has(epoch) }
}

pub spec fn Notebook.size_after_batch(self) -> Int { @tree.size() - @leaving.size + @joining.size }

// The devices are all new, and fit even if no more are removed.
pub spec fn Notebook.has_room_for(self, joins: [Device]) -> Bool {
  joins.all(device => not @knows(device))
    and joins.all_distinct(device => device)
    and @size_after_batch() + joins.size <= 5_000
}

// It's `before` with just these changes queued. No queued removal is ever dropped, even if the
// device joins again, and a queued join is dropped only by that device's removal.
pub spec fn Notebook.has_queued(
  self,
  before: Notebook,
  removals: [Device],
  joins: [Device],
) -> Bool {
  @tree == before.tree and every device: Device {
    @leaving.has(device)
        == (before.leaving.has(device) or (removals.has(device) and before.tree.includes(device)))
      and @joining.has(device)
        == (joins.has(device) or (before.joining.has(device) and not removals.has(device)))
  }
}

// After the batch, a device will read just what this request gives it, and what it was already due
// unless the request removes it.
pub spec fn Notebook.has_shared(
  self,
  before: Notebook,
  removals: [Device],
  joins: [Device],
  shares: [Share],
) -> Bool {
  every device: Device, epoch: Int {
    @will_read(device, epoch)
      == (covers(shares, device, epoch)
        or (joins.has(device) and epoch > before.tree.epoch)
        or (before.will_read(device, epoch) and not removals.has(device)))
  }
}

// The tree is sound, only its devices are leaving, and none that's staying is queued to join. It
// has at most 5,000 devices, both now and once the queue has run. It stores no share that adds
// nothing, and none for a device that has gone.
pub spec fn Notebook.is_sound(self) -> Bool {
  @tree.is_sound()
    and @tree.size() <= 5_000
    and @size_after_batch() <= 5_000
    and (every device, from in @sharing { @gains_by(device, from) })
    and (every own_key, from in @shares_in_effect { @tree.uses(own_key) and from < own_key.epoch })
    and (every epoch in @empty_epochs { epoch < @tree.epoch })
    and (every device in @leaving { @tree.includes(device) })
    and every device in @joining { @leaving.has(device) or not @tree.includes(device) }
}

// So no catch-up has more than 18 steps.
pub proof fn has_few_levels(notebook: Notebook) {
  require notebook.is_sound()

  claim (notebook.tree.top?.height() else 0) <= 17

  if notebook.tree.top is some(top) { node.is_low(top) }
}

// What may be saved in place of `before`: the same tree, with no queued removal or staying member's
// share dropped, or else the tree that follows from running all of its queue.
pub spec fn Notebook.may_replace(self, before: Notebook) -> Bool {
  if identical(@tree, before.tree) {
    @has_same_past(before)
      and (every device in before.leaving { @leaving.has(device) })
      and every device: Device, epoch: Int {
        if @tree.includes(device) and not @leaving.has(device) and before.will_read(device, epoch) {
          @will_read(device, epoch)
        }
      }
  } else {
    @is_batch_of(before)
  }
}

// All that a batch guarantees, if `before` is sound.
pub spec fn Notebook.is_batch_of(self, before: Notebook) -> Bool {
  @has_run_queue_of(before)
    and @tree.follows(before.tree, before.leaving)
    and @extends_past_of(before)
}

// What a batch guarantees even if `before` isn't sound.
pub spec fn Notebook.has_run_queue_of(self, before: Notebook) -> Bool {
  @tree.keeps_own_keys(before.tree, before.leaving)
    and @tree.keeps_sides(before.tree)
    and @tree.makes_few_keys(before.tree, before.leaving, before.joining.size)
    and @leaving.is_empty()
    and @joining.is_empty()
    and @sharing.is_empty()
    and every device: Device { @tree.includes(device) == before.will_have(device) }
}

pub spec fn Notebook.has_same_past(self, before: Notebook) -> Bool {
  identical(@shares_in_effect, before.shares_in_effect)
    and identical(@empty_epochs, before.empty_epochs)
}

// Each device reads just what it was due to, and no earlier epoch gains or loses its key.
pub spec fn Notebook.extends_past_of(self, before: Notebook) -> Bool {
  (every device: Device, epoch: Int { @may_read(device, epoch) == before.will_read(device, epoch) })
    and every epoch in 0..=before.tree.epoch { @has_key_for(epoch) == before.has_key_for(epoch) }
}
