// A notebook: its tree of keys, how far back its devices read, and the joins, removals and shares
// that wait for its next batch.
import server/store
import ./key { Epoch, Key }
import ./key_tree { KeyTree }
import ./node { Device }

pub const max_devices = 5_000

pub type Name = Text where 1 <= it.size <= 200

pub type Notebook {
  pub readonly name: Name,
  pub readonly tree: KeyTree = KeyTree(),
  pub readonly leaving: Set<Device> = Set(),
  pub readonly joining: Set<Device> = Set(),
  pub readonly sharing: Map<Device, Epoch> = Map(),
  // The shares that have taken effect, by the member's own key. That's shorter than its name, and
  // a name that joins again has another.
  pub readonly shared: Map<Key, Epoch> = Map(),
  // The past epochs, from 1 on, that had no devices and so no notebook key.
  pub readonly empty_epochs: Set<Epoch> = Set(),
}

pub Notebook is store.Row

pub fn Notebook.new(name: Name) -> Notebook {
  claim result.is_sound()

  Notebook { name }
}

// The earliest epoch whose notebook key the member with this own key may have. That key was made by
// the batch that added it.
pub fn Notebook.reads_from(self, own_key: Key) -> Epoch { @shared.get(own_key) else own_key.epoch }

// A number is a position in the list of removals, of joins or of shares.
pub type Refusal =
  | not_a_member(Size)
  | already_a_member(Size)
  | too_many_devices
  | share(Size, ShareRefusal)

pub type ShareRefusal = future_epoch | leaving | not_a_member

// Returns the notebook with these changes queued, the removals first. Removing a device that's
// only queued to join cancels its join. Any removal drops the device's queued share.
pub fn Notebook.with_queued(self, removals: [Device], joins: [Device]) -> Notebook {
  claim if succeeds and @is_sound() { result.is_sound() }
  claim if succeeds { result.has_queued(self, removals, joins) }

  // Nothing stands in the way of removing a notebook's devices, even if it's full.
  claim if @is_sound() and joins.is_empty() and removals.all(device => @knows(device)) { succeeds }

  // New devices can join while there's room for them.
  claim if removals.all(device => @knows(device)) and @has_room_for(joins) { succeeds }

  members = Set.of(@tree.devices())
  var leaving = copy @leaving, joining = copy @joining, sharing = copy @sharing

  for at, device in removals {
    invariant leaving.size >= @leaving.size and joining.size <= @joining.size

    if not members.has(device) and not @joining.has(device) { fail Refusal.not_a_member(at) }
    if members.has(device) { leaving.add(device) }
    _ = joining.swap_remove(device)
    sharing.swap_remove(device)
  }

  for at, device in joins {
    invariant joining.size <= @joining.size + at

    is_staying = members.has(device) and not leaving.has(device)
    if is_staying or joining.has(device) { fail Refusal.already_a_member(at) }
    joining.add(device)
  }

  if @tree.size() - leaving.size + joining.size > max_devices { fail Refusal.too_many_devices }
  Notebook { ..self, leaving, joining, sharing }
}

pub type BatchEpoch = Int where it >= 1

// Asks that a device may read the notebook keys from this epoch on.
pub data Share { device: Device, from: BatchEpoch }

// Returns the notebook with these shares queued, apart from those that would add nothing.
pub fn Notebook.with_shares(take self, shares: [Share]) -> Notebook {
  if shares.is_empty() { return self }
  own_keys = @tree.own_keys()
  coming = @tree.epoch + 1
  var sharing = copy @sharing

  for at, share in shares {
    if share.from > coming { fail Refusal.share(at, :future_epoch) }
    unshared = if @joining.has(share.device) {
      coming
    } else {
      if @leaving.has(share.device) { fail Refusal.share(at, :leaving) }
      @reads_from(own_keys.get(share.device) else fail Refusal.share(at, :not_a_member))
    }

    if share.from < (sharing.get(share.device) else unshared) { sharing[share.device] = share.from }
  }

  Notebook { ..self, sharing }
}

pub fn Notebook.has_queued_changes(self) -> Bool {
  not (@leaving.is_empty() and @joining.is_empty() and @sharing.is_empty())
}

// Runs everything that's queued as one batch.
pub fn Notebook.after_batch(self) -> Notebook {
  claim if @is_sound() { result.is_sound() and result.tree.follows(@tree, @leaving) }
  claim result.tree.keeps_own_keys(@tree, @leaving) and result.tree.keeps_sides(@tree)
  claim result.tree.makes_few_keys(@tree, @leaving, @joining.size)
  claim result.leaving.is_empty() and result.joining.is_empty()

  claim every device: Device {
    result.tree.includes(device)
      == (@joining.has(device) or (@tree.includes(device) and not @leaving.has(device)))
  }

  proof if @tree.top is some(top) { node.leaves_add_up(top, @leaving) }
  tree = @tree.after_batch(@leaving, @joining.keys())

  // An empty epoch is noted as it ends, so that one which an older release began is noted too.
  var empty_epochs = copy @empty_epochs
  if @tree.top is none and @tree.epoch > 0 { empty_epochs.add(@tree.epoch) }

  Notebook { name: @name, tree, sharing: Map(), shared: @shared_in(tree), empty_epochs }
}

// The shares that are in effect once the batch has made this tree.
fn Notebook.shared_in(self, tree: KeyTree) -> Map<Key, Epoch> {
  var shared = Map<Key, Epoch>()
  for leaf in tree.leaves() {
    from = @sharing.get(leaf.device) else @shared.get(leaf.key) else continue
    shared[leaf.key] = from
  }

  shared
}

// The terms that claims use.

pub spec fn Notebook.knows(self, device: Device) -> Bool {
  @tree.includes(device) or @joining.has(device)
}

pub spec fn Notebook.size_after_batch(self) -> Int { @tree.size() - @leaving.size + @joining.size }

// The devices are all new, and fit even if no more are removed.
pub spec fn Notebook.has_room_for(self, joins: [Device]) -> Bool {
  joins.all(device => not @knows(device))
    and joins.all_distinct(device => device)
    and @size_after_batch() + joins.size <= 5_000
}

// It's `before` with just these changes queued. No queued removal is ever dropped, even if the
// device joins again, and a queued join is dropped only by that device's removal.
pub spec fn Notebook.has_queued(
  self,
  before: Notebook,
  removals: [Device],
  joins: [Device],
) -> Bool {
  @tree == before.tree and every device: Device {
    @leaving.has(device)
        == (before.leaving.has(device) or (removals.has(device) and before.tree.includes(device)))
      and @joining.has(device)
        == (joins.has(device) or (before.joining.has(device) and not removals.has(device)))
  }
}

// The tree is sound, only its devices are leaving, and none that's staying is queued to join. It
// has at most 5,000 devices, both now and once the queue has run.
pub spec fn Notebook.is_sound(self) -> Bool {
  @tree.is_sound()
    and @tree.size() <= 5_000
    and @size_after_batch() <= 5_000
    and (every device in @leaving { @tree.includes(device) })
    and every device in @joining { @leaving.has(device) or not @tree.includes(device) }
}

// So no catch-up has more than 18 steps.
pub proof fn has_few_levels(notebook: Notebook) {
  require notebook.is_sound()

  claim (notebook.tree.top?.height() else 0) <= 17

  if notebook.tree.top is some(top) { node.is_low(top) }
}

// What may be saved in place of `before`: the same tree with no queued removal dropped, or else the
// tree that follows from running all of its queue.
pub spec fn Notebook.may_replace(self, before: Notebook) -> Bool {
  if identical(@tree, before.tree) {
    every device in before.leaving { @leaving.has(device) }
  } else {
    @is_batch_of(before)
  }
}

pub spec fn Notebook.is_batch_of(self, before: Notebook) -> Bool {
  @tree.follows(before.tree, before.leaving)
    and @tree.keeps_own_keys(before.tree, before.leaving)
    and @tree.keeps_sides(before.tree)
    and @tree.makes_few_keys(before.tree, before.leaving, before.joining.size)
    and @leaving.is_empty()
    and @joining.is_empty()
    and every device: Device {
      @tree.includes(device)
        == (before.joining.has(device)
          or (before.tree.includes(device) and not before.leaving.has(device)))
    }
}
