// These tests play the devices. They go by what each can decrypt, and not by the tree's shape.
import random
import ./trees { Batch, Draw, Number, members_of, numbered, tree_of }

// Follows the deliveries once, in order, opening each one that it can.
fn follow(edit known: Set<Key>, steps: [Delivery]) {
  for step in steps {
    if known.has(step.under) { known.add(step.key) }
  }
}

type World {
  tree: KeyTree = KeyTree(),
  known: Map<Device, Set<Key>> = Map(),  // by each current device
  exposed: Set<Key> = Set(),             // to any removed device, as if they all shared their keys
  sent: List<Delivery> = [],
  sleepers: List<Sleeper> = [],  // each current device, as it was in each of its epochs
}

// A device that went offline at `since`, and has only what it knew then.
data Sleeper { device: Device, since: Epoch, known: Set<Key> }

fn World.expect_to_catch_up(self, sleeper: Sleeper, sent: Set<Delivery>) {
  found = catch_up(@tree, sleeper.device, sleeper.since) else panic("it isn't in the tree")
  var known = copy sleeper.known
  expect known.has(found.device_key)
  for step in found.steps {
    // It can open every step and needs every step, and the app has already made each one.
    expect known.has(step.under) and not known.has(step.key) and sent.has(step)
    expect not @exposed.has(step.under)
    known.add(step.key)
  }

  expect known.has(@tree.notebook_key() else panic("there's no notebook key"))

  // The plan from that epoch teaches it the same keys, and no others.
  var from_plan = copy sleeper.known
  follow(edit from_plan, deliveries(@tree, sleeper.since))
  expect from_plan == known
}

fn World.expect_all_to_catch_up(self) {
  sent = Set.of(@sent)
  for sleeper in @sleepers { @expect_to_catch_up(sleeper, sent) }
}

fn World.run(edit self, batch: Batch) {
  before = copy @tree
  @tree = before.after_batch(batch.leaving, batch.joining)
  steps = deliveries(@tree, before.epoch)

  for device in batch.leaving {
    @exposed.add_all(@known.swap_remove(device) else panic("it wasn't a member"))
    expect batch.joining.has(device) or catch_up(@tree, device, 0) is none
  }

  @sleepers.retain(sleeper => not batch.leaving.has(sleeper.device))

  for leaf in @tree.leaves() {
    if not batch.joining.has(leaf.device) { continue }
    var known = Set.of([leaf.key])
    follow(edit known, @sent)
    expect known.size == 1  // A new device can open nothing from before it joined.
    @sleepers.push(Sleeper { device: leaf.device, since: 0, known })
    @known[leaf.device] = known
  }

  for device, edit known in @known {
    follow(edit known, steps)
    expect known.has(@tree.notebook_key() else panic("there's no notebook key"))
    @sleepers.push(Sleeper { device, since: @tree.epoch, known })
  }

  // A device that's behind is never sent to an exposed key either.
  for step in steps + deliveries(@tree, 0) {
    expect not @exposed.has(step.under) and not @exposed.has(step.key)
  }

  // Each key is made in one batch, and goes out once under each of its sides.
  expect Set.of(steps).size == steps.size
  for step in steps {
    expect step.key.epoch == @tree.epoch and steps.count(other => other.key == step.key) <= 2
  }

  gone = Set.of(retired(before, @tree))
  for each in before.keys() { expect gone.has(each) or not @exposed.has(each) }
  expect not gone.has_any(Set.of(@tree.keys()))

  @sent += steps
}

test "remaining devices get the notebook key, and removed ones get nothing" (
  start: Number,
  draws: List<Draw>,
) {
  var world = World {}
  world.run(Batch { leaving: Set(), joining: numbered(0, start) })
  for draw in draws { world.run(draw.batch_for(members_of(world.tree))) }
  world.expect_all_to_catch_up()
}

test "the same holds for every batch on up to 8 devices" {
  for size in 0..=8 {
    var start = World {}
    start.run(Batch { leaving: Set(), joining: numbered(0, size) })
    for chosen in 0..(1 << size) {
      var leaving = Set<Device>()
      for i in 0..size {
        if ((chosen >> i) & 1) == 1 { leaving.add("d{i}") }
      }

      for joins in 0..=3 {
        var world = copy start
        world.run(Batch { leaving, joining: numbered(size, size + joins) })
        world.expect_all_to_catch_up()
      }
    }
  }
}

test "a device catches up after 200 batches among 300 devices" {
  var world = World {}, rng = random.new(1)
  world.run(Batch { leaving: Set(), joining: numbered(0, 300) })
  for round in 0..200 {
    members = world.tree.devices()
    leaving = Set.of(List.filled_by(rng.below(4), _ => members[rng.below(members.size)]))
    first = 300 + 3 * round
    world.run(Batch { leaving, joining: numbered(first, first + rng.below(4)) })
    world.sleepers.retain(sleeper => sleeper.since <= 1)  // to keep this quick
  }

  expect world.sleepers.size > 100
  world.expect_all_to_catch_up()
}

fn shown(steps: [Delivery]) -> List<Text> {
  steps.map(step => "{step.key.label()} under {step.under.label()}")
}

test "removing one of four devices takes two new keys" {
  // The devices' own keys are 1, 2, 4 and 5. Key 3 is above the first two, and 6 the other two.
  before = tree_of(4)
  after = before.after_batch(Set.of(["d0"]), [])
  expect shown(deliveries(after, 1)) == ["k2.1 under k1.6", "k2.1 under k1.2", "k2.0 under k2.1"]
  expect retired(before, after).map(each => each.label()) == ["k1.1", "k1.3", "k1.7", "k1.0"]
  expect deliveries(after, 2).is_empty()
}
