type Count = Int where 1 <= it <= 70

fn names(prefix: Str, count: Int) -> List<Device> { List.filled_by(count, i => "{prefix}{i}") }

fn devices_of(node: Node) -> List<Device> { node.leaves().map(leaf => leaf.device).sorted() }

// Measures a tree without trusting its stored heights, and expects every branch to be balanced.
fn measured_height(node: Node) -> Int {
  :branch(branch) = node else return 0
  (a, b) = (measured_height(branch.taller), measured_height(branch.shorter))
  expect (a - b).abs() <= 1
  max(a, b) + 1
}

fn is_as_low_as_possible(node: Node) -> Bool { 1 << measured_height(node) < 2 * node.size() }

test "a new tree has each device once, and is as low as possible" {
  var maker = KeyMaker { epoch: 1 }
  devices = names("d", each(1..=130))
  tree = build(devices, edit maker)
  expect devices_of(tree) == devices.sorted() and is_as_low_as_possible(tree)
}

test "devices that join one at a time fill each level before they start another" {
  var maker = KeyMaker { epoch: 1 }
  var tree = new_leaf("first", edit maker)
  for device in names("d", 600) {
    tree = merge(tree, new_leaf(device, edit maker), edit maker)
    expect is_as_low_as_possible(tree)
  }
}

test "merging keeps every device, and the balance" (first: Count, more: List<Count>) {
  var maker = KeyMaker { epoch: 1 }, devices = names("d", first)
  var tree = build(devices, edit maker)
  for round, count in more {
    joining = names("{round}-", count)
    tree = merge(tree, build(joining, edit maker), edit maker)
    devices += joining
    expect measured_height(tree) == tree.height() and tree.size() == devices.size
  }

  expect devices_of(tree) == devices.sorted()
}
