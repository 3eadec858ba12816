// The reserve that removals may use when the disk is full. test/run.stet fills memory.
import random
import server/scenarios { TestClient, main_host, wait }
import ../main { with_server }
import ./helpers {
  all_that_shows, change_devices, disk_writes, draw_since, keyed, new_notebook, notebook_of_four,
  queue, restart_after_crash, restart_after_power_loss, run_batch, share_with, sign_up,
}

with scenarios

// The store keeps a small reserve of the disk, which only some changes may use.
fn set_free_bytes(count: Int) {
  main_host().edit_disk(disk => { disk.free_bytes = count })
}

// Makes a notebook of 500 devices, with the longest names.
fn notebook_of_hundreds(client: TestClient) -> (Text, List<Text>) {
  path = new_notebook(client)
  devices = List.filled_by(500, i => "d{i}".pad_end(128, 'x'))
  change_devices(client, path, join: devices)
  (path, devices)
}

test "a device can be removed while the disk is full, though none can join" {
  with_server(() => {
    ann = sign_up("ann")
    (path, devices) = notebook_of_hundreds(ann)
    _ = queue(ann, path, join: ["early"])

    set_free_bytes(0)
    expect queue(ann, path, join: ["late"]).status() == 507
    expect queue(ann, path, remove: devices[..1], join: ["late"]).status() == 507
    expect run_batch(ann, path).status() == 507

    expect queue(ann, path, remove: devices[..1]).status() == 200
    expect run_batch(ann, path).text_at("removed.0") == devices[0]

    restart_after_power_loss()
    expect ann.get("{path}/catch-up?device={devices[0]}").text_at("error") == "not_a_member"
    expect ann.get(path).int_at("device_count") == 500
  })
}

test "a share can't use the room that's kept for removals, and doesn't hold one up" {
  with_server(() => {
    ann = sign_up("ann")
    (path, devices) = notebook_of_hundreds(ann)
    change_devices(ann, path, remove: devices, join: devices)
    _ = queue(ann, path, share: devices[2..].map(device => share_with(device, 1)))
    (useful, needless) = ([share_with(devices[1], 1)], [share_with(devices[1], 2)])

    set_free_bytes(0)
    expect queue(ann, path, share: useful).status() == 507
    expect queue(ann, path, share: needless).status() == 200
    for share in [useful, needless] {
      expect queue(ann, path, remove: devices[..1], share: share).status() == 507
    }

    expect run_batch(ann, path).status() == 507
    expect queue(ann, path, remove: devices[..1]).status() == 200
    batch = run_batch(ann, path)
    expect batch.text_at("removed.0") == devices[0] and batch.int_at("shared.size") == 498
  })
}

test "once the reserve has run out, a removal is refused and not lost, and works when there's room" {
  with_server(() => {
    ann = sign_up("ann")
    (path, devices) = notebook_of_hundreds(ann)

    set_free_bytes(0)
    statuses = devices[..20].map(device => queue(ann, path, remove: [device]).status())
    accepted = statuses.count(status => status == 200)
    expect accepted > 0 and accepted < 20 and statuses[accepted..].all(status => status == 507)
    expect ann.get(path).int_at("queued_removals") == accepted

    set_free_bytes(1 << 30)
    wait(1m)
    expect queue(ann, path, remove: devices[19..20]).status() == 200
    expect run_batch(ann, path).int_at("removed.size") == accepted + 1
  })
}

test "a batch that's refused for lack of room changes nothing, and runs later from the same epoch" {
  with_server(() => {
    ann = sign_up("ann")
    (path, devices) = notebook_of_hundreds(ann)
    set_free_bytes(0)
    for device in devices[..20] { _ = queue(ann, path, remove: [device]) }

    shown = all_that_shows(ann, path)
    expect run_batch(ann, path, since: 1).status() == 507
    expect all_that_shows(ann, path) == shown

    set_free_bytes(1 << 30)
    restart_after_crash()
    expect all_that_shows(ann, path) == shown
    expect run_batch(ann, path, since: 1).text_at("removed.0") == devices[0]
  })
}

// The emptied notebook is tiny, but the reply is larger than the writes that no longer fit.
test "a removal's batch gets through when the disk has room for it, but not for its reply" {
  with_server(() => {
    ann = sign_up("ann")
    (path, devices) = notebook_of_hundreds(ann)
    (other_path, _) = notebook_of_hundreds(ann)
    _ = queue(ann, path, remove: devices)

    set_free_bytes(0)
    for device in devices[..20] { _ = queue(ann, other_path, remove: [device]) }

    batch = run_batch(keyed(ann, "r"), path, since: 1)
    expect batch.status() == 200 and batch.int_at("removed.size") == 500
  })
}

test "requests that change nothing don't use up the room that a removal needs" {
  with_server(() => {
    (ann, bo) = (sign_up("ann"), sign_up("bo"))
    (path, devices) = notebook_of_hundreds(ann)
    (other_path, _) = notebook_of_hundreds(bo)

    set_free_bytes(0)
    repeated = List.filled_by(20, _ => queue(ann, path, remove: devices[..1]).status())
    empty = List.filled_by(20, _ => queue(bo, other_path).status())

    expect run_batch(ann, path).status() == 200
    expect (repeated + empty).all(status => status == 200)
    expect ann.get(path).int_at("device_count") == 499
  })
}

test "a request writes to the disk just when it changes the notebook" (seed: Int) {
  with_server(() => {
    ann = sign_up("ann")
    path = notebook_of_four(ann)
    devices: List<Text> = ["a", "b", "e", "f"]
    var rng = random.new(seed)
    for _ in 0..30 {
      (writes, shown) = (disk_writes(), all_that_shows(ann, path))
      remove = devices.filter(_ => rng.below(4) == 0)
      join = devices.filter(_ => rng.below(5) == 0)
      share = devices
        .filter(_ => rng.below(6) == 0)
        .map(device => share_with(device, from: 1 + rng.below(2)))
      since = draw_since(edit rng, ann.get(path).int_at("epoch"))
      _ = if rng.below(6) == 0 {
        run_batch(ann, path, since)
      } else {
        queue(ann, path, remove, join, share)
      }

      expect (disk_writes() > writes) == (all_that_shows(ann, path) != shown)
    }
  })
}
