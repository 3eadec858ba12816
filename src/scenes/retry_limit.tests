// Writes from an account that has as many idempotency keys as the server will remember.
import random
import tasks
import server/scenarios { Reply, TestClient }
import ../main { max_keys, with_few_keys }
import ./helpers {
  all_that_shows, batch_json, change_devices, changes_json, create_notebook, draw_since, keyed,
  notebook_of_four, queue, restart_after_power_loss, run_batch, share_with, sign_up, texts_at,
}

with scenarios

fn use_keys(client: TestClient, path: Str, count: Int) {
  for i in 0..count {
    expect queue(keyed(client, "used {i}"), path).status() == 200
  }
}

// A write to a notebook, where `route` is "queue" or "batches".
data Write { route: Text, body: Text, must_get_through: Bool }

fn draw_write(edit rng: random.Rng, shown: Reply) -> Write {
  epoch = shown.int_at("epoch")
  if rng.below(3) == 0 {
    since = draw_since(edit rng, epoch)
    must_get_through = since is not none and shown.int_at("queued_removals") > 0
    return Write { route: "batches", body: batch_json(since), must_get_through }
  }

  devices: List<Text> = ["a", "b", "c", "e"]
  remove = devices.filter(_ => rng.below(4) == 0)
  join = devices.filter(_ => rng.below(6) == 0)
  share = devices.filter(_ => rng.below(10) == 0).map(device => share_with(device, from: 1))
  Write {
    route: "queue",
    body: changes_json(remove, join, share),
    must_get_through: not remove.is_empty() and join.is_empty() and share.is_empty(),
  }
}

fn Write.send(self, client: TestClient, path: Str) -> Reply {
  client.post("{path}/{@route}", @body)
}

test "once an account has used up its keys, a join is refused, and a retry still gets its reply" {
  with_few_keys(() => {
    ann = sign_up("ann")
    path = notebook_of_four(ann)
    first = queue(keyed(ann, "first"), path, join: ["e"])
    use_keys(ann, path, max_keys - 1)
    change_devices(ann, path, remove: ["e", "a"])

    shown = all_that_shows(ann, path)
    expect queue(keyed(ann, "first"), path, join: ["e"]).body == first.body
    expect queue(keyed(ann, "new"), path, join: ["f"]).status() == 429
    expect all_that_shows(ann, path) == shown
  })
}

test "once an account has used up its keys, a removal and its batch still get through" {
  with_few_keys(() => {
    ann = sign_up("ann")
    path = notebook_of_four(ann)
    use_keys(ann, path, max_keys)

    for _ in 0..2 {
      queued = queue(keyed(ann, "q"), path, remove: ["a"])
      expect queued.status() == 200 and queued.int_at("queued_removals") == 1
    }

    expect run_batch(keyed(ann, "r"), path).status() == 429
    expect run_batch(keyed(ann, "r"), path, since: 1).json_at("removed") == `["a"]`

    restart_after_power_loss()
    _ = queue(ann, path, remove: ["b"])
    expect run_batch(keyed(ann, "r"), path, since: 1).text_at("error") == "wrong_epoch"
    expect ann.get(path).int_at("epoch") == 2
    expect ann.get("{path}/devices").json_at("leaving") == `["b"]`
  })
}

test "whatever fails, the retry of a removal whose key was remembered doesn't remove it again" {
  with_few_keys(() => {
    ann = sign_up("ann")
    path = notebook_of_four(ann)
    first = queue(keyed(ann, "q"), path, remove: ["a"])
    change_devices(ann, path, join: ["a"])
    use_keys(ann, path, max_keys - 1)

    // The retries share their turn at the disk with writes that may fail.
    replies = simulate(() => tasks.map_index(4, i => {
      if i % 2 == 0 {
        queue(ann, path, join: ["e{i}"])
      } else {
        queue(keyed(ann, "q"), path, remove: ["a"])
      }
    }))

    for retry in [replies[1], replies[3]] {
      if retry.end is :status(200) { expect retry.body == first.body }
    }

    expect queue(keyed(ann, "q"), path, remove: ["b"]).text_at("error") == "key_reused"
    expect ann.get(path).int_at("queued_removals") == 0
  })
}

test "whatever fails, retries at once under forgotten keys lose no removal, and run one batch" {
  with_few_keys(() => {
    ann = sign_up("ann")
    path = notebook_of_four(ann)
    use_keys(ann, path, max_keys)
    replies = simulate(() => tasks.map(["a", "b"], device => {
      queued = queue(keyed(ann, device), path, remove: [device])
      (device, queued, run_batch(keyed(ann, "r"), path, since: 1))
    }))

    restart_after_power_loss()
    (saved, epoch) = (ann.get("{path}/devices"), ann.get(path).int_at("epoch"))
    expect epoch <= 2 and replies.count(((_, _, ran)) => ran.end is :status(200)) <= epoch - 1
    for (device, queued, _) in replies {
      if queued.end is :status(200) {
        expect texts_at(saved, "leaving").has(device) or not texts_at(saved, "devices").has(device)
      }
    }
  })
}

// Bo sends no keys, so his notebook shows what each of Ann's writes would do without one.
test "a new key never stops a removal, and any other write is refused or has its key remembered" (
  seed: Int,
) {
  with_few_keys(() => {
    (ann, bo) = (sign_up("ann"), sign_up("bo"))
    (path, twin) = (notebook_of_four(ann), notebook_of_four(bo))
    var rng = random.new(seed)
    for round in 0..40 {
      write = draw_write(edit rng, ann.get(path))
      writer = if rng.below(4) == 0 { ann } else { keyed(ann, "{round}") }
      reply = write.send(writer, path)
      if reply.status() == 429 {
        expect not write.must_get_through
      } else {
        expect reply.body.replace(path.trim_prefix("/notebooks/"), twin.trim_prefix("/notebooks/"))
          == write.send(bo, twin).body
      }

      // A key is remembered if another request can't use it.
      if reply.status() == 200 and writer != ann and not write.must_get_through {
        expect create_notebook(writer, "Trips").text_at("error") == "key_reused"
      }

      expect all_that_shows(ann, path)[1..] == all_that_shows(bo, twin)[1..]
    }
  })
}
