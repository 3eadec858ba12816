// Running a batch, its plan, and the epoch that it names.
import tasks
import server/scenarios
import ../main { with_server }
import ./helpers {
  expect_refusal, notebook_of_four, queue, restart_after_crash, restart_after_power_loss, run_batch,
  sign_up, texts_at,
}

with scenarios

test "a batch says what to make, deliver and retire, and its plan survives a crash" {
  with_server(() => {
    ann = sign_up("ann")
    path = notebook_of_four(ann)
    _ = queue(ann, path, remove: ["a"], join: ["e"])
    batch = run_batch(ann, path)
    expect batch.json_at("removed") == `["a"]`
    expect batch.json_at("retired_keys") == `["k1.1","k1.3","k1.7","k1.0"]`
    expect batch.int_at("plan.since") == 1 and batch.int_at("plan.epoch") == 2
    expect batch.text_at("plan.notebook_key") == "k2.0"
    expect batch.json_at("plan.device_keys") == `[{"device":"e","key":"k2.1"}]`
    expect batch.json_at("plan.new_keys") == `["k2.2","k2.3","k2.0"]`
    expect batch.json_at("plan.deliveries")
      == `[{"key":"k2.2","under":"k2.1"},`
        + `{"key":"k2.2","under":"k1.2"},{"key":"k2.3","under":"k2.2"},`
        + `{"key":"k2.3","under":"k1.6"},{"key":"k2.0","under":"k2.3"}]`

    restart_after_crash()
    expect ann.get("{path}/plan?since=1").body == batch.json_at("plan")
    expect ann.get("{path}/devices").body
      == `{"devices":["b","c","d","e"],"leaving":[],"joining":[],"reads_from":[`
        + `{"device":"b","from":1},{"device":"c","from":1},{"device":"d","from":1},`
        + `{"device":"e","from":2}],"sharing":[]}`
    expect run_batch(ann, path).text_at("error") == "nothing_queued"
  })
}

test "a plan can start from any epoch that has happened" {
  with_server(() => {
    ann = sign_up("ann")
    path = notebook_of_four(ann)
    whole = ann.get("{path}/plan")
    expect whole.int_at("device_keys.size") == 4 and whole.int_at("deliveries.size") == 7
    expect ann.get("{path}/plan?since=1").int_at("deliveries.size") == 0
    expect ann.get("{path}/plan?since=2").text_at("error") == "future_epoch"
    expect ann.get("{path}/plan?since=-1").status() == 400
  })
}

test "removing every device retires every key" {
  with_server(() => {
    ann = sign_up("ann")
    path = notebook_of_four(ann)
    _ = queue(ann, path, remove: ["a", "b", "c", "d"])
    batch = run_batch(ann, path)
    expect batch.int_at("retired_keys.size") == 8 and batch.int_at("plan.deliveries.size") == 0
    expect batch.json_at("plan.notebook_key") == "null"
  })
}

test "a batch that names the notebook's epoch runs just as one that names none" {
  with_server(() => {
    ann = sign_up("ann")
    (path, twin) = (notebook_of_four(ann), notebook_of_four(ann))
    _ = queue(ann, path, remove: ["a"])
    _ = queue(ann, twin, remove: ["a"])

    batch = run_batch(ann, path, since: 1)
    expect batch.status() == 200 and batch.body == run_batch(ann, twin).body
    expect batch.json_at("retired_keys") == `["k1.1","k1.3","k1.7","k1.0"]`
    expect batch.json_at("plan.new_keys") == `["k2.1","k2.0"]`
  })
}

test "a wrong epoch is refused after an unknown notebook, and before an empty queue" {
  with_server(() => {
    ann = sign_up("ann")
    path = notebook_of_four(ann)
    for since in [0, 2, Int.max_value()] {
      refused = run_batch(ann, path, since)
      expect refused.status() == 409
      expect refused.body
        == `{"error":"wrong_epoch","message":"since: the notebook is at epoch 1","field":"since"}`
    }

    empty = run_batch(ann, path, since: 1)
    expect_refusal(empty, 409, "nothing_queued")
    expect run_batch(sign_up("bo"), path, since: 0).status() == 404
  })
}

// With `only: []` there are no faults, and just the order of the server's tasks changes.
test "when callers remove devices and run batches at once, each removal is in just one batch" {
  with_server(() => {
    ann = sign_up("ann")
    path = notebook_of_four(ann)
    devices: List<Text> = ["a", "b", "c"]
    replies = simulate(only: [], () => tasks.map(devices, device => {
      expect queue(ann, path, remove: [device]).status() == 200
      run_batch(ann, path)
    }))

    batches = replies.filter(reply => reply.status() == 200)
    expect batches.size + replies.count(reply => reply.contains("nothing_queued")) == 3
    removed = batches.flat_map(batch => texts_at(batch, "removed"))
    expect removed.sorted() == devices
    expect batches.map(batch => batch.int_at("plan.epoch")).sorted()
      == List.filled_by(batches.size, i => i + 2)
    expect ann.get("{path}/devices").json_at("devices") == `["d"]`
  })
}

test "when callers send batches from the same epoch at once, just one runs, and no join is lost" {
  with_server(() => {
    ann = sign_up("ann")
    path = notebook_of_four(ann)
    devices = List.filled_by(8, i => "e{i}")
    replies = simulate(only: [], () => tasks.map(devices, device => {
      expect queue(ann, path, join: [device]).status() == 200
      run_batch(ann, path, since: 1)
    }))

    expect replies.count(reply => reply.status() == 200) == 1
    expect replies.count(reply => reply.status() == 409 and reply.contains("wrong_epoch")) == 7
    expect ann.get(path).int_at("epoch") == 2
    saved = ann.get("{path}/devices")
    expect (texts_at(saved, "devices") + texts_at(saved, "joining")).sorted()
      == ["a", "b", "c", "d"] + devices
  })
}

test "whatever fails, a batch that's sent again from the same epoch doesn't run twice" {
  with_server(() => {
    ann = sign_up("ann")
    path = notebook_of_four(ann)
    _ = queue(ann, path, remove: ["a"])
    first = simulate(() => run_batch(ann, path, since: 1))
    _ = queue(ann, path, join: ["e"])

    again = run_batch(ann, path, since: 1)
    if first.end is :status(200) { expect again.text_at("error") == "wrong_epoch" }
    if first.end is :status(507) { expect again.status() == 200 }
    expect ann.get(path).int_at("epoch") == 2
    expect ann.get(path).int_at("queued_joins") == if again.status() == 200 { 0 } else { 1 }
  })
}

// The second request saves nothing itself, so it mustn't be answered until the first is safe.
test "whatever fails, a removal that two callers ask for at once is kept if either is told so" {
  with_server(() => {
    ann = sign_up("ann")
    path = notebook_of_four(ann)
    replies = simulate(() => tasks.map([1, 2], _ => queue(ann, path, remove: ["a"])))

    restart_after_power_loss()
    if replies.any(reply => reply.end is :status(200)) {
      expect ann.get("{path}/devices").json_at("leaving") == `["a"]`
    }
  })
}
