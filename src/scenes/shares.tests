// Letting a device read notes from before it joined.
import tasks
import server/scenarios
import ../main { with_server }
import ./helpers {
  all_that_shows, expect_bad_request, expect_refusal, history_steps, new_notebook,
  notebook_with_a_past, queue, restart_after_crash, restart_after_power_loss, run_batch, share_with,
  sign_up, steps_json,
}

with scenarios

test "a share survives a crash, takes effect at its batch, and adds nothing to the plan" {
  with_server(() => {
    ann = sign_up("ann")
    (path, twin) = (notebook_with_a_past(ann), notebook_with_a_past(ann))
    request = `{"join":["f"],"share":[{"device":"f","from":2},{"device":"e","from":1}]}`
    expect ann.post("{path}/queue", request).int_at("queued_shares") == 2
    _ = queue(ann, twin, join: ["f"])

    restart_after_crash()
    shares = `[{"device":"e","from":1},{"device":"f","from":2}]`
    expect ann.get("{path}/devices").json_at("sharing") == shares
    expect history_steps(ann, path, "e") == steps_json([3], "k3.1")
    expect ann.get("{path}/history?device=f").status() == 404

    batch = run_batch(ann, path)
    expect batch.json_at("shared") == shares
    expect batch.json_at("plan") == run_batch(ann, twin).json_at("plan")
    expect history_steps(ann, path, "f") == steps_json([2, 3, 4], "k5.1")
    expect history_steps(ann, path, "e") == steps_json([1, 2, 3, 4], "k3.1")

    listed = ann.get("{path}/devices")
    expect listed.json_at("sharing") == "[]"
    expect listed.json_at("reads_from")
      == `[{"device":"c","from":1},{"device":"d","from":1},`
        + `{"device":"e","from":1},{"device":"f","from":2}]`
  })
}

test "the earliest share wins, and is enough for a batch unless it adds nothing" {
  with_server(() => {
    ann = sign_up("ann")
    path = notebook_with_a_past(ann)
    for needless in [share_with("e", 3), share_with("e", 5), share_with("d", 2)] {
      queued = queue(ann, path, share: [needless])
      expect queued.status() == 200 and queued.int_at("queued_shares") == 0
      expect run_batch(ann, path).text_at("error") == "nothing_queued"
    }

    for from in [2, 1, 2] {
      expect queue(ann, path, share: [share_with("e", from)]).status() == 200
    }

    expect run_batch(ann, path, since: 3).text_at("error") == "wrong_epoch"
    expect ann.get("{path}/devices").json_at("sharing") == `[{"device":"e","from":1}]`

    batch = run_batch(ann, path, since: 4)
    expect batch.json_at("retired_keys") == `["k4.0"]`
    expect batch.json_at("plan.new_keys") == `["k5.0"]`
      and batch.int_at("plan.deliveries.size") == 1
    expect ann.get("{path}/history?device=e").int_at("reads_from") == 1
  })
}

test "a share is checked after the removals and joins, and if it's refused, nothing is queued" {
  with_server(() => {
    ann = sign_up("ann")
    path = notebook_with_a_past(ann)
    shown = all_that_shows(ann, path)
    too_late = [share_with("e", 6)]
    refusals = [
      (queue(ann, path, remove: ["c"], share: [share_with("c", 1)]), "leaving", "share[0]"),
      (
        queue(ann, path, join: ["f"], share: [share_with("f", 1), share_with("a", 1)]),
        "not_a_member",
        "share[1]",
      ),
      (queue(ann, path, share: too_late), "future_epoch", "share[0]"),
      (queue(ann, path, share: [share_with("a", 6)]), "future_epoch", "share[0]"),
      (queue(ann, path, share: [share_with("e", Int.max_value())]), "future_epoch", "share[0]"),
      (queue(ann, path, remove: ["e"], share: too_late), "future_epoch", "share[0]"),
      (queue(ann, path, remove: ["a"], share: too_late), "not_a_member", "remove[0]"),
      (queue(ann, path, join: ["c"], share: too_late), "already_a_member", "join[0]"),
    ]

    for (refused, code, field) in refusals {
      expect_refusal(refused, 409, code)
      expect refused.text_at("field") == field
    }

    crowd = List.filled_by(5_000, i => "d{i}")
    expect queue(ann, path, join: crowd, share: too_late).text_at("error") == "too_many_devices"
    expect all_that_shows(ann, path) == shown
  })
}

test "a share has just a device, and a whole number from 1 up" {
  with_server(() => {
    ann = sign_up("ann")
    path = notebook_with_a_past(ann)
    shown = all_that_shows(ann, path)
    not_epochs: List<Text> = ["0", "-1", `"1"`, "null", "1.5", "1e0", "9223372036854775808"]
    incomplete: List<Text> = [`{"device":"e"}`, `{"from":1}`, `{"device":"","from":1}`, "null"]
    for share in incomplete + not_epochs.map(from => `{"device":"e","from":` + from + "}") {
      expect_bad_request(ann.post("{path}/queue", `{"join":["f"],"share":[` + share + "]}"))
    }

    stray = ann.post("{path}/queue", `{"share":[{"device":"e","from":1,"to":2}]}`)
    expect_refusal(stray, 400, "unknown_name")
    expect all_that_shows(ann, path) == shown

    first = queue(ann, new_notebook(ann), join: ["x"], share: [share_with("x", 1)])
    expect first.int_at("queued_joins") == 1 and first.int_at("queued_shares") == 0
  })
}

test "a name that joins again starts afresh, even in the same batch" {
  with_server(() => {
    ann = sign_up("ann")
    path = notebook_with_a_past(ann)
    everyone: List<Text> = ["c", "d", "e", "f"]
    _ = queue(ann, path, join: ["f"], share: [share_with("e", 1), share_with("f", 1)])
    _ = queue(ann, path, remove: everyone, join: everyone, share: [share_with("c", 4)])
    expect run_batch(ann, path).json_at("shared") == `[{"device":"c","from":4}]`

    own_key = ann.get("{path}/catch-up?device=c").text_at("device_key")
    expect own_key.starts_with("k5.") and history_steps(ann, path, "c") == steps_json([4], own_key)
    for device in everyone[1..] {
      history = ann.get("{path}/history?device={device}")
      expect history.int_at("reads_from") == 5 and history.json_at("steps") == "[]"
    }
  })
}

// The share is then all that the request changes.
test "canceling a join drops its share, even if the same request joins the name again" {
  with_server(() => {
    ann = sign_up("ann")
    path = notebook_with_a_past(ann)
    _ = queue(ann, path, join: ["f"], share: [share_with("f", 1)])
    _ = queue(ann, path, remove: ["f"], join: ["f"])
    expect run_batch(ann, path).json_at("shared") == "[]" and history_steps(ann, path, "f") == "[]"
  })
}

test "when callers share and run batches at once, the earliest share wins, and none is lost" {
  with_server(() => {
    ann = sign_up("ann")
    path = notebook_with_a_past(ann)
    _ = queue(ann, path, join: ["f"])
    shares = [share_with("e", 2), share_with("f", 2), share_with("e", 1), share_with("f", 4)]
    _ = simulate(only: [], () => tasks.map(shares, share => {
      expect queue(ann, path, share: [share]).status() == 200
      run_batch(ann, path)
    }))

    expect ann.get("{path}/history?device=e").int_at("reads_from") == 1
    expect ann.get("{path}/history?device=f").int_at("reads_from") == 2
  })
}

test "whatever fails, an acknowledged share is kept, and takes effect just when its batch is saved" {
  with_server(() => {
    ann = sign_up("ann")
    path = notebook_with_a_past(ann)
    (queued, ran) =
      simulate(() => (queue(ann, path, share: [share_with("e", 1)]), run_batch(ann, path)))

    restart_after_power_loss()
    history = ann.get("{path}/history?device=e")
    has_run = history.int_at("epoch") == 5
    expect history.int_at("reads_from") == if has_run { 1 } else { 3 }
    if ran.end is :status(200) { expect has_run }
    if queued.end is :status(200) and not has_run {
      expect run_batch(ann, path).json_at("shared") == `[{"device":"e","from":1}]`
    }
  })
}
