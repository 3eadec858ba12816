// History with `under=top`.
import tasks
import server/scenarios
import ../main { with_server }
import ./helpers {
  change_devices, disk_writes, expect_bad_request, expect_refusal, history_steps, notebook_of_four,
  notebook_with_a_past, queue, restart_after_crash, run_batch, share_with, sign_up, steps_json,
}

with scenarios

test "with under=top, devices that read as far back get the same steps, and nothing is saved" {
  with_server(() => {
    ann = sign_up("ann")
    path = notebook_with_a_past(ann, share: [share_with("e", 1)])
    writes = disk_writes()
    for (device, own_key) in [("c", "k1.4"), ("d", "k1.5"), ("e", "k3.1")] {
      history = "{path}/history?device={device}"
      expect ann.get("{history}&under=top").body
        == `{"epoch":4,"device_key":"`
          + own_key
          + `","reads_from":1,"steps":[`
          + `{"key":"k1.0","under":"k4.1"},{"key":"k2.0","under":"k4.1"},`
          + `{"key":"k3.0","under":"k4.1"}],"next":null}`
      expect ann.get(history).json_at("steps") == steps_json([1, 2, 3], own_key)
      expect ann.get("{history}&under=own").body == ann.get(history).body
    }

    expect disk_writes() == writes
  })
}

test "history under the top key has the same pages" {
  with_server(() => {
    ann = sign_up("ann")
    path = notebook_with_a_past(ann, share: [share_with("e", 1)])
    history = "{path}/history?device=e&under=top&limit=2"
    (first, second) = (ann.get(history), ann.get("{history}&since=2"))
    expect first.json_at("steps") == steps_json([1, 2], "k4.1") and first.int_at("next") == 2
    expect second.json_at("steps") == steps_json([3], "k4.1") and second.json_at("next") == "null"
    for since in [3, 4] {
      expect ann.get("{history}&since={since}").json_at("steps") == "[]"
    }
  })
}

test "history follows the top key through removals, down to the last device's own" {
  with_server(() => {
    ann = sign_up("ann")
    path = notebook_with_a_past(ann, share: [share_with("e", 1)])
    change_devices(ann, path, remove: ["c"])
    if each(false, true) { restart_after_crash() }

    for device in ["d", "e"] {
      expect history_steps(ann, path, device, under: "top") == steps_json([1, 2, 3, 4], "k5.1")
    }

    change_devices(ann, path, remove: ["e"])
    expect history_steps(ann, path, "d", under: "top") == steps_json([1, 2, 3, 4, 5], "k1.5")
  })
}

test "history under the top key leaves out an epoch that had no key" {
  with_server(() => {
    ann = sign_up("ann")
    path = notebook_with_a_past(ann, share: [share_with("e", 1)])
    change_devices(ann, path, remove: ["c", "d", "e"])
    change_devices(ann, path, join: ["g", "h"], share: [share_with("g", 1), share_with("h", 1)])
    for device in ["g", "h"] {
      page = ann.get("{path}/history?device={device}&under=top")
      expect page.json_at("steps") == steps_json([1, 2, 3, 4], "k6.3")
        and page.json_at("next") == "null"
    }
  })
}

test "any other value of `under` is refused, before 404 and 409" {
  with_server(() => {
    ann = sign_up("ann")
    path = notebook_with_a_past(ann, share: [share_with("e", 1)])
    histories = [
      "{path}/history?device=d",
      "{path}/history?device=a",
      "{path}/history?device=d&since=5",
      "/notebooks/unknown/history?device=d",
    ]

    for history in histories {
      for under in ["under=", "under", "under=Top", "under=k4.1", "under=top+", "under=1"] {
        refused = ann.get("{history}&{under}")
        expect_bad_request(refused)
        expect refused.text_at("field") == "under"
      }
    }
  })
}

test "history under the top key has the same refusals" {
  with_server(() => {
    (ann, bo) = (sign_up("ann"), sign_up("bo"))
    path = notebook_with_a_past(ann, share: [share_with("e", 1)])
    expect bo.get("{path}/history?device=d&under=top").status() == 404

    _ = queue(ann, path, remove: ["d"])
    refusals = [
      ("device=c&since=5", 409, "future_epoch"),
      ("device=a", 404, "not_a_member"),
      ("device=d", 409, "leaving"),
    ]

    for (query, status, code) in refusals {
      refused = ann.get("{path}/history?{query}&under=top")
      expect_refusal(refused, status, code)
      expect refused.body == ann.get("{path}/history?{query}").body
    }
  })
}

// Here e reads from 3. It holds the top key, k4.1, but not k1.6, which is above just c and d.
test "a step stays below the top key while a member may not read it" {
  with_server(() => {
    ann = sign_up("ann")
    path = notebook_with_a_past(ann)
    hidden_from_e = `[{"key":"k1.0","under":"k1.6"},{"key":"k2.0","under":"k1.6"},`
      + `{"key":"k3.0","under":"k4.1"}]`
    for device in ["c", "d"] {
      expect history_steps(ann, path, device, under: "top") == hidden_from_e
    }

    expect history_steps(ann, path, "e", under: "top") == steps_json([3], "k4.1")

    // Nothing that's only queued counts: not e's share, a guest's join, or e's removal.
    _ = queue(ann, path, join: ["guest"], share: [share_with("e", 1)])
    expect history_steps(ann, path, "d", under: "top") == hidden_from_e
    _ = queue(ann, path, remove: ["e"])
    expect history_steps(ann, path, "d", under: "top") == hidden_from_e
  })
}

test "a share lets just the steps that it covers go under the top key" {
  with_server(() => {
    ann = sign_up("ann")
    path = notebook_with_a_past(ann)
    change_devices(ann, path, share: [share_with("e", 2)])
    expect history_steps(ann, path, "d", under: "top")
      == `[{"key":"k1.0","under":"k1.6"},{"key":"k2.0","under":"k4.1"},`
        + `{"key":"k3.0","under":"k4.1"},{"key":"k4.0","under":"k4.1"}]`
  })
}

test "a device that's paired with a guest gets older keys under its own" {
  with_server(() => {
    ann = sign_up("ann")
    path = notebook_of_four(ann)
    change_devices(ann, path, remove: ["a"], join: ["a"])
    expect history_steps(ann, path, "b", under: "top") == steps_json([1], "k1.2")
    expect history_steps(ann, path, "c", under: "top") == steps_json([1], "k1.6")
    expect history_steps(ann, path, "a", under: "top") == "[]"
  })
}

test "history that's asked for while a guest joins never goes under a key that the guest holds" {
  with_server(() => {
    ann = sign_up("ann")
    path = notebook_with_a_past(ann, share: [share_with("e", 1)])
    _ = queue(ann, path, join: ["guest"])
    replies = simulate(only: [], () => tasks.map([true, false, false], is_batch => {
      if is_batch { run_batch(ann, path) } else { ann.get("{path}/history?device=d&under=top") }
    }))

    for history in replies[1..] {
      expect history.json_at("steps")
        == if history.int_at("epoch") == 4 {
          steps_json([1, 2, 3], "k4.1")
        } else {
          steps_json([1, 2, 3, 4], "k1.6")
        }
    }
  })
}
