// A device's old notebook keys, under its own key.
import server/scenarios { TestClient }
import ../main { with_server }
import ./helpers {
  change_devices, expect_refusal, notebook_of_four, notebook_with_a_past, queue,
  restart_after_crash, share_with, sign_up, steps_json,
}

with scenarios

pub fn expect_history_of_that_past(client: TestClient, path: Str) {
  history = "{path}/history"
  expect client.get("{history}?device=d&since=1").body
    == `{"epoch":4,"device_key":"k1.5","reads_from":1,"steps":[`
      + `{"key":"k2.0","under":"k1.5"},{"key":"k3.0","under":"k1.5"}],"next":null}`
  expect client.get("{history}?device=d").json_at("steps") == steps_json([1, 2, 3], "k1.5")
  expect client.get("{history}?device=d&since={each(3, 4)}").json_at("steps") == "[]"

  newer = client.get("{history}?device=e")
  expect newer.int_at("reads_from") == 3 and newer.json_at("steps") == steps_json([3], "k3.1")
}

test "history has the notebook keys that a device missed, from when it joined" {
  with_server(() => {
    ann = sign_up("ann")
    expect_history_of_that_past(ann, notebook_with_a_past(ann))
  })
}

test "history is refused just as catch-up is" {
  with_server(() => {
    ann = sign_up("ann")
    path = notebook_with_a_past(ann)
    expect sign_up("bo").get("{path}/history?device=d").status() == 404

    _ = queue(ann, path, remove: ["d", "e"], join: ["e", "f"])
    refusals = [
      ("device=c&since=5", 409, "future_epoch"),
      ("device=d&since=5", 409, "future_epoch"),
      ("device=a&since=9223372036854775807", 409, "future_epoch"),
      ("device=d", 409, "leaving"),
      ("device=e", 409, "leaving"),
      ("device=a", 404, "not_a_member"),
      ("device=f", 404, "not_a_member"),
      ("device=c&since=-1", 400, "bad_request"),
      ("since=1", 400, "bad_request"),
    ]

    for (query, status, code) in refusals {
      refused = ann.get("{path}/history?{query}")
      expect_refusal(refused, status, code)
      expect refused.body == ann.get("{path}/catch-up?{query}").body
    }
  })
}

test "a page of history has 200 steps, or from 1 to 1,000" {
  with_server(() => {
    ann = sign_up("ann")
    path = notebook_of_four(ann)
    for _ in 0..201 { change_devices(ann, path, remove: ["a"], join: ["a"]) }

    history = "{path}/history?device=d"
    pages = [
      ("", 200, "200"),
      ("&since=200", 1, "null"),
      ("&limit=1", 1, "1"),
      ("&limit=201", 201, "null"),
      ("&limit=1000", 201, "null"),
    ]
    for (query, size, next) in pages {
      page = ann.get("{history}{query}")
      expect page.int_at("steps.size") == size and page.json_at("next") == next
    }

    for limit in ["0", "1001", "-1", "1.5", "x"] {
      expect ann.get("{history}&limit={limit}").status() == 400
    }
  })
}

test "history leaves out an epoch in which the notebook had no devices" {
  with_server(() => {
    ann = sign_up("ann")
    path = notebook_with_a_past(ann)
    change_devices(ann, path, remove: ["c", "d", "e"])
    change_devices(ann, path, join: ["g"], share: [share_with("g", 1)])

    history = "{path}/history?device=g"
    (first, second) = (ann.get("{history}&limit=2"), ann.get("{history}&since=2&limit=2"))
    expect first.json_at("steps") == steps_json([1, 2], "k6.1") and first.int_at("next") == 2
    expect second.json_at("steps") == steps_json([3, 4], "k6.1")
      and second.json_at("next") == "null"

    change_devices(ann, path, join: ["h"])
    restart_after_crash()
    expect ann.get("{history}&since=3").json_at("steps") == steps_json([4, 6], "k6.1")
  })
}
