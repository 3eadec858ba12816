// Sending a write again under an idempotency key that was remembered.
import server/scenarios { Reply, wait }
import ../main { with_server }
import ./helpers {
  all_that_shows, change_devices, changes_json, create_notebook, expect_refusal, keyed, log_in,
  new_notebook, notebook_of_four, queue, restart_after_crash, restart_after_power_loss, run_batch,
  send_login, share_with, sign_up,
}

with scenarios

// A TestClient sends each header only once, so this writes the request by hand.
fn post_with_two_keys(token: Str, path: Str, body: Str) -> Reply {
  request = "POST {path} HTTP/1.1\r\nHost: 127.0.0.1\r\nAuthorization: Bearer {token}\r\n"
    + "Idempotency-Key: a\r\nIdempotency-Key: b\r\nContent-Length: {body.size}\r\n\r\n{body}"
  scenarios.connect_to("raw", scenarios.port)
  reply = scenarios.write_bytes("raw", request, 1s)
  scenarios.close("raw")
  reply
}

test "a notebook is made once for each idempotency key, even across a crash" {
  with_server(() => {
    ann = keyed(sign_up("ann"), "k")
    first = create_notebook(ann, "Recipes")
    expect first.status() == 201 and first.text_at("name") == "Recipes"

    restart_after_crash()
    expect create_notebook(ann, "Recipes").text_at("id") == first.text_at("id")
  })
}

test "a retry gets the first reply, although the first try has moved the epoch on" {
  with_server(() => {
    ann = sign_up("ann")
    path = notebook_of_four(ann)
    retrier = keyed(ann, "r")
    _ = queue(ann, path, remove: ["a"])
    expect run_batch(retrier, path, since: 0).text_at("error") == "wrong_epoch"
    first = run_batch(retrier, path, since: 1)  // The refusal didn't use up the key.
    _ = queue(ann, path, remove: ["b"])

    retried = run_batch(retrier, path, since: 1)
    expect retried.status() == 200 and retried.body == first.body
    unkeyed = run_batch(ann, path, since: 1)
    expect_refusal(unkeyed, 409, "wrong_epoch")
    expect ann.get("{path}/devices").json_at("leaving") == `["b"]`

    expect run_batch(ann, path, since: 2).status() == 200
    expect run_batch(retrier, path, since: 1).text_at("error") == "already_done"
  })
}

test "a retried batch doesn't deliver under the key of a device that has since been removed" {
  with_server(() => {
    ann = sign_up("ann")
    path = notebook_of_four(ann)
    retrier = keyed(ann, "r")
    _ = queue(ann, path, remove: ["a"])
    expect run_batch(retrier, path).contains(`"under":"k1.2"`)  // That's b's own key.

    change_devices(ann, path, remove: ["b"])
    _ = queue(ann, path, join: ["e"])

    retried = run_batch(retrier, path)
    expect not retried.contains(`"under":"k1.2"`)
    expect_refusal(retried, 409, "already_done")
    expect retried.header("x-already-done") == "1"
    expect ann.get(path).int_at("epoch") == 3

    _ = ann.delete(path)
    expect run_batch(retrier, path).text_at("error") == "already_done"
  })
}

test "for 24 hours, a retry repeats no join, share or batch, and after that it's a new request" {
  with_server(() => {
    ann = sign_up("ann")
    path = notebook_of_four(ann)
    join = changes_json([], ["phone"], [share_with("phone", 1)])
    first = keyed(ann, "j").post("{path}/queue", join)
    _ = run_batch(keyed(ann, "r"), path)
    change_devices(ann, path, remove: ["phone"])
    _ = queue(ann, path, remove: ["a"])
    shown = all_that_shows(ann, path)

    restarts = each(false, true)
    for delay in [23h, 59m] {
      wait(delay)
      if restarts { restart_after_power_loss() }

      later = log_in("ann")
      expect keyed(later, "j").post("{path}/queue", join).body == first.body
      expect run_batch(keyed(later, "r"), path).text_at("error") == "already_done"
      expect all_that_shows(later, path) == shown
    }

    wait(61m)
    expect keyed(ann, "j").post("{path}/queue", join).int_at("queued_shares") == 1
  })
}

// This runs with a crash, a power loss, a full disk or a failed sync at each write in turn.
test "whatever fails, an acknowledged removal is kept and a retry doesn't run it twice" {
  with_server(() => {
    ann = sign_up("ann")
    path = notebook_of_four(ann)
    (queuer, runner) = (keyed(ann, "q"), keyed(ann, "r"))
    (queued, ran) = simulate(() => (queue(queuer, path, remove: ["a"]), run_batch(runner, path)))

    saved = ann.get("{path}/devices")
    is_gone = saved.json_at("devices") == `["b","c","d"]`
    if queued.end is :status(200) { expect is_gone or saved.json_at("leaving") == `["a"]` }
    if ran.end is :status(200) { expect is_gone }

    expect queue(queuer, path, remove: ["a"]).status() == 200
    retried = run_batch(runner, path)
    expect retried.json_at("removed") == `["a"]` and ann.get(path).int_at("epoch") == 2
    if ran.end is :status(200) { expect retried.body == ran.body }
  })
}

test "the retry of a batch whose reply was too large to keep is refused, and `plan` has its plan" {
  with_server(() => {
    ann = sign_up("ann")
    path = new_notebook(ann)
    _ = queue(ann, path, join: List.filled_by(5_000, i => "d{i}".pad_end(128, 'x')))
    first = run_batch(keyed(ann, "r"), path, since: 0)
    expect first.status() == 200 and 1_150_000 < first.body.size < 1_300_000

    retried = run_batch(keyed(ann, "r"), path, since: 0)
    expect_refusal(retried, 409, "already_done")
    expect retried.header("x-already-done") == "1"
    expect ann.get("{path}/plan?since=0").body == first.json_at("plan")
  })
}

test "a write that has two idempotency keys is refused" {
  with_server(() => {
    path = notebook_of_four(sign_up("ann"))
    token = send_login("/login", "ann").text_at("token")
    refusals = [
      ("queue", `{"join":["e"]}`, "odd_key"),
      ("batches", "", "odd_key"),
      // These have their header read again, to see if they may go without it.
      ("queue", `{"remove":["a"]}`, "bad_request"),
      ("batches", `{"since":1}`, "bad_request"),
    ]

    for (route, body, code) in refusals {
      refused = post_with_two_keys(token, "{path}/{route}", body)
      expect refused.contains(code) and refused.contains("idempotency-key")
    }
  })
}
