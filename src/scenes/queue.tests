// Queuing joins and removals.
import server/scenarios
import ../main { with_server }
import ./helpers {
  expect_bad_request, expect_refusal, new_notebook, notebook_of_four, queue, restart_after_crash,
  run_batch, sign_up, texts_at,
}

with scenarios

test "queued changes survive a crash" {
  with_server(() => {
    ann = sign_up("ann")
    path = new_notebook(ann)
    expect queue(ann, path, join: ["phone", "laptop", "tablet"]).int_at("queued_joins") == 3
    expect queue(ann, path, remove: ["tablet"]).int_at("queued_joins") == 2

    restart_after_crash()
    expect ann.get("{path}/devices").json_at("joining") == `["laptop","phone"]`
  })
}

test "a refused request says which device was wrong, and queues nothing" {
  with_server(() => {
    ann = sign_up("ann")
    path = new_notebook(ann)
    _ = queue(ann, path, join: ["phone"])

    stranger = queue(ann, path, remove: ["phone", "fone"])
    expect_refusal(stranger, 409, "not_a_member")
    expect stranger.text_at("field") == "remove[1]"

    twice = queue(ann, path, join: ["laptop", "phone"])
    expect_refusal(twice, 409, "already_a_member")
    expect twice.text_at("field") == "join[1]"

    crowd = List.filled_by(5_000, i => "d{i}")
    expect queue(ann, path, join: crowd).text_at("error") == "too_many_devices"
    expect queue(ann, path, join: [each("", "a".repeat(129))]).status() == 400
    expect ann.get("{path}/devices").json_at("joining") == `["phone"]`
  })
}

test "queued removals are listed by name, and a batch reports them in the order that they came" {
  with_server(() => {
    ann = sign_up("ann")
    path = notebook_of_four(ann)
    _ = queue(ann, path, remove: ["d", "a"])
    _ = queue(ann, path, remove: ["c"])
    expect ann.get("{path}/devices").json_at("leaving") == `["a","c","d"]`

    batch = run_batch(ann, path, since: 1)
    expect batch.json_at("removed") == `["d","a","c"]`
    expect batch.json_at("plan.new_keys") == `["k2.0"]`
    expect batch.json_at("plan.deliveries") == `[{"key":"k2.0","under":"k1.2"}]`

    empty = run_batch(ann, path, since: 2)
    expect_refusal(empty, 409, "nothing_queued")
    expect empty.text_at("message") == "No join or removal is queued."
  })
}

test "device names are compared, measured and sorted as bytes" {
  with_server(() => {
    ann = sign_up("ann")
    path = notebook_of_four(ann)
    long = "\u{e9}".repeat(64)
    joined = queue(ann, path, join: ["A", "a ", "\u{e9}", "e\u{301}", long])
    expect joined.status() == 200 and joined.int_at("queued_joins") == 5

    too_long = queue(ann, path, join: [long + "x"])
    expect_bad_request(too_long)
    expect too_long.text_at("field") == "join[0]"
    expect_refusal(queue(ann, path, remove: ["B"]), 409, "not_a_member")

    _ = run_batch(ann, path)
    expect texts_at(ann.get("{path}/devices"), "devices")
      == ["A", "a", "a ", "b", "c", "d", "e\u{301}", "\u{e9}", long]
  })
}
