// Queuing joins and removals.
import server/scenarios
import ../main { with_server }
import ./helpers { expect_refusal, new_notebook, queue, restart_after_crash, sign_up }

with scenarios

test "queued changes survive a crash" {
  with_server(() => {
    ann = sign_up("ann")
    path = new_notebook(ann)
    expect queue(ann, path, join: ["phone", "laptop", "tablet"]).int_at("queued_joins") == 3
    expect queue(ann, path, remove: ["tablet"]).int_at("queued_joins") == 2

    restart_after_crash()
    expect ann.get("{path}/devices").json_at("joining") == `["laptop","phone"]`
  })
}

test "a refused request says which device was wrong, and queues nothing" {
  with_server(() => {
    ann = sign_up("ann")
    path = new_notebook(ann)
    _ = queue(ann, path, join: ["phone"])

    stranger = queue(ann, path, remove: ["phone", "fone"])
    expect_refusal(stranger, 409, "not_a_member")
    expect stranger.text_at("field") == "remove[1]"

    twice = queue(ann, path, join: ["laptop", "phone"])
    expect_refusal(twice, 409, "already_a_member")
    expect twice.text_at("field") == "join[1]"

    crowd = List.filled_by(5_000, i => "d{i}")
    expect queue(ann, path, join: crowd).text_at("error") == "too_many_devices"
    expect queue(ann, path, join: [each("", "a".repeat(129))]).status() == 400
    expect ann.get("{path}/devices").json_at("joining") == `["phone"]`
  })
}
