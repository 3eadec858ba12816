// Data that an earlier release wrote.
import server/scenarios { main_host, start }
import ../main { with_stopped_server }
import ./helpers { change_devices, history_steps, keyed, log_in, run_batch, share_with, steps_json }
import ./history { expect_history_of_that_past }

with scenarios

// The last release without shares wrote this in a scene. Ann's first notebook is as
// `notebook_with_a_past` leaves it, with f queued to join, and its last batch had the idempotency
// key "r". In her second, a joined and was then removed.
const data_before_shares = embed "../../test/before_shares/"

fn with_data_before_shares(scenario: fn()) {
  with_stopped_server(() => {
    main_host().edit_disk(disk => {
      for (name, contents) in data_before_shares { disk.files["data/{name}"] = contents }
    })

    start([])
    scenario()
  })
}

test "in data from before shares, each member reads from when it joined" {
  with_data_before_shares(() => {
    ann = log_in("ann")
    path = "/notebooks/{ann.get("/notebooks").text_at("notebooks.0.id")}"
    expect ann.get("{path}/devices").body
      == `{"devices":["c","d","e"],"leaving":[],"joining":["f"],"reads_from":[`
        + `{"device":"c","from":1},{"device":"d","from":1},{"device":"e","from":3}],"sharing":[]}`
    expect_history_of_that_past(ann, path)
    expect run_batch(keyed(ann, "r"), path).json_at("removed") == `["b"]`

    change_devices(ann, path, share: [share_with("e", 1)])
    expect history_steps(ann, path, "e") == steps_json([1, 2, 3, 4], "k3.1")
  })
}

test "if data from before shares ends in an empty epoch, history leaves that out" {
  with_data_before_shares(() => {
    ann = log_in("ann")
    path = "/notebooks/{ann.get("/notebooks").text_at("notebooks.1.id")}"
    change_devices(ann, path, join: ["b"], share: [share_with("b", 1)])
    expect history_steps(ann, path, "b") == steps_json([1], "k3.1")
  })
}
