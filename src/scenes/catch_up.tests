// One device's way to the current notebook key.
import server/scenarios { day, wait }
import ../main { with_server }
import ./helpers { change_devices, log_in, notebook_of_four, queue, run_batch, sign_up }

with scenarios

test "a device that was offline for weeks skips the keys that came and went" {
  with_server(() => {
    before = sign_up("ann")
    path = notebook_of_four(before)
    for (leaving, joining) in [("a", "e"), ("e", "f"), ("f", "g")] {
      change_devices(before, path, remove: [leaving], join: [joining])
      wait(day * 7)
    }

    ann = log_in("ann")
    expect ann.get("{path}/catch-up?device=c&since=1").body
      == `{"epoch":4,"notebook_key":"k4.0","device_key":"k1.4","steps":[`
        + `{"key":"k4.3","under":"k1.6"},{"key":"k4.0","under":"k4.3"}]}`
    expect ann.get("{path}/catch-up?device=c").json_at("steps.0") == `{"key":"k1.6","under":"k1.4"}`
    expect ann.get("{path}/catch-up?device=c&since=4").json_at("steps") == "[]"
    expect ann.get("{path}/catch-up?device=c&since=5").text_at("error") == "future_epoch"
  })
}

test "a device can't catch up before it has joined, or once its removal is queued" {
  with_server(() => {
    ann = sign_up("ann")
    path = notebook_of_four(ann)
    _ = queue(ann, path, remove: ["a", "b"], join: ["b", "Jo's phone/2"])
    newcomer = "{path}/catch-up?device=Jo%27s%20phone%2F2"
    expect ann.get("{path}/catch-up?device={each("a", "b")}").text_at("error") == "leaving"
    expect ann.get(newcomer).status() == 404

    _ = run_batch(ann, path)
    expect ann.get("{path}/catch-up?device=a").text_at("error") == "not_a_member"
    expect ann.get("{path}/catch-up?device=b").text_at("device_key").starts_with("k2.")
    expect ann.get(newcomer).status() == 200
  })
}
