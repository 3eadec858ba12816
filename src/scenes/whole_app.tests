// Generated requests, with each reply checked against the model in src/app_model.tests.
import random
import server/scenarios { Call, TestClient }
import ../app_model { App }
import ../main { with_server }
import ./helpers {
  batch_json, changes_json, draw_since, expect_refusal, keyed, new_notebook,
  restart_after_power_loss, share_with, sign_up,
}

with scenarios

const some_devices: List<Text> = List.filled_by(14, i => "d{i}")

fn draw_devices(edit rng: random.Rng, from: [Text]) -> List<Text> {
  // Now and then any device will do, so that some requests are refused.
  if rng.below(10) == 0 {
    return List.filled_by(2, _ => some_devices[rng.below(some_devices.size)])
  }

  var drawn = copy from
  rng.shuffle(edit drawn)
  drawn.truncate(rng.below(1 << rng.below(5)))
  drawn
}

// A write that was accepted, with the notebook's epoch after it.
pub data Accepted { call: Call, reply: Text, epoch: Int }

pub fn queue_some(client: TestClient, path: Str, edit app: App, edit rng: random.Rng) -> Accepted? {
  remove = draw_devices(edit rng, some_devices.filter(device => app.has_heard_of(device)))
  join = draw_devices(
    edit rng,
    some_devices.filter(device => remove.has(device) or not app.has_heard_of(device)),
  )
  readers = join + some_devices.filter(device => app.will_have(device) and not remove.has(device))
  share = draw_devices(edit rng, readers + readers).map(device => {
    share_with(
      device,
      from: if rng.below(40) == 0 { app.epoch + 2 } else { 1 + rng.below(app.epoch + 1) },
    )
  })

  call = client.new_request("POST", "{path}/queue", changes_json(remove, join, share))
  reply = call.send()
  if app.queue(remove, join, share) is some(code) {
    expect_refusal(reply, 409, code)
    return none
  }

  expect reply.status() == 200
  Accepted { call, reply: reply.body, epoch: app.epoch }
}

fn run_queued(client: TestClient, path: Str, edit app: App, since: Int?) -> Accepted? {
  call = client.new_request("POST", "{path}/batches", batch_json(since))
  reply = call.send()
  if app.batch_refusal(since) is some(code) {
    expect_refusal(reply, 409, code)
    return none
  }

  app.carry_out(reply.body)
  Accepted { call, reply: reply.body, epoch: app.epoch }
}

// A retry gets the first reply, unless that has instructions that are out of date.
fn expect_safe_retry(earlier: Accepted, app: App) {
  reply = earlier.call.send()
  app.expect_no_retired_key_is_used(reply.body)
  if earlier.reply.contains("deliveries") and earlier.epoch < app.epoch {
    expect_refusal(reply, 409, "already_done")
  } else {
    expect reply.body == earlier.reply
  }
}

fn expect_to_catch_up(client: TestClient, path: Str, app: App, device: Text, since: Int) {
  reply = client.get("{path}/catch-up?device={device}&since={since}")
  match app.catch_up_refusal(device) {
    some(code) => expect reply.text_at("error") == code
    none => app.expect_catch_up(device, since, reply.body)
  }
}

fn expect_history(client: TestClient, path: Str, app: App, device: Text, since: Int, limit: Size) {
  for (query, under) in [("", "own"), ("&under=top", "top")] {
    reply = client.get("{path}/history?device={device}&since={since}&limit={limit}{query}")
    app.expect_no_retired_key_is_used(reply.body)
    match app.catch_up_refusal(device) {
      some(code) => expect reply.text_at("error") == code
      none => app.expect_history(device, since, limit, under, reply.body)
    }
  }
}

test "an app that goes only by the replies keeps its devices in, and removed ones out" (seed: Int) {
  with_server(() => {
    ann = sign_up("ann")
    path = new_notebook(ann)
    var app = App(), rng = random.new(seed), writes = List<Accepted>()
    for round in 0..30 {
      writer = keyed(ann, "{round}")
      accepted = match rng.below(10) {
        0 => {
          restart_after_power_loss()
          none
        }
        1..=5 => queue_some(writer, path, edit app, edit rng)
        else => run_queued(writer, path, edit app, draw_since(edit rng, app.epoch))
      }

      if accepted is some(write) { writes.push(write) }
      if rng.choice(writes) is some(earlier) { expect_safe_retry(earlier, app) }

      app.expect_devices(ann.get("{path}/devices").body)
      since = rng.below(app.epoch + 1)
      app.expect_plan(since, ann.get("{path}/plan?since={since}").body)
      for _ in 0..2 {
        device = some_devices[rng.below(some_devices.size)]
        expect_to_catch_up(ann, path, app, device, since)
        expect_history(ann, path, app, device, rng.below(since + 1), 1 + rng.below(5))
      }
    }
  })
}
