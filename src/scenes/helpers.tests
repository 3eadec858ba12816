// The requests, notebooks and faults that the scenes in this folder share.
import json
import random
import server/scenarios {
  Reply, TestClient, anonymous, as_user, kill, main_host, power_loss, start,
}
import ../app_model { Share }

// Requests.

pub fn send_login(path: Str, name: Str) -> Reply {
  anonymous().post(path, "name={name}&password={name}+password", :form)
}

pub fn sign_up(name: Str) -> TestClient { as_user(name).with_login(send_login("/join", name)) }

pub fn log_in(name: Str) -> TestClient { as_user(name).with_login(send_login("/login", name)) }

pub fn keyed(client: TestClient, key: Str) -> TestClient {
  client.with_header("idempotency-key", key)
}

pub fn create_notebook(client: TestClient, name: Str) -> Reply {
  client.post("/notebooks", json.object().put("name", name).finish())
}

// Each value is already JSON.
pub fn object_of(fields: [(Text, Text)]) -> Text {
  "\{{fields.map(((name, value)) => "\"{name}\":{value}").join(",")}}"
}

pub fn share_with(device: Str, from: Int) -> Share { Share { device, from } }

pub fn changes_json(remove: [Text], join: [Text], share: [Share]) -> Text {
  changes = json.object().put("remove", remove).put("join", join)
  if share.is_empty() { changes.finish() } else { changes.put("share", share).finish() }
}

pub fn queue(
  client: TestClient,
  path: Str,
  remove: [Text] = [],
  join: [Text] = [],
  share: [Share] = [],
) -> Reply {
  client.post("{path}/queue", changes_json(remove, join, share))
}

pub fn batch_json(since: Int?) -> Text {
  if since is some(epoch) { json.object().put("since", epoch).finish() } else { "" }
}

// A batch's `since`, which may be left out, right or wrong.
pub fn draw_since(edit rng: random.Rng, epoch: Int) -> Int? {
  match rng.below(5) {
    0 | 1 => none
    2 | 3 => epoch
    else => rng.below(epoch + 3)
  }
}

pub fn run_batch(client: TestClient, path: Str, since: Int? = none) -> Reply {
  client.post("{path}/batches", batch_json(since))
}

pub fn change_devices(
  client: TestClient,
  path: Str,
  remove: [Text] = [],
  join: [Text] = [],
  share: [Share] = [],
) {
  expect queue(client, path, remove, join, share).status() == 200
  expect run_batch(client, path).status() == 200
}

// Notebooks to start from.

// Makes a notebook, and returns its path.
pub fn new_notebook(client: TestClient) -> Text {
  "/notebooks/{create_notebook(client, "Recipes").text_at("id")}"
}

// Makes a notebook that's at epoch 1. The own keys of a, b, c and d are k1.1, k1.2, k1.4 and k1.5.
// Above a and b is k1.3, above c and d is k1.6, and above those is k1.7.
pub fn notebook_of_four(client: TestClient) -> Text {
  path = new_notebook(client)
  change_devices(client, path, join: ["a", "b", "c", "d"])
  path
}

// Makes a notebook that's at epoch 4. The own keys of c, d and e are k1.4, k1.5 and k3.1, and the
// top key is k4.1. `share` is queued with e's join, and without one, e reads from 3.
pub fn notebook_with_a_past(client: TestClient, share: [Share] = []) -> Text {
  path = notebook_of_four(client)
  change_devices(client, path, remove: ["a"])
  change_devices(client, path, join: ["e"], share: share)
  change_devices(client, path, remove: ["b"])
  path
}

// Replies.

pub fn texts_at(reply: Reply, path: Str) -> List<Text> {
  json.decode<List<Text>>(reply.json_at(path))
}

// The JSON of the steps that deliver these epochs' notebook keys.
pub fn steps_json(epochs: [Int], under: Str) -> Text {
  steps = epochs.map(epoch => json.object().put("key", "k{epoch}.0").put("under", under).finish())
  "[{steps.join(",")}]"
}

pub fn history_steps(client: TestClient, path: Str, device: Str, under: Str? = none) -> Text {
  option = if under is some(key) { "&under={key}" } else { "" }
  client.get("{path}/history?device={device}{option}").json_at("steps")
}

pub fn all_that_shows(client: TestClient, path: Str) -> List<Text> {
  [client.get(path).body, client.get("{path}/devices").body, client.get("{path}/plan").body]
}

pub fn expect_refusal(reply: Reply, status: Int, code: Str) {
  expect reply.status() == status and reply.text_at("error") == code
}

pub fn expect_bad_request(reply: Reply) { expect_refusal(reply, 400, "bad_request") }

// The machine.

pub fn restart_after_crash() {
  kill()
  start([])
}

// This also loses what wasn't synced.
pub fn restart_after_power_loss() {
  power_loss()
  start([])
}

pub fn disk_writes() -> Int { main_host().edit_disk(disk => disk.changes_tried) }
