// Checks the built server, with real sockets and files. It runs in an empty folder, with the
// program's path in PROGRAM, a free port in PORT, and its address in URL.
import exec
import json { Json }
import settings
import tasks
import unix
import web

data Login is Json { name: Text, password: Text }
data Joined is Json { token: Text }
data NewNotebook is Json { name: Text }
data Notebook is Json { id: Text, epoch: Int, device_count: Int, queued_removals: Int }
data Share is Json { device: Text, from: Int }
data Changes is Json { remove: List<Text>, join: List<Text>, share: List<Share> = [] }
data Since is Json { since: Int }
data Step is Json { key: Text, under: Text }
data Plan is Json { epoch: Int, notebook_key: Text, new_keys: List<Text>, deliveries: List<Step> }

data Batch is Json {
  removed: List<Text>,
  retired_keys: List<Text>,
  plan: Plan,
  shared: List<Share>,
}

data CatchUp is Json { notebook_key: Text, device_key: Text, steps: List<Step> }
data History is Json { device_key: Text, steps: List<Step>, next: Int? }
data Devices is Json { devices: List<Text>, reads_from: List<Share> }

const max_devices = 5_000
const small_memory: Setting = "192M"

fn main() {
  with_server("keys", (_, api) => remove_after_a_day_of_keys(api))
  with_server("full", remove_with_keys_when_memory_is_full)

  // These share their data, so that the last one has to open large notebooks in little memory.
  with_server("large", (server, api) => {
    change_a_full_notebook(edit server, api)
    encrypt_each_old_key_once(api)
    share_a_long_history(api)
    remove_when_memory_is_full(edit server, api)
  })
}

// The scenarios.

fn remove_after_a_day_of_keys(api: web.Client) {
  id = new_notebook(api)
  _ = change_devices(api, id, [], ["a", "b", "c", "d"])
  first = queue_keyed(api, "first", id, [], ["e"])
  _ = tasks.map_index(99_999, max_tasks: 32, i => queue_keyed(api, "{i}", id, [], []).epoch)
  ensure(status_of_joining(keyed(api, "f"), id, ["f"]) == 429, "an account has 100,000 keys")

  remove_with_keys(api, id, "a", since: 1)
  _ = change_devices(api, id, ["e"], [])
  ensure(queue_keyed(api, "first", id, [], ["e"]) == first, "the join's retry gets its reply")
  ensure(status_of_batch(api, id) == 409, "neither join is queued")
}

// With memory short, an account that has 1,000 keys is given no more.
fn remove_with_keys_when_memory_is_full(edit server: Server, api: web.Client) {
  server.restart(memory: small_memory)
  (id, busy) = (new_notebook(api), new_notebook(api))
  _ = change_devices(api, id, [], List.filled_by(300, i => "d{i}"))
  _ = change_devices(api, busy, [], ["p"])
  for epoch in 1..=500 by 2 {
    _ = queue_keyed(api, "queue {epoch}", busy, [], ["q"])
    _ = run_keyed_batch(api, "batch {epoch}", busy, since: epoch)
    _ = queue_keyed(api, "queue {epoch + 1}", busy, ["q"], [])
    _ = run_keyed_batch(api, "batch {epoch + 1}", busy, since: epoch + 1)
  }

  (stranger, devices) = (sign_up("bo"), List.filled_by(300, i => "d{i}".pad_end(36, 'x')))
  fill_memory(stranger, notebooks: 4_000, spare => {
    status = status_of_joining(stranger, spare, devices)
    if status == 200 { status_of_batch(stranger, spare) } else { status }
  })

  ensure(status_of_joining(keyed(api, "e"), id, ["e"]) == 507, "a keyed join is refused")
  remove_with_keys(api, id, "d0", since: 1)

  server.restart(memory: small_memory)
  kept = api.get_json<Notebook>("/notebooks/{id}")
  ensure(kept.epoch == 2 and kept.device_count == 299, "the removal is kept")
  remove_with_keys(api, id, "d1", since: 2)
}

fn change_a_full_notebook(edit server: Server, api: web.Client) {
  (id, first, second) = (new_notebook(api), full_house("a"), full_house("b"))
  _ = change_devices(api, id, [], first)
  replaced = change_devices(api, id, first, second)
  ensure(replaced.retired_keys.size == 2 * max_devices, "replacing every device retires every key")

  one_less = change_devices(api, id, second[..1], [])
  ensure(one_less.plan.new_keys.size <= 13, "one removal makes few keys")
  thinned = change_devices(api, id, List.filled_by(2_000, i => second[2 * i + 1]), [])

  // The tree is really on the disk.
  server.restart()
  devices = api.get_json<Devices>("/notebooks/{id}/devices").devices
  ensure(devices.size == 2_999, "the other devices remain")
  ensure(api.get_json<Plan>("/notebooks/{id}/plan?since=3") == thinned.plan, "the plan is kept")

  for at in 0..devices.size by 50 {
    found = api.get_json<CatchUp>("/notebooks/{id}/catch-up?device={devices[at]}")
    var held = copy found.device_key
    for step in found.steps {
      ensure(step.under == held, "each step opens with the key before it")
      held = step.key
    }

    ensure(held == thinned.plan.notebook_key, "the device reaches the notebook key")
  }
}

// Shares 249 old keys with 300 devices, and counts how often the app has to encrypt.
fn encrypt_each_old_key_once(api: web.Client) {
  (id, devices) = (new_notebook(api), copy full_house("f")[..300])
  _ = change_devices(api, id, [], ["p"])
  for _ in 0..124 {
    _ = change_devices(api, id, [], ["q"])
    _ = change_devices(api, id, ["q"], [])
  }

  batch = change_devices(api, id, [], devices, shares_from(1, devices))
  ensure(batch.plan.notebook_key == "k250.0", "the epoch is 250")
  steps = List.filled_by(249, i => Step { key: "k{i + 1}.0", under: top_key_of(batch) })
  for device in devices + ["p"] {
    ensure(top_history(api, id, device).steps == steps, "every member gets the same steps")
  }

  // A guest holds a key on each level, so the others need one beside each of those.
  _ = change_devices(api, id, [], ["guest"])
  guest = api.get_json<CatchUp>("/notebooks/{id}/catch-up?device=guest")
  guest_keys = guest.steps.map(step => step.under)
  encrypted = Set.of((devices + ["p"]).flat_map(device => top_history(api, id, device).steps))
  ensure(not encrypted.any(step => guest_keys.has(step.under)), "the guest can open no step")
  ensure(encrypted.size == 250 * (guest_keys.size - 1), "a key is encrypted once for each level")
}

// Shares 2,501 old keys with each device of a full notebook.
fn share_a_long_history(api: web.Client) {
  (id, devices) = (new_notebook(api), copy full_house("d")[1..])
  _ = change_devices(api, id, [], ["p"])
  for _ in 0..1_250 {
    _ = change_devices(api, id, [], ["q"])
    _ = change_devices(api, id, ["q"], [])
  }

  shares = shares_from(1, devices)
  batch = change_devices(api, id, [], devices, shares)
  ensure(batch.plan.epoch == 2_502 and batch.shared == shares, "one batch applies every share")

  pages: List<(Int, Size, Int?)> = [(0, 1_000, 1_000), (1_000, 1_000, 2_000), (2_000, 501, none)]
  for device in devices.first_items(2) + devices.last_items(2) + ["p"] {
    for (since, size, next) in pages {
      page =
        api.get_json<History>("/notebooks/{id}/history?device={device}&since={since}&limit=1000")
      steps = List.filled_by(size, i => Step { key: "k{since + 1 + i}.0", under: page.device_key })
      ensure(page.steps == steps and page.next == next, "the history comes in three pages")
    }

    shared = List.filled_by(1_000, i => Step { key: "k{i + 1}.0", under: top_key_of(batch) })
    ensure(top_history(api, id, device).steps == shared, "a full page goes under the top key")
  }

  // This is the largest request that changes something with each of its entries.
  (others, other_shares) = (full_house("e"), shares_from(2_000, full_house("e")))
  _ = change_devices(api, id, devices + ["p"], others, other_shares)
  listed = api.get_json<Devices>("/notebooks/{id}/devices")
  ensure(listed.reads_from == other_shares, "every device is replaced and shared with at once")
}

// Here it's the account's own queued joins that fill memory.
fn remove_when_memory_is_full(edit server: Server, api: web.Client) {
  server.restart(memory: small_memory)
  (id, devices) = (new_notebook(api), full_house("c"))
  _ = change_devices(api, id, [], devices[..300])

  // A large request may be turned away before the store is quite full, so smaller ones finish.
  fill_memory(api, notebooks: 2_000, spare => {
    status = status_of_joining(api, spare, devices[..1_000])
    if status == 200 { status } else { status_of_joining(api, spare, devices[..30]) }
  })

  ensure(change_devices(api, id, devices[..1], []).removed == devices[..1], "the device is removed")
}

// Steps and values that the scenarios share.

fn ensure(holds: Bool, what: Str) {
  if not holds { panic("expected that {what}") }
}

// Makes that many notebooks, and has `fill` add to each in turn until it's refused for lack of
// room.
fn fill_memory(api: web.Client, notebooks: Size, fill: fn(Str) -> u16?) {
  for id in List.filled_by(notebooks, _ => new_notebook(api)) {
    status = fill(id)
    if status == 507 { return }
    ensure(status == 200, "a notebook is filled until memory is full")
  }

  panic("memory didn't fill")
}

// Removes a device as README.md advises, with a new key for each request, and retries the first.
fn remove_with_keys(api: web.Client, id: Str, device: Text, since: Int) {
  for _ in 0..2 {
    queued = queue_keyed(api, "remove {device}", id, [device], [])
    ensure(queued.queued_removals == 1, "the keyed removal is queued")
  }

  batch = run_keyed_batch(api, "batch for {device}", id, since)
  ensure(batch.removed == [device], "the keyed batch removes the device")
}

// The most devices that a notebook can have, with the longest names.
fn full_house(prefix: Str) -> List<Text> {
  List.filled_by(max_devices, i => "{prefix}{i}".pad_end(128, 'x'))
}

fn shares_from(from: Int, devices: [Text]) -> List<Share> {
  devices.sorted().map(device => Share { device, from })
}

fn top_key_of(batch: Batch) -> Text {
  last = batch.plan.deliveries.first_where(step => step.key == batch.plan.notebook_key)
  last?.under else panic("the notebook key isn't delivered")
}

// Requests.

fn sign_up(name: Str) -> web.Client {
  url = settings.url("URL") else panic("URL isn't set")
  var api = web.Client { site: web.site(url) }
  login = Login { name, password: "a long password" }
  token = api.post_json<Joined>("/join", json.encode(login)).token
  api.auth = web.bearer_from_secret(copy token, url)
  api
}

fn new_notebook(api: web.Client) -> Text {
  api.post_json<Notebook>("/notebooks", json.encode(NewNotebook { name: "Recipes" })).id
}

// Queues the changes, and runs their batch.
fn change_devices(
  api: web.Client,
  id: Str,
  remove: [Text],
  join: [Text],
  share: [Share] = [],
) -> Batch {
  changes = json.encode(Changes { remove, join, share })
  queued = api.post_json<Notebook>("/notebooks/{id}/queue", changes)
  api.post_json<Batch>("/notebooks/{id}/batches", json.encode(Since { since: queued.epoch }))
}

fn keyed(api: web.Client, key: Str) -> web.Client {
  web.Client { ..api, headers: [("idempotency-key", key)] }
}

fn queue_keyed(api: web.Client, key: Str, id: Str, remove: [Text], join: [Text]) -> Notebook {
  changes = json.encode(Changes { remove, join })
  keyed(api, key).post_json<Notebook>("/notebooks/{id}/queue", changes)
}

fn run_keyed_batch(api: web.Client, key: Str, id: Str, since: Int) -> Batch {
  keyed(api, key).post_json<Batch>("/notebooks/{id}/batches", json.encode(Since { since }))
}

fn top_history(api: web.Client, id: Str, device: Str) -> History {
  api.get_json<History>("/notebooks/{id}/history?device={device}&under=top&limit=1000")
}

fn status_of_post(api: web.Client, path: Url, body: Str) -> u16? {
  api.send(path, web.Request { method: "POST", body: :bytes("application/json", body) }).status()
}

fn status_of_joining(api: web.Client, id: Str, join: [Text]) -> u16? {
  status_of_post(api, "/notebooks/{id}/queue", json.encode(Changes { remove: [], join }))
}

fn status_of_batch(api: web.Client, id: Str) -> u16? {
  status_of_post(api, "/notebooks/{id}/batches", "")
}

// The server.

type Server { folder: Setting, process: exec.Child }

// Runs a scenario on a new server that keeps its data in `folder`, with Ann signed up.
fn with_server<E>(folder: Setting, scenario: fn(edit Server, web.Client) fails E) {
  var server = Server { folder, process: start(folder, memory: none) }
  scenario(edit server, sign_up("ann"))

  // On Windows, :term is a kill.
  stopped = exec.stop(server.process, :term, 10s)
  ensure(stopped is :exited(0) or Process.system() is :windows, "the server stops cleanly")
}

// Kills the server, and starts it again on the same data.
fn Server.restart(edit self, memory: Setting? = none) {
  _ = exec.stop(@process, :kill, 0s)
  @process = start(@folder, memory)
}

// Starts the server, and waits until it says that it's ready.
fn start(folder: Setting, memory: Setting?) -> exec.Child {
  program = settings.program("PROGRAM") else panic("PROGRAM isn't set")
  var variables: List<exec.EnvVar> = [exec.EnvVar { name: "DATA", value: folder }]
  if memory is some(limit) {
    variables.push(exec.EnvVar { name: "STET_MEMORY", value: limit })
  }

  options = exec.Start {
    output: :pipe,
    error: :inherit,
    settings: variables,
    overrides: exec.any_environment(),
  }

  :started(server) = exec.start(program, options) else panic("the server didn't start")
  if Exec.stream(server, :output)?.next() is none { panic("the server didn't start") }
  server
}
