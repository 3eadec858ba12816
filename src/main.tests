// These tests run the real server on a simulated network, disk and clock.
import json
import random
import tasks
import server/access_test { Customer }
import server/request_search
import server/scenarios {
  Reply, TestClient, anonymous, as_user, day, main_host, move_clock, run_command, served_routes,
  start, wait,
}
import server/two_worlds
import ./scenes/helpers {
  all_that_shows, batch_json, change_devices, changes_json, create_notebook, disk_writes,
  draw_since, expect_bad_request, expect_refusal, keyed, log_in, notebook_of_four, queue,
  restart_after_power_loss, run_batch, send_login, share_with, sign_up, texts_at,
}

with scenarios

pub fn with_server(scenario: fn()) { scenarios.run(main, scenario) }

pub fn with_stopped_server(scenario: fn()) { scenarios.run(main, autostart: false, scenario) }

test "a batch whose body or query can't be followed isn't run" {
  with_server(() => {
    ann = sign_up("ann")
    path = notebook_of_four(ann)
    _ = queue(ann, path, join: ["e"])

    removal = ann.post("{path}/batches", `{"remove":["a"]}`)
    expect_refusal(removal, 400, "unknown_name")
    expect removal.text_at("field") == "remove"

    not_objects: List<Text> = ["[", "[]", "null", "1", " "]
    not_epochs: List<Text> = ["-1", `"1"`, "1.5", "null", "true", "[1]"]
    for body in not_objects + not_epochs.map(since => `{"since":` + since + "}") {
      expect_bad_request(ann.post("{path}/batches", body))
    }

    for query in ["since=1", "since=", "since", "since=x", "a=b&%73ince=1", "since=1&since=1"] {
      for body in ["", `{"since":1}`] {
        expect_bad_request(ann.post("{path}/batches?{query}", body))
      }
    }

    expect ann.get(path).int_at("epoch") == 1
    expect ann.post("{path}/batches", `{}`).text_at("plan.device_keys.0.device") == "e"
  })
}

// The real limit is 100,000, which test/run.stet reaches.
const max_keys = 5

fn main_with_few_keys() -> u8 {
  serve(saved_state.Options { max_idempotency_keys_per_caller: max_keys }) catch _ { return 1 }
  0
}

fn with_few_keys(scenario: fn()) { scenarios.run(main_with_few_keys, scenario) }

fn use_keys(client: TestClient, path: Str, count: Int) {
  for i in 0..count {
    expect queue(keyed(client, "used {i}"), path).status() == 200
  }
}

test "once an account has used up its keys, a join is refused, and a retry still gets its reply" {
  with_few_keys(() => {
    ann = sign_up("ann")
    path = notebook_of_four(ann)
    first = queue(keyed(ann, "first"), path, join: ["e"])
    use_keys(ann, path, max_keys - 1)
    change_devices(ann, path, remove: ["e", "a"])

    shown = all_that_shows(ann, path)
    expect queue(keyed(ann, "first"), path, join: ["e"]).body == first.body
    expect queue(keyed(ann, "new"), path, join: ["f"]).status() == 429
    expect all_that_shows(ann, path) == shown
  })
}

test "once an account has used up its keys, a removal and its batch still get through" {
  with_few_keys(() => {
    ann = sign_up("ann")
    path = notebook_of_four(ann)
    use_keys(ann, path, max_keys)

    for _ in 0..2 {
      queued = queue(keyed(ann, "q"), path, remove: ["a"])
      expect queued.status() == 200 and queued.int_at("queued_removals") == 1
    }

    expect run_batch(keyed(ann, "r"), path).status() == 429
    expect run_batch(keyed(ann, "r"), path, since: 1).json_at("removed") == `["a"]`

    restart_after_power_loss()
    _ = queue(ann, path, remove: ["b"])
    expect run_batch(keyed(ann, "r"), path, since: 1).text_at("error") == "wrong_epoch"
    expect ann.get(path).int_at("epoch") == 2
    expect ann.get("{path}/devices").json_at("leaving") == `["b"]`
  })
}

test "whatever fails, the retry of a removal whose key was remembered doesn't remove it again" {
  with_few_keys(() => {
    ann = sign_up("ann")
    path = notebook_of_four(ann)
    first = queue(keyed(ann, "q"), path, remove: ["a"])
    change_devices(ann, path, join: ["a"])
    use_keys(ann, path, max_keys - 1)

    // The retries share their turn at the disk with writes that may fail.
    replies = simulate(() => tasks.map_index(4, i => {
      if i % 2 == 0 {
        queue(ann, path, join: ["e{i}"])
      } else {
        queue(keyed(ann, "q"), path, remove: ["a"])
      }
    }))

    for retry in [replies[1], replies[3]] {
      if retry.end is :status(200) { expect retry.body == first.body }
    }

    expect queue(keyed(ann, "q"), path, remove: ["b"]).text_at("error") == "key_reused"
    expect ann.get(path).int_at("queued_removals") == 0
  })
}

test "whatever fails, retries at once under forgotten keys lose no removal, and run one batch" {
  with_few_keys(() => {
    ann = sign_up("ann")
    path = notebook_of_four(ann)
    use_keys(ann, path, max_keys)
    replies = simulate(() => tasks.map(["a", "b"], device => {
      queued = queue(keyed(ann, device), path, remove: [device])
      (device, queued, run_batch(keyed(ann, "r"), path, since: 1))
    }))

    restart_after_power_loss()
    (saved, epoch) = (ann.get("{path}/devices"), ann.get(path).int_at("epoch"))
    expect epoch <= 2 and replies.count(((_, _, ran)) => ran.end is :status(200)) <= epoch - 1
    for (device, queued, _) in replies {
      if queued.end is :status(200) {
        expect texts_at(saved, "leaving").has(device) or not texts_at(saved, "devices").has(device)
      }
    }
  })
}

// A write to a notebook, where `route` is "queue" or "batches".
data Write { route: Text, body: Text, must_get_through: Bool }

fn draw_write(edit rng: random.Rng, shown: Reply) -> Write {
  epoch = shown.int_at("epoch")
  if rng.below(3) == 0 {
    since = draw_since(edit rng, epoch)
    must_get_through = since is not none and shown.int_at("queued_removals") > 0
    return Write { route: "batches", body: batch_json(since), must_get_through }
  }

  devices: List<Text> = ["a", "b", "c", "e"]
  remove = devices.filter(_ => rng.below(4) == 0)
  join = devices.filter(_ => rng.below(6) == 0)
  share = devices.filter(_ => rng.below(10) == 0).map(device => share_with(device, from: 1))
  Write {
    route: "queue",
    body: changes_json(remove, join, share),
    must_get_through: not remove.is_empty() and join.is_empty() and share.is_empty(),
  }
}

fn Write.send(self, client: TestClient, path: Str) -> Reply {
  client.post("{path}/{@route}", @body)
}

// Bo sends no keys, so his notebook shows what each of Ann's writes would do without one.
test "a new key never stops a removal, and any other write is refused or has its key remembered" (
  seed: Int,
) {
  with_few_keys(() => {
    (ann, bo) = (sign_up("ann"), sign_up("bo"))
    (path, twin) = (notebook_of_four(ann), notebook_of_four(bo))
    var rng = random.new(seed)
    for round in 0..40 {
      write = draw_write(edit rng, ann.get(path))
      writer = if rng.below(4) == 0 { ann } else { keyed(ann, "{round}") }
      reply = write.send(writer, path)
      if reply.status() == 429 {
        expect not write.must_get_through
      } else {
        expect reply.body.replace(path.trim_prefix("/notebooks/"), twin.trim_prefix("/notebooks/"))
          == write.send(bo, twin).body
      }

      // A key is remembered if another request can't use it.
      if reply.status() == 200 and writer != ann and not write.must_get_through {
        expect create_notebook(writer, "Trips").text_at("error") == "key_reused"
      }

      expect all_that_shows(ann, path)[1..] == all_that_shows(bo, twin)[1..]
    }
  })
}

const sample_fields: List<(Text, Text)> = [
  ("name", `"Trips"`),
  ("remove", `["a"]`),
  ("join", `["f"]`),
  ("share", `[{"device":"e","from":1}]`),
  ("since", "1"),
  ("epoch", "1"),
  ("password", `"ann password"`),
]

table fields_taken_by(route: Str) -> List<Text> {
  "POST /notebooks"             => ["name"]
  "POST /notebooks/:id/queue"   => ["remove", "join", "share"]
  "POST /notebooks/:id/batches" => ["since"]
  "DELETE /me"                  => ["password"]
  else                          => []
}

fn fitting_fields(route: Str) -> List<(Text, Text)> {
  sample_fields.filter(((name, _)) => fields_taken_by(route).has(name))
}

fn object_of(fields: [(Text, Text)]) -> Text {
  "\{{fields.map(((name, value)) => "\"{name}\":{value}").join(",")}}"
}

// Bodies that a route can't follow in full. Most are right but for one field.
fn bodies_unfit_for(route: Str) -> List<Text> {
  fitting = fitting_fields(route)
  strays = sample_fields.filter(field => not fitting.has(field))
  strays.map(stray => object_of(fitting + [stray])) + ["[", `["a"]`, "remove=a"]
}

// This finds each route by itself.
test "no route changes a notebook for a body that it can't follow in full" {
  with_server(() => {
    ann = sign_up("ann")
    var careless = Set<Text>()
    for (method, pattern) in served_routes() {
      if method == "GET" or not pattern.starts_with("/notebooks") { continue }
      for body in bodies_unfit_for("{method} {pattern}") {
        path = notebook_of_four(ann)
        _ = queue(ann, path, join: ["e"])
        writes = disk_writes()
        reply = ann.call(method, pattern.replace("/notebooks/:id", path), body)
        if reply.status() != 400 or disk_writes() > writes { careless.add("{method} {pattern}") }
      }
    }

    expect careless.keys() == []
  })
}

test "a deletion whose query names a device doesn't delete the notebook" {
  with_server(() => {
    ann = sign_up("ann")
    path = notebook_of_four(ann)
    shown = all_that_shows(ann, path)
    for query in ["device=a", "remove=a", "x"] {
      expect_bad_request(ann.delete("{path}?{query}"))
      expect_bad_request(ann.delete("/notebooks/unknown?{query}"))
      expect anonymous().delete("{path}?{query}").status() == 401
    }

    expect all_that_shows(ann, path) == shown
    expect ann.delete("{path}?").status() == 204
  })
}

test "a write with a query is refused, and a read ignores what it doesn't take" {
  with_server(() => {
    ann = sign_up("ann")
    path = notebook_of_four(ann)
    for body in [`{}`, `{"join":["e"]}`] {
      expect_bad_request(ann.post("{path}/queue?remove=a", body))
    }

    expect run_batch(ann, path).text_at("error") == "nothing_queued"
    expect_bad_request(ann.post("/notebooks?name=x", `{"name":"y"}`))
    expect ann.get("/notebooks").int_at("notebooks.size") == 1

    _ = queue(ann, path, join: ["e"])
    expect_bad_request(ann.post("{path}/batches?remove=a", `{"since":1}`))
    expect ann.post("{path}/batches?remove=a&since=1", "").body
      == `{"error":"bad_request","message":"since: belongs in the body, not in the query",`
        + `"field":"since"}`
    expect ann.get("{path}?x=1").int_at("epoch") == 1
  })
}

// Every route that writes, apart from signing up, in and out. That includes any that's added later.
fn data_writing_routes() -> List<(Text, Text)> {
  served_routes().filter(((method, pattern)) => {
    method != "GET" and pattern is not "/join" | "/login" | "/logout"
  })
}

const odd_queries: List<Text> = ["x", "x=", "=", "=a", "&", "?", "%ff", "%", "a=1&a=2", "device=a"]

test "no route writes for a request with a query, whatever else is right or wrong with it" {
  with_server(() => {
    queries = odd_queries + sample_fields.map(((name, _)) => "{name}=1")
    var careless = Set<Text>()
    for (method, pattern) in data_writing_routes() {
      _ = send_login("/join", "ann")  // An earlier route may have deleted her.
      ann = log_in("ann")
      path = notebook_of_four(ann)
      _ = queue(ann, path, join: ["e"])
      route = "{method} {pattern}"
      (target, fitting) =
        (pattern.replace("/notebooks/:id", path), object_of(fitting_fields(route)))

      writes = disk_writes()
      for query in queries {
        expect anonymous().call(method, "{target}?{query}", fitting).status() == 401
        replies = [
          ann.call(method, "{target}?{query}", fitting),
          ann.call(method, "{target}?{query}", `{"stray":1}`),
          ann.call(method, "{target}?{query}", ""),
          ann.call(method, "{pattern.replace(":id", "unknown")}?{query}", fitting),
        ]

        are_refused = replies.all(reply => reply.status() == 400 and reply.contains("bad_request"))
        if not are_refused or disk_writes() > writes { careless.add(route) }
      }

      if ann.call(method, "{target}?", fitting).status() >= 300 { careless.add(route) }
    }

    expect careless.keys() == []
  })
}

fn set_up_customer(name: Str) -> Customer {
  (owner, spare) = (sign_up(name), log_in(name))
  path = "/notebooks/{create_notebook(owner, "{name}'s recipes").text_at("id")}"
  _ = queue(owner, path, join: ["{name}-phone", "{name}-laptop", "{name}-tablet"])
  _ = run_batch(owner, path, since: 0)
  _ = queue(owner, path, remove: ["{name}-tablet"], join: ["{name}-watch"], share: [
    share_with("{name}-watch", from: 1),
  ])
  _ = owner.get("{path}/catch-up?device={name}-phone&since=0")
  _ = owner.get("{path}/history?device={name}-phone&since=0&limit=5")
  _ = owner.get("{path}/history?device={name}-phone&under=top")
  Customer { people: [owner], leavers: [(spare, spare.new_request("POST", "/logout", ""))] }
}

// A test can't guess the password that deletes an account, so this also shows it one that works.
fn set_up_with_deletion(name: Str) -> Customer {
  customer = set_up_customer(name)
  login = json.object().put("name", "{name}-twin").put("password", "{name} password").finish()
  twin = as_user("{name}-twin").with_login(anonymous().post("/join", login))
  _ = delete_account(twin, :as_json, [("password", "{name} password")])
  customer
}

// This and the next two tests find each route by themselves.
test "each route keeps customers apart" {
  set_time_limit(5m)
  access_test.run(with_server, set_up_with_deletion)
}

test "no sequence of requests breaks a rule" (seed: request_search.Seed) {
  request_search.run(with_server, seed, set_up_with_deletion)
}

test "nobody else can tell that Ann has a notebook" {
  set_time_limit(5m)
  two_worlds.run(with_server, worlds => {
    (ann, bo) = (set_up_customer("ann").people[0], set_up_customer("bo").people[0])
    _ = worlds.secretly(
      owner: ann,
      outsiders: [bo, anonymous()],
      () => create_notebook(ann, "Recipes"),
    )
  })
}

test "an old session needs the password to delete the account" {
  with_server(() => {
    ann = sign_up("ann")
    wait(day)
    expect ann.delete("/me").status() == 403
    expect ann.call("DELETE", "/me", `{"password":"ann password"}`).status() == 204
  })
}

test "a new session needs the password too, and nothing else, to delete the account" {
  with_server(() => {
    ann = sign_up("ann")
    path = notebook_of_four(ann)
    for body in [`{"password":"not the password"}`, `{}`, ""] {
      refused = ann.call("DELETE", "/me", body)
      expect_refusal(refused, 403, "bad_password")
    }

    for body in [`{"device":"a"}`, `{"password":"ann password","device":"a"}`] {
      refused = ann.call("DELETE", "/me", body)
      expect_refusal(refused, 400, "unknown_name")
    }

    expect_bad_request(ann.call("DELETE", "/me?device=a", `{"password":"ann password"}`))
    expect ann.get(path).int_at("device_count") == 4

    expect ann.call("DELETE", "/me", `{"password":"ann password"}`).status() == 204
    expect ann.get(path).status() == 401
  })
}

type Encoding = as_json | as_form | as_multipart

fn delete_account(client: TestClient, encoding: Encoding, fields: [(Text, Text)]) -> Reply {
  match encoding {
    :as_json => {
      quoted = fields.map(((name, value)) => (name, json.quote(value)))
      client.call("DELETE", "/me", object_of(quoted))
    }
    :as_form => {
      pairs = fields.map(((name, value)) => "{name}={value.percent_encode()}")
      client.call("DELETE", "/me", pairs.join("&"), :form)
    }
    :as_multipart => {
      parts = fields.map(((name, value)) => {
        "--B\r\nContent-Disposition: form-data; name=\"{name}\"\r\n\r\n{value}\r\n"
      })

      uploader = client.with_header("content-type", "multipart/form-data; boundary=B")
      uploader.call_with_bytes("DELETE", "/me", "{parts.join("")}--B--\r\n")
    }
  }
}

test "only its password, sent alone, deletes an account, however it's sent and whenever" {
  with_server(() => {
    (ann, bo) = (sign_up("ann"), sign_up("bo"))
    path = notebook_of_four(ann)
    encoding = each(Encoding.all)
    move_clock(each(-1h, 0s, 9m, 11m))

    right: (Text, Text) = ("password", "ann password")
    wrong: List<List<(Text, Text)>> = [[], [("password", "")], [("password", "bo password")]]
    writes = disk_writes()
    for fields in wrong {
      refused = delete_account(ann, encoding, fields)
      expect_refusal(refused, 403, "bad_password")
    }

    strays: List<(Text, Text)> = [("device", "a"), ("name", ""), ("Password", "ann password")]
    for stray in strays {
      for fields in wrong.map(some_fields => some_fields + [stray])
          + [[right, stray], [stray, right]] {
        refused = delete_account(ann, encoding, fields)
        expect_refusal(refused, 400, "unknown_name")
        expect refused.text_at("field") == stray.0
      }
    }

    expect disk_writes() == writes and ann.get(path).status() == 200
    expect delete_account(ann, encoding, [right]).status() == 204
    expect ann.get(path).status() == 401 and bo.get("/notebooks").status() == 200
  })
}

test "while sign-up is closed, nobody can join, and existing accounts work as before" {
  with_server(() => {
    ann = sign_up("ann")
    path = notebook_of_four(ann)

    start(["SIGN_UP=closed"])
    writes = disk_writes()
    tries = [
      send_login("/join", "eve"),
      send_login("/join", "ann"),
      anonymous().post("/join", "["),
      ann.post("/join", `{"name":"eve","password":"eve password"}`),
    ]

    for reply in tries { expect_refusal(reply, 403, "sign_up_closed") }

    expect disk_writes() == writes
    expect queue(ann, path, remove: ["a"]).status() == 200
    expect run_batch(log_in("ann"), path, since: 1).status() == 200

    start(["SIGN_UP=open"])
    expect send_login("/login", "eve").status() == 401
    expect create_notebook(sign_up("eve"), "Recipes").status() == 201
  })
}

test "any other value of SIGN_UP stops the server before it opens its data" {
  value = each("close", "", "Closed", "OPEN", " open", "closed ", "true")
  with_stopped_server(() => {
    writes = disk_writes()
    ended = run_command("SIGN_UP='{value}' DATA=fresh")
    expect ended.exit_code == 2 and ended.stderr.contains("SIGN_UP")
    expect disk_writes() == writes and not main_host().edit_disk(disk => disk.is_folder("fresh"))
  })
}
