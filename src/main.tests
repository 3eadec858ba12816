// These tests run the real server on a simulated network, disk and clock.
import json
import server/access_test { Customer }
import server/request_search
import server/scenarios {
  Reply, TestClient, anonymous, as_user, day, main_host, move_clock, run_command, start, wait,
}
import server/two_worlds
import ./scenes/helpers {
  create_notebook, disk_writes, expect_bad_request, expect_refusal, log_in, notebook_of_four,
  object_of, queue, run_batch, send_login, share_with, sign_up,
}

with scenarios

pub fn with_server(scenario: fn()) { scenarios.run(main, scenario) }

pub fn with_stopped_server(scenario: fn()) { scenarios.run(main, autostart: false, scenario) }

// The real limit on an account's idempotency keys is 100,000, which test/run.stet reaches.
pub const max_keys = 5

fn main_with_few_keys() -> u8 {
  serve(saved_state.Options { max_idempotency_keys_per_caller: max_keys }) catch _ { return 1 }
  0
}

pub fn with_few_keys(scenario: fn()) { scenarios.run(main_with_few_keys, scenario) }

fn set_up_customer(name: Str) -> Customer {
  (owner, spare) = (sign_up(name), log_in(name))
  path = "/notebooks/{create_notebook(owner, "{name}'s recipes").text_at("id")}"
  _ = queue(owner, path, join: ["{name}-phone", "{name}-laptop", "{name}-tablet"])
  _ = run_batch(owner, path, since: 0)
  _ = queue(owner, path, remove: ["{name}-tablet"], join: ["{name}-watch"], share: [
    share_with("{name}-watch", from: 1),
  ])
  _ = owner.get("{path}/catch-up?device={name}-phone&since=0")
  _ = owner.get("{path}/history?device={name}-phone&since=0&limit=5")
  _ = owner.get("{path}/history?device={name}-phone&under=top")
  Customer { people: [owner], leavers: [(spare, spare.new_request("POST", "/logout", ""))] }
}

// A test can't guess the password that deletes an account, so this also shows it one that works.
fn set_up_with_deletion(name: Str) -> Customer {
  customer = set_up_customer(name)
  login = json.object().put("name", "{name}-twin").put("password", "{name} password").finish()
  twin = as_user("{name}-twin").with_login(anonymous().post("/join", login))
  _ = delete_account(twin, :as_json, [("password", "{name} password")])
  customer
}

// This and the next two tests find each route by themselves.
test "each route keeps customers apart" {
  set_time_limit(5m)
  access_test.run(with_server, set_up_with_deletion)
}

test "no sequence of requests breaks a rule" (seed: request_search.Seed) {
  request_search.run(with_server, seed, set_up_with_deletion)
}

test "nobody else can tell that Ann has a notebook" {
  set_time_limit(5m)
  two_worlds.run(with_server, worlds => {
    (ann, bo) = (set_up_customer("ann").people[0], set_up_customer("bo").people[0])
    _ = worlds.secretly(
      owner: ann,
      outsiders: [bo, anonymous()],
      () => create_notebook(ann, "Recipes"),
    )
  })
}

test "an old session needs the password to delete the account" {
  with_server(() => {
    ann = sign_up("ann")
    wait(day)
    expect ann.delete("/me").status() == 403
    expect ann.call("DELETE", "/me", `{"password":"ann password"}`).status() == 204
  })
}

test "a new session needs the password too, and nothing else, to delete the account" {
  with_server(() => {
    ann = sign_up("ann")
    path = notebook_of_four(ann)
    for body in [`{"password":"not the password"}`, `{}`, ""] {
      refused = ann.call("DELETE", "/me", body)
      expect_refusal(refused, 403, "bad_password")
    }

    for body in [`{"device":"a"}`, `{"password":"ann password","device":"a"}`] {
      refused = ann.call("DELETE", "/me", body)
      expect_refusal(refused, 400, "unknown_name")
    }

    expect_bad_request(ann.call("DELETE", "/me?device=a", `{"password":"ann password"}`))
    expect ann.get(path).int_at("device_count") == 4

    expect ann.call("DELETE", "/me", `{"password":"ann password"}`).status() == 204
    expect ann.get(path).status() == 401
  })
}

type Encoding = as_json | as_form | as_multipart

fn delete_account(client: TestClient, encoding: Encoding, fields: [(Text, Text)]) -> Reply {
  match encoding {
    :as_json => {
      quoted = fields.map(((name, value)) => (name, json.quote(value)))
      client.call("DELETE", "/me", object_of(quoted))
    }
    :as_form => {
      pairs = fields.map(((name, value)) => "{name}={value.percent_encode()}")
      client.call("DELETE", "/me", pairs.join("&"), :form)
    }
    :as_multipart => {
      parts = fields.map(((name, value)) => {
        "--B\r\nContent-Disposition: form-data; name=\"{name}\"\r\n\r\n{value}\r\n"
      })

      uploader = client.with_header("content-type", "multipart/form-data; boundary=B")
      uploader.call_with_bytes("DELETE", "/me", "{parts.join("")}--B--\r\n")
    }
  }
}

test "only its password, sent alone, deletes an account, however it's sent and whenever" {
  with_server(() => {
    (ann, bo) = (sign_up("ann"), sign_up("bo"))
    path = notebook_of_four(ann)
    encoding = each(Encoding.all)
    move_clock(each(-1h, 0s, 9m, 11m))

    right: (Text, Text) = ("password", "ann password")
    wrong: List<List<(Text, Text)>> = [[], [("password", "")], [("password", "bo password")]]
    writes = disk_writes()
    for fields in wrong {
      refused = delete_account(ann, encoding, fields)
      expect_refusal(refused, 403, "bad_password")
    }

    strays: List<(Text, Text)> = [("device", "a"), ("name", ""), ("Password", "ann password")]
    for stray in strays {
      for fields in wrong.map(some_fields => some_fields + [stray])
          + [[right, stray], [stray, right]] {
        refused = delete_account(ann, encoding, fields)
        expect_refusal(refused, 400, "unknown_name")
        expect refused.text_at("field") == stray.0
      }
    }

    expect disk_writes() == writes and ann.get(path).status() == 200
    expect delete_account(ann, encoding, [right]).status() == 204
    expect ann.get(path).status() == 401 and bo.get("/notebooks").status() == 200
  })
}

test "while sign-up is closed, nobody can join, and existing accounts work as before" {
  with_server(() => {
    ann = sign_up("ann")
    path = notebook_of_four(ann)

    start(["SIGN_UP=closed"])
    writes = disk_writes()
    tries = [
      send_login("/join", "eve"),
      send_login("/join", "ann"),
      anonymous().post("/join", "["),
      ann.post("/join", `{"name":"eve","password":"eve password"}`),
    ]

    for reply in tries { expect_refusal(reply, 403, "sign_up_closed") }

    expect disk_writes() == writes
    expect queue(ann, path, remove: ["a"]).status() == 200
    expect run_batch(log_in("ann"), path, since: 1).status() == 200

    start(["SIGN_UP=open"])
    expect send_login("/login", "eve").status() == 401
    expect create_notebook(sign_up("eve"), "Recipes").status() == 201
  })
}

test "any other value of SIGN_UP stops the server before it opens its data" {
  value = each("close", "", "Closed", "OPEN", " open", "closed ", "true")
  with_stopped_server(() => {
    writes = disk_writes()
    ended = run_command("SIGN_UP='{value}' DATA=fresh")
    expect ended.exit_code == 2 and ended.stderr.contains("SIGN_UP")
    expect disk_writes() == writes and not main_host().edit_disk(disk => disk.is_folder("fresh"))
  })
}
