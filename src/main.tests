// These tests run the real server on a simulated network, disk and clock.
import json
import server/access_test { Customer }
import server/request_search
import server/scenarios { Reply, TestClient, anonymous, as_user, day, kill, start, wait }
import server/two_worlds

with scenarios

fn with_server(scenario: fn()) { scenarios.run(main, scenario) }

fn sign_up(name: Str) -> TestClient {
  as_user(name).with_login(anonymous().post("/join", "name={name}&password={name}+password", :form))
}

fn log_in(name: Str) -> TestClient {
  as_user(name)
    .with_login(anonymous().post("/login", "name={name}&password={name}+password", :form))
}

fn create_notebook(client: TestClient, name: Str) -> Reply {
  client.post("/notebooks", json.object().put("name", name).finish())
}

test "a notebook is made once for each idempotency key, even across a crash" {
  with_server(() => {
    ann = sign_up("ann").with_header("idempotency-key", "k")
    first = create_notebook(ann, "Recipes")
    expect first.status() == 201 and first.text_at("name") == "Recipes"

    kill()
    start([])
    expect create_notebook(ann, "Recipes").text_at("id") == first.text_at("id")
  })
}

test "a notebook needs an account and a name" {
  with_server(() => {
    expect create_notebook(anonymous(), "Recipes").status() == 401
    expect create_notebook(sign_up("ann"), each("", "a".repeat(201))).status() == 400
  })
}

test "notebooks are listed in pages, shown and deleted" {
  with_server(() => {
    ann = sign_up("ann")
    recipes = create_notebook(ann, "Recipes").text_at("id")
    _ = create_notebook(ann, "Trips")

    first = ann.get("/notebooks?limit=1")
    second = ann.get("/notebooks?limit=1&from={first.text_at("next")}")
    expect first.text_at("notebooks.0.name") == "Recipes"
    expect second.text_at("notebooks.0.name") == "Trips"
    expect ann.get("/notebooks/{recipes}").text_at("name") == "Recipes"

    expect ann.delete("/notebooks/{recipes}").status() == 204
    expect ann.delete("/notebooks/{recipes}").status() == 404
    expect ann.get("/notebooks/{recipes}").status() == 404
    expect ann.get("/notebooks").int_at("notebooks.size") == 1
  })
}

// Makes a notebook, and returns its path.
fn new_notebook(client: TestClient) -> Text {
  "/notebooks/{create_notebook(client, "Recipes").text_at("id")}"
}

fn queue(client: TestClient, path: Str, remove: [Text] = [], join: [Text] = []) -> Reply {
  client.post("{path}/queue", json.object().put("remove", remove).put("join", join).finish())
}

test "queued changes survive a crash" {
  with_server(() => {
    ann = sign_up("ann")
    path = new_notebook(ann)
    expect queue(ann, path, join: ["phone", "laptop", "tablet"]).int_at("queued_joins") == 3
    expect queue(ann, path, remove: ["tablet"]).int_at("queued_joins") == 2

    kill()
    start([])
    expect ann.get("{path}/devices").json_at("joining") == `["laptop","phone"]`
  })
}

test "a refused request says which device was wrong, and queues nothing" {
  with_server(() => {
    ann = sign_up("ann")
    path = new_notebook(ann)
    _ = queue(ann, path, join: ["phone"])

    stranger = queue(ann, path, remove: ["phone", "fone"])
    expect stranger.status() == 409 and stranger.text_at("error") == "not_a_member"
    expect stranger.text_at("field") == "remove[1]"

    twice = queue(ann, path, join: ["laptop", "phone"])
    expect twice.status() == 409 and twice.text_at("error") == "already_a_member"
    expect twice.text_at("field") == "join[1]"

    crowd = List.filled_by(5_000, i => "d{i}")
    expect queue(ann, path, join: crowd).text_at("error") == "too_many_devices"
    expect queue(ann, path, join: [each("", "a".repeat(129))]).status() == 400
    expect ann.get("{path}/devices").json_at("joining") == `["phone"]`
  })
}

fn set_up_customer(name: Str) -> Customer {
  (owner, spare) = (sign_up(name), log_in(name))
  path = "/notebooks/{create_notebook(owner, "{name}'s recipes").text_at("id")}"
  _ = queue(owner, path, join: ["{name}-phone", "{name}-laptop", "{name}-tablet"])
  Customer { people: [owner], leavers: [(spare, spare.new_request("POST", "/logout", ""))] }
}

// This and the next two tests find each route by themselves.
test "each route keeps customers apart" {
  set_time_limit(5m)
  access_test.run(with_server, set_up_customer)
}

test "no sequence of requests breaks a rule" (seed: request_search.Seed) {
  request_search.run(with_server, seed, set_up_customer)
}

test "nobody else can tell that Ann has a notebook" {
  two_worlds.run(with_server, worlds => {
    (ann, bo) = (set_up_customer("ann").people[0], set_up_customer("bo").people[0])
    _ = worlds.secretly(
      owner: ann,
      outsiders: [bo, anonymous()],
      () => create_notebook(ann, "Recipes"),
    )
  })
}

test "an old session needs the password to delete the account" {
  with_server(() => {
    ann = sign_up("ann")
    wait(day)
    expect ann.delete("/me").status() == 403
    expect ann.call("DELETE", "/me", `{"password":"ann password"}`).status() == 204
  })
}
