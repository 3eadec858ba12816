// Accounts are kept apart. These tests find each route by themselves.
import json
import server/access_test { Customer }
import server/request_search
import server/scenarios { anonymous, as_user }
import server/two_worlds
import ../main { with_server }
import ./accounts { delete_account }
import ./helpers { create_notebook, log_in, new_notebook, queue, run_batch, share_with, sign_up }

with scenarios

fn set_up_customer(name: Str) -> Customer {
  (owner, spare) = (sign_up(name), log_in(name))
  path = "/notebooks/{create_notebook(owner, "{name}'s recipes").text_at("id")}"
  _ = queue(owner, path, join: ["{name}-phone", "{name}-laptop", "{name}-tablet"])
  _ = run_batch(owner, path, since: 0)
  _ = queue(owner, path, remove: ["{name}-tablet"], join: ["{name}-watch"], share: [
    share_with("{name}-watch", from: 1),
  ])
  _ = owner.get("{path}/catch-up?device={name}-phone&since=0")
  _ = owner.get("{path}/history?device={name}-phone&since=0&limit=5")
  _ = owner.get("{path}/history?device={name}-phone&under=top")
  Customer { people: [owner], leavers: [(spare, spare.new_request("POST", "/logout", ""))] }
}

// A test can't guess the password that deletes an account, so this also shows it one that works.
fn set_up_with_deletion(name: Str) -> Customer {
  customer = set_up_customer(name)
  login = json.object().put("name", "{name}-twin").put("password", "{name} password").finish()
  twin = as_user("{name}-twin").with_login(anonymous().post("/join", login))
  _ = delete_account(twin, :as_json, [("password", "{name} password")])
  customer
}

test "each route keeps customers apart" {
  set_time_limit(5m)
  access_test.run(with_server, set_up_with_deletion)
}

test "no sequence of requests breaks a rule" (seed: request_search.Seed) {
  request_search.run(with_server, seed, set_up_with_deletion)
}

test "nobody else can tell that Ann has a notebook" {
  set_time_limit(5m)
  two_worlds.run(with_server, worlds => {
    (ann, bo) = (set_up_customer("ann").people[0], set_up_customer("bo").people[0])
    _ = worlds.secretly(
      owner: ann,
      outsiders: [bo, anonymous()],
      () => create_notebook(ann, "Recipes"),
    )
  })
}

// With `set_up_with_deletion`, the test above would go over stet's limit on a message's size.
test "deleting their own account tells nobody that Ann has a notebook" {
  set_time_limit(5m)
  two_worlds.run(with_server, worlds => {
    (ann, bo, cy) = (sign_up("ann"), sign_up("bo"), sign_up("cy"))
    for outsider in [bo, cy] {
      path = new_notebook(outsider)
      _ = queue(outsider, path, join: ["phone"])
      _ = run_batch(outsider, path, since: 0)
    }

    _ = worlds.secretly(owner: ann, outsiders: [bo, cy], () => create_notebook(ann, "Trips"))
    expect delete_account(bo, :as_json, [("password", "bo password")]).status() == 204
  })
}
