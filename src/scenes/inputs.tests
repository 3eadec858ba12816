// A write refuses a query, and a body that it can't follow in full.
import server/scenarios { anonymous, served_routes }
import ../main { with_server }
import ./helpers {
  all_that_shows, disk_writes, expect_bad_request, expect_refusal, log_in, notebook_of_four,
  object_of, queue, run_batch, send_login, sign_up,
}

with scenarios

const sample_fields: List<(Text, Text)> = [
  ("name", `"Trips"`),
  ("remove", `["a"]`),
  ("join", `["f"]`),
  ("share", `[{"device":"e","from":1}]`),
  ("since", "1"),
  ("epoch", "1"),
  ("password", `"ann password"`),
]

const odd_queries: List<Text> = ["x", "x=", "=", "=a", "&", "?", "%ff", "%", "a=1&a=2", "device=a"]

table fields_taken_by(route: Str) -> List<Text> {
  "POST /notebooks"             => ["name"]
  "POST /notebooks/:id/queue"   => ["remove", "join", "share"]
  "POST /notebooks/:id/batches" => ["since"]
  "DELETE /me"                  => ["password"]
  else                          => []
}

fn fitting_fields(route: Str) -> List<(Text, Text)> {
  sample_fields.filter(((name, _)) => fields_taken_by(route).has(name))
}

// Bodies that a route can't follow in full. Most are right but for one field.
fn bodies_unfit_for(route: Str) -> List<Text> {
  fitting = fitting_fields(route)
  strays = sample_fields.filter(field => not fitting.has(field))
  strays.map(stray => object_of(fitting + [stray])) + ["[", `["a"]`, "remove=a"]
}

// Every route that writes, apart from signing up, in and out. That includes any that's added later.
fn data_writing_routes() -> List<(Text, Text)> {
  served_routes().filter(((method, pattern)) => {
    method != "GET" and pattern is not "/join" | "/login" | "/logout"
  })
}

test "a batch whose body or query can't be followed isn't run" {
  with_server(() => {
    ann = sign_up("ann")
    path = notebook_of_four(ann)
    _ = queue(ann, path, join: ["e"])

    removal = ann.post("{path}/batches", `{"remove":["a"]}`)
    expect_refusal(removal, 400, "unknown_name")
    expect removal.text_at("field") == "remove"

    not_objects: List<Text> = ["[", "[]", "null", "1", " "]
    not_epochs: List<Text> = ["-1", `"1"`, "1.5", "null", "true", "[1]"]
    for body in not_objects + not_epochs.map(since => `{"since":` + since + "}") {
      expect_bad_request(ann.post("{path}/batches", body))
    }

    for query in ["since=1", "since=", "since", "since=x", "a=b&%73ince=1", "since=1&since=1"] {
      for body in ["", `{"since":1}`] {
        expect_bad_request(ann.post("{path}/batches?{query}", body))
      }
    }

    expect ann.get(path).int_at("epoch") == 1
    expect ann.post("{path}/batches", `{}`).text_at("plan.device_keys.0.device") == "e"
  })
}

// This finds each route by itself.
test "no route changes a notebook for a body that it can't follow in full" {
  with_server(() => {
    ann = sign_up("ann")
    var careless = Set<Text>()
    for (method, pattern) in served_routes() {
      if method == "GET" or not pattern.starts_with("/notebooks") { continue }
      for body in bodies_unfit_for("{method} {pattern}") {
        path = notebook_of_four(ann)
        _ = queue(ann, path, join: ["e"])
        writes = disk_writes()
        reply = ann.call(method, pattern.replace("/notebooks/:id", path), body)
        if reply.status() != 400 or disk_writes() > writes { careless.add("{method} {pattern}") }
      }
    }

    expect careless.keys() == []
  })
}

test "a deletion whose query names a device doesn't delete the notebook" {
  with_server(() => {
    ann = sign_up("ann")
    path = notebook_of_four(ann)
    shown = all_that_shows(ann, path)
    for query in ["device=a", "remove=a", "x"] {
      expect_bad_request(ann.delete("{path}?{query}"))
      expect_bad_request(ann.delete("/notebooks/unknown?{query}"))
      expect anonymous().delete("{path}?{query}").status() == 401
    }

    expect all_that_shows(ann, path) == shown
    expect ann.delete("{path}?").status() == 204
  })
}

test "a write with a query is refused, and a read ignores what it doesn't take" {
  with_server(() => {
    ann = sign_up("ann")
    path = notebook_of_four(ann)
    for body in [`{}`, `{"join":["e"]}`] {
      expect_bad_request(ann.post("{path}/queue?remove=a", body))
    }

    expect run_batch(ann, path).text_at("error") == "nothing_queued"
    expect_bad_request(ann.post("/notebooks?name=x", `{"name":"y"}`))
    expect ann.get("/notebooks").int_at("notebooks.size") == 1

    _ = queue(ann, path, join: ["e"])
    expect_bad_request(ann.post("{path}/batches?remove=a", `{"since":1}`))
    expect ann.post("{path}/batches?remove=a&since=1", "").body
      == `{"error":"bad_request","message":"since: belongs in the body, not in the query",`
        + `"field":"since"}`
    expect ann.get("{path}?x=1").int_at("epoch") == 1
  })
}

test "no route writes for a request with a query, whatever else is right or wrong with it" {
  with_server(() => {
    queries = odd_queries + sample_fields.map(((name, _)) => "{name}=1")
    var careless = Set<Text>()
    for (method, pattern) in data_writing_routes() {
      _ = send_login("/join", "ann")  // An earlier route may have deleted her.
      ann = log_in("ann")
      path = notebook_of_four(ann)
      _ = queue(ann, path, join: ["e"])
      route = "{method} {pattern}"
      (target, fitting) =
        (pattern.replace("/notebooks/:id", path), object_of(fitting_fields(route)))

      writes = disk_writes()
      for query in queries {
        expect anonymous().call(method, "{target}?{query}", fitting).status() == 401
        replies = [
          ann.call(method, "{target}?{query}", fitting),
          ann.call(method, "{target}?{query}", `{"stray":1}`),
          ann.call(method, "{target}?{query}", ""),
          ann.call(method, "{pattern.replace(":id", "unknown")}?{query}", fitting),
        ]

        are_refused = replies.all(reply => reply.status() == 400 and reply.contains("bad_request"))
        if not are_refused or disk_writes() > writes { careless.add(route) }
      }

      if ann.call(method, "{target}?", fitting).status() >= 300 { careless.add(route) }
    }

    expect careless.keys() == []
  })
}

test "a queue request's body may be 2 MiB, and a batch's 64 KiB" {
  with_server(() => {
    ann = sign_up("ann")
    path = notebook_of_four(ann)
    expect ann.post("{path}/queue", `{"remove":["a"]}`.pad_end(2_097_152)).status() == 200
    too_large = ann.post("{path}/queue", `{"remove":["b"]}`.pad_end(2_097_153))
    expect_refusal(too_large, 413, "too_large")

    expect_refusal(ann.post("{path}/batches", `{"since":1}`.pad_end(65_537)), 413, "too_large")
    batch = ann.post("{path}/batches", `{"since":1}`.pad_end(65_536))
    expect batch.status() == 200 and batch.json_at("removed") == `["a"]`
  })
}
