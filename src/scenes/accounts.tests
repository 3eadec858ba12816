// Signing up, sessions, and deleting an account.
import json
import server/scenarios { Reply, TestClient, anonymous, as_user, day, move_clock, start }
import ../main { with_server }
import ./helpers {
  create_notebook, disk_writes, expect_bad_request, expect_refusal, log_in, notebook_of_four,
  object_of, queue, run_batch, send_login, sign_up,
}

with scenarios

pub type Encoding = as_json | as_form | as_multipart

pub fn delete_account(client: TestClient, encoding: Encoding, fields: [(Text, Text)]) -> Reply {
  match encoding {
    :as_json => {
      quoted = fields.map(((name, value)) => (name, json.quote(value)))
      client.call("DELETE", "/me", object_of(quoted))
    }
    :as_form => {
      pairs = fields.map(((name, value)) => "{name}={value.percent_encode()}")
      client.call("DELETE", "/me", pairs.join("&"), :form)
    }
    :as_multipart => {
      parts = fields.map(((name, value)) => {
        "--B\r\nContent-Disposition: form-data; name=\"{name}\"\r\n\r\n{value}\r\n"
      })

      uploader = client.with_header("content-type", "multipart/form-data; boundary=B")
      uploader.call_with_bytes("DELETE", "/me", "{parts.join("")}--B--\r\n")
    }
  }
}

test "while sign-up is closed, nobody can join, and existing accounts work as before" {
  with_server(() => {
    ann = sign_up("ann")
    path = notebook_of_four(ann)

    start(["SIGN_UP=closed"])
    writes = disk_writes()
    tries = [
      send_login("/join", "eve"),
      send_login("/join", "ann"),
      anonymous().post("/join", "["),
      ann.post("/join", `{"name":"eve","password":"eve password"}`),
    ]

    for reply in tries { expect_refusal(reply, 403, "sign_up_closed") }

    expect disk_writes() == writes
    expect queue(ann, path, remove: ["a"]).status() == 200
    expect run_batch(log_in("ann"), path, since: 1).status() == 200

    start(["SIGN_UP=open"])
    expect send_login("/login", "eve").status() == 401
    expect create_notebook(sign_up("eve"), "Recipes").status() == 201
  })
}

test "signing up, in and out ignores a query" {
  with_server(() => {
    for route in ["/join", "/login"] {
      reply = send_login("{route}?x=1", "ann")
      expect reply.status() == 200

      ann = as_user("ann").with_login(reply)
      expect ann.post("/logout?x=1", "").status() == 204
      expect ann.get("/notebooks").status() == 401
    }
  })
}

test "of more than 20 tokens, the least recently used one ends" {
  with_server(() => {
    first = sign_up("ann")
    later = List.filled_by(20, _ => log_in("ann"))
    expect first.get("/notebooks").status() == 401
    for ann in later { expect ann.get("/notebooks").status() == 200 }
  })
}

test "a password that isn't text in an object doesn't delete the account" {
  with_server(() => {
    ann = sign_up("ann")
    path = notebook_of_four(ann)
    for body in [`{"password":null}`, `{"password":1}`] {
      expect_refusal(ann.call("DELETE", "/me", body), 403, "bad_password")
    }

    expect_refusal(ann.call("DELETE", "/me", "[]"), 415, "bad_type")
    expect ann.get(path).status() == 200
  })
}

test "only its password, sent alone, deletes an account, however it's sent and whenever" {
  with_server(() => {
    (ann, bo) = (sign_up("ann"), sign_up("bo"))
    path = notebook_of_four(ann)
    encoding = each(Encoding.all)
    move_clock(each(-1h, 0s, 9m, 11m, day))

    right: (Text, Text) = ("password", "ann password")
    wrong: List<List<(Text, Text)>> = [[], [("password", "")], [("password", "bo password")]]
    writes = disk_writes()
    expect_bad_request(ann.call("DELETE", "/me?device=a", `{"password":"ann password"}`))
    expect_refusal(ann.delete("/me"), 403, "bad_password")
    for fields in wrong {
      expect_refusal(delete_account(ann, encoding, fields), 403, "bad_password")
    }

    strays: List<(Text, Text)> = [("device", "a"), ("name", ""), ("Password", "ann password")]
    for stray in strays {
      for fields in wrong.map(some_fields => some_fields + [stray])
          + [[right, stray], [stray, right]] {
        refused = delete_account(ann, encoding, fields)
        expect_refusal(refused, 400, "unknown_name")
        expect refused.text_at("field") == stray.0
      }
    }

    expect disk_writes() == writes and ann.get(path).int_at("device_count") == 4
    expect delete_account(ann, encoding, [right]).status() == 204
    expect ann.get(path).status() == 401 and bo.get("/notebooks").status() == 200
  })
}
