// How a write refuses what it can't follow. One that ignored `?device=watch`, or a field of its
// body, would do more or less than it was asked.
//
// A handler that writes takes `_: NoQuery`, and then its body:
// - Usually that's a record that `is Json`, and the library refuses any other field.
// - If it may be left out, the handler calls `optional_body`.
// - If the library reads a password from it, the handler calls `refuse_other_fields`.
import error
import json
import multipart
import url
import server/http

// An input that refuses a request with a query. Put it before the body, which is then not read.
pub check NoQuery {}

pub NoQuery is http.Input {
  source = :request

  fn read(request: http.Request, _name: Str) -> NoQuery {
    refuse_query(request)
    NoQuery {}
  }
}

fn refuse_query(request: http.Request) {
  (_, query) = request.target().cut('?')
  if query is some(sent) and not sent.is_empty() {
    fail error.bad_request("This request takes no query parameters.")
  }
}

// The routes that read take `since` in the query, so a write whose body has it takes this in place
// of NoQuery, to say where it belongs. A `Text??` tells an empty value from one that wasn't sent.
pub data MisplacedSince is http.Query { since: Text?? }

pub fn MisplacedSince.refuse_any(self, request: http.Request) {
  if @since is not none {
    fail error.with_field(error.bad_request("belongs in the body, not in the query"), "since")
  }

  refuse_query(request)
}

// Returns none if the body is empty. The library would refuse that as JSON before the handler ran.
// So a handler takes its body twice, as bytes to see if there are any, and as a T to read if so.
pub fn optional_body<T: http.Input>(sent: http.Body, body: http.Later<T>) -> T? {
  if sent.bytes.is_empty() { return none }
  some(body.read())
}

// A password may come as JSON or in either kind of form, and the library ignores any field beside
// it. This refuses those, with the code that a Json record's unknown field gets.
pub fn refuse_other_fields(
  request: http.Request,
  sent: http.Body,
  parts: http.Later<multipart.Form>,
  known: Str,
) {
  for name in field_names(request, sent, parts) {
    if name != known {
      fail error.with_field(error.bad_request("isn't a known field", code: "unknown_name"), name)
    }
  }
}

fn field_names(
  request: http.Request,
  sent: http.Body,
  parts: http.Later<multipart.Form>,
) -> List<Text> {
  body = sent.bytes.trim()
  if body.is_empty() { return [] }
  if body.starts_with("\{") {
    return json.parse(body).root().entries().map(member => copy member.name)
  }

  if request.media_type() == "multipart/form-data" {
    form = parts.read()
    return form.fields.all.map(((name, _)) => name) + form.files.map(file => file.header.field_name)
  }

  url.parse_query(body.utf8_lossy()).map(param => param.name)
}
