// No write takes a query. One that ignored `?device=watch` would do more or less than it was asked.
import error
import server/http

// An input that refuses a request with a query. Put it before the body, which is then not read.
pub check NoQuery {}

pub NoQuery is http.Input {
  source = :request

  fn read(request: http.Request, _name: Str) -> NoQuery {
    (_, query) = request.target().cut('?')
    if query is some(sent) and not sent.is_empty() {
      fail error.bad_request("This request takes no query parameters.")
    }

    NoQuery {}
  }
}
