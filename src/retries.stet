// Writes that the app may send again, under the same idempotency key.
//
// The store refuses a write whose key it can't remember, since a retry would repeat it. But that
// mustn't keep a lost device in its notebook, so a removal is then saved without its key.
import error
import json { Json }
import server/http { Request, Response, SignedIn }
import server/saved_state
import ./state { database, State }

// The change turned out not to be a removal.
pub data NeedsKey {}

// Saves a change under the request's key, and replies with its result. If it `may_go_without_key`,
// and the key may be why it's refused, this calls `without_key`. That either saves the change by
// `database.change`, which ignores the key, or fails with NeedsKey to let the refusal stand.
pub fn write<T: Json + Copy + Owned>(
  request: Request,
  caller: SignedIn<Text>,
  with_key: saved_state.Edit<State, T>,
  may_go_without_key: Bool,
  without_key: fn() -> T fails NeedsKey | error.Error,
) -> Response {
  database.write(request, caller, (state, tx) => {
    http.json_of(200, with_key(edit state, edit tx))
  }) catch refusal {
    if not (may_go_without_key and may_be_for_key(refusal, request)) { fail refusal }
    http.json_of(200, without_key() catch NeedsKey(_) { fail refusal })
  }
}

// Whether the store may have refused a write just because it couldn't remember its idempotency key.
// It doesn't refuse a repeat in these ways, so a key that it has remembered is never bypassed.
fn may_be_for_key(refusal: error.Error, request: Request) -> Bool {
  request.header("idempotency-key") is not none
    and refusal.had_no_effect()
    and (refusal.server_kind() is :too_many_keys or refusal.status == 507)
}

// Answers a retry whose stored reply mustn't be sent, as the store does one that it didn't keep.
pub fn already_done(request: Request, message: Literal) -> Response {
  refusal = error.conflict("{message}", code: "already_done")
  http.coded_errors(request, refusal).header("x-already-done", "1")
}
