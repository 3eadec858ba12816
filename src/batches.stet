// The route that runs a notebook's queue as one batch.
import error
import json { Json }
import server/http { Request, Response, SignedIn }
import server/private_rows { Private }
import server/saved_state { Tx }
import server/verbs { Verbs }
import ./access
import ./inputs
import ./instructions { Plan }
import ./key { Epoch, Key }
import ./key_tree { KeyTree }
import ./node { Device }
import ./notebook { Notebook, Share }
import ./notebooks
import ./plan
import ./retries { NeedsKey }
import ./state { database, State }

pub fn add_routes(edit router: http.Router<Text>) {
  router.write("POST /notebooks/:id/batches", run_batch)
}

// `shared` lists the shares that this batch applied. It has a default so that a reply which was
// stored without it can still be repeated.
data BatchReply is Json {
  removed: List<Device>,
  retired_keys: List<Text>,
  plan: Plan,
  shared: List<Share> = [],
}

// `since` is the last epoch that the app carried out.
data BatchBody { since: Epoch? }
BatchBody is Json { null_is_none = false }

fn run_batch(
  caller: SignedIn<Text>,
  request: Request,
  id: Str,
  query: inputs.MisplacedSince,
  sent: http.Body,
  body: http.Later<BatchBody>,
) -> Response {
  // Without its key, only `since` keeps a retry from running a second batch.
  claim never uses saved_state.Database.change except [run_without_key]
  claim before run_without_key(_, _, carried_out) { carried_out is not none }

  query.refuse_any(request)
  since = inputs.optional_body(sent, body)?.since
  response = retries.write(
    request,
    caller,
    with_key: (state, tx) => save_batch(edit state, edit tx, id, since),
    may_go_without_key: since is not none,
    without_key: () => run_without_key(caller, id, since),
  )

  unless_out_of_date(response, request, access.viewer_for(caller), id)
}

fn run_without_key(caller: SignedIn<Text>, id: Str, since: Epoch?) -> BatchReply {
  claim if succeeds {
    result.removed.size > 0 and (since is none or since == result.plan.since)
  }

  database.change(caller, (state, tx) => {
    reply = save_batch(edit state, edit tx, id, since)
    if reply.removed.is_empty() { fail NeedsKey {} }  // Failing undoes the batch.
    reply
  })
}

// A retry is given the stored reply, whose keys may since have been retired by a removal.
fn unless_out_of_date(
  take response: Response,
  request: Request,
  viewer: access.Viewer,
  id: Str,
) -> Response {
  if not response.is_repeat or is_from_latest_batch(response, viewer, id) { return response }
  retries.already_done(request, "The batch was run, and its plan is out of date.")
}

fn is_from_latest_batch(stored: Response, viewer: access.Viewer, id: Str) -> Bool {
  body = stored.bytes()?.utf8() else panic("a batch's reply is JSON, and has no secret")
  reply = json.try_decode<BatchReply>(body) else return false  // Another release wrote it.
  state = database.state()
  now = access.notebook(state, viewer, id) catch error.Error { status: 404, .. } { return false }
  reply.plan.epoch == now.tree.epoch
}

fn save_batch(edit state: State, edit tx: Tx, id: Str, since: Epoch?) -> BatchReply {
  // Just a batch that removes a device may use the room that's kept for when the server is full.
  claim if succeeds {
    (saved_state.Tx.allow_when_full called) == (result.removed.size > 0)
  }

  // A batch is run whenever the caller's own notebook has something queued, unless it names another
  // epoch than the notebook's.
  claim if (old state).own_notebook(tx.user_id, id) is some(was) {
    succeeds
      == (was.leaving.size + was.joining.size + was.sharing.size > 0
        and (since is none or since == was.tree.epoch))
  }

  // The app is never given a plan that skips an epoch, or one for an epoch that it has been
  // through.
  claim if succeeds and since is some(carried_out) {
    result.plan.since == carried_out and result.plan.epoch == carried_out + 1
  }

  claim if fails { identical(state, old state) }
  claim state.notebooks.differs_only_at((old state).notebooks, (tx.user_id, id))

  // The reply describes the batch that has been put in the store.
  claim if succeeds {
    (old state).own_notebook(tx.user_id, id) is some(was)
      and state.own_notebook(tx.user_id, id) is some(now)
      and (not was.is_sound() or (now.is_sound() and now.is_batch_of(was)))
      and result == reply_for(was, now.tree)
  }

  viewer = access.writer_for(tx)
  before = access.notebook(state, viewer, id)
  if since is some(carried_out) and carried_out != before.tree.epoch {
    wrong = error.conflict("the notebook is at epoch {before.tree.epoch}", code: "wrong_epoch")
    fail error.with_field(wrong, "since")
  }

  if not before.has_queued_changes() {
    fail error.conflict("No join or removal is queued.", code: "nothing_queued")
  }

  if not before.leaving.is_empty() { tx.allow_when_full() }

  after = before.after_batch()
  state.notebooks.put(viewer.row_id(id), Private(tx.user_id, after))
  reply_for(before, after.tree)
}

fn reply_for(before: Notebook, after: KeyTree) -> BatchReply {
  claim result.removed == before.leaving.keys()
  claim result.plan == instructions.plan_of(after, before.tree.epoch)

  // `retired_keys` has each key that has gone out of use, and nothing else.
  claim every label: Key {
    if before.tree.uses(label) and not after.uses(label) { result.retired_keys.has(label.label()) }
  }

  claim every name in result.retired_keys {
    any label: Key {
      name == label.label() and before.tree.uses(label) and not after.uses(label)
    }
  }

  BatchReply {
    removed: before.leaving.keys(),
    retired_keys: plan.retired(before.tree, after).map(key => key.label()),
    plan: instructions.plan_of(after, before.tree.epoch),
    shared: notebooks.queued_shares(before),
  }
}
