// The routes that change a notebook's devices.
import error
import json { Json }
import server/http { Request, Response, SignedIn }
import server/private_rows { Private }
import server/saved_state { Tx }
import server/verbs { Verbs }
import ./access
import ./instructions { Plan }
import ./key { Epoch, Key }
import ./key_tree { KeyTree }
import ./inputs { NoQuery }
import ./node { Device }
import ./notebook { Notebook, Refusal, Share, ShareRefusal }
import ./notebooks { ReadsFrom, Summary }
import ./plan
import ./retries { NeedsKey }
import ./state { database, State }

pub fn add_routes(edit router: http.Router<Text>) {
  router.write("POST /notebooks/:id/batches", run_batch)

  // This has room to replace every device of a full notebook at once, and share with each, unless
  // the names are escaped.
  router.with(http.Options { max_body: 2 << 20 }, group => {
    group.write("POST /notebooks/:id/queue", queue)
  })
}

data Changes is Json { remove: List<Device> = [], join: List<Device> = [], share: List<Share> = [] }

fn queue(
  caller: SignedIn<Text>,
  request: Request,
  id: Str,
  _: NoQuery,
  changes: Changes,
) -> Response {
  // A join or a share is never saved without its key, since a retry would repeat it.
  claim never uses saved_state.Database.change except [queue_without_key]
  claim before saved_state.Database.change(_) {
    not changes.remove.is_empty() and changes == Changes { remove: changes.remove }
  }

  retries.write(
    request,
    caller,
    with_key: (state, tx) => save_queued(edit state, edit tx, id, changes),
    without_key: () => queue_without_key(caller, id, changes),
  )
}

fn Changes.only_removes(self) -> Bool {
  not @remove.is_empty() and @join.is_empty() and @share.is_empty()
}

fn queue_without_key(caller: SignedIn<Text>, id: Str, changes: Changes) -> Summary {
  if not changes.only_removes() { fail NeedsKey {} }
  database.change(caller, (state, tx) => save_queued(edit state, edit tx, id, changes))
}

fn save_queued(edit state: State, edit tx: Tx, id: Str, changes: Changes) -> Summary {
  // Just a request with no join and no share may use the room that's kept for when the server is
  // full.
  claim if succeeds {
    (saved_state.Tx.allow_when_full called)
      == (changes.join.is_empty() and changes.share.is_empty())
  }

  // A removal from the caller's own notebook is accepted, and so are new devices that fit.
  claim if (old state).own_notebook(tx.user_id, id) is some(was)
      and was.is_sound()
      and changes.share.is_empty()
      and changes.remove.all(device => was.knows(device))
      and (changes.join.is_empty() or was.has_room_for(changes.join)) {
    succeeds
  }

  claim state.notebooks.differs_only_at((old state).notebooks, (tx.user_id, id))

  // The store has just what's acknowledged, and all that was queued before and not canceled.
  claim if succeeds {
    (old state).own_notebook(tx.user_id, id) is some(was)
      and state.own_notebook(tx.user_id, id) is some(now)
      and now.may_replace(was)
      and (not was.is_sound() or now.is_sound())
      and now.has_queued(was, changes.remove, changes.join)
      and (not was.is_sound() or now.has_shared(was, changes.remove, changes.join, changes.share))
  }

  viewer = access.writer_for(tx)
  before = access.notebook(state, viewer, id)
  after = before.with_changes(changes.remove, changes.join, changes.share) catch refusal {
    fail refused(refusal)
  }

  // A lost device has to be removable even when the server is short of room.
  if changes.join.is_empty() and changes.share.is_empty() { tx.allow_when_full() }

  // Saving writes the whole notebook, which would use up that room even if nothing had changed.
  if after.leaving != before.leaving
      or after.joining != before.joining
      or after.sharing != before.sharing {
    state.notebooks.put(viewer.row_id(id), Private(tx.user_id, after))
  } else {
    prove every device: Device {
      after.leaving.has(device) == before.leaving.has(device)
        and after.joining.has(device) == before.joining.has(device)
        and after.sharing.get(device) == before.sharing.get(device)
    }

    prove every device: Device, epoch: Int {
      after.will_read(device, epoch) == before.will_read(device, epoch)
    }
  }

  notebooks.summary(id, after)
}

fn refused(refusal: Refusal) -> error.Error {
  match refusal {
    :not_a_member(at) => error.with_field(
      error.conflict("isn't in the notebook", code: "not_a_member"),
      "remove[{at}]",
    )
    :already_a_member(at) =>
      error.with_field(error.conflict("has already joined", code: "already_a_member"), "join[{at}]")
    :too_many_devices => error.conflict("The notebook is full.", code: "too_many_devices")
    :share(at, why) => error.with_field(refused_share(why), "share[{at}]")
  }
}

fn refused_share(why: ShareRefusal) -> error.Error {
  match why {
    :future_epoch => error.conflict("is from later than the next batch", code: "future_epoch")
    :leaving => error.conflict("is queued for removal", code: "leaving")
    :not_a_member => error.conflict("isn't in the notebook", code: "not_a_member")
  }
}

// `shared` has a default so that a reply which was stored without it can still be repeated.
data BatchReply is Json {
  removed: List<Device>,
  retired_keys: List<Text>,
  plan: Plan,
  shared: List<ReadsFrom> = [],
}

// `since` is the last epoch that the app carried out.
data BatchBody { since: Epoch? }
BatchBody is Json { null_is_none = false }

fn run_batch(
  caller: SignedIn<Text>,
  request: Request,
  id: Str,
  query: inputs.MisplacedSince,
  sent: http.Body,
  body: http.Later<BatchBody>,
) -> Response {
  // Without its key, only `since` keeps a retry from running a second batch.
  claim never uses saved_state.Database.change except [run_without_key]

  query.refuse_any(request)
  since = inputs.optional_body(sent, body)?.since
  response = retries.write(
    request,
    caller,
    with_key: (state, tx) => save_batch(edit state, edit tx, id, since),
    without_key: () => run_without_key(caller, id, since),
  )

  unless_out_of_date(response, request, access.viewer_for(caller), id)
}

fn run_without_key(caller: SignedIn<Text>, id: Str, since: Epoch?) -> BatchReply {
  claim if succeeds { result.removed.size > 0 and since == result.plan.since }

  if since is none { fail NeedsKey {} }
  database.change(caller, (state, tx) => {
    reply = save_batch(edit state, edit tx, id, since)
    if reply.removed.is_empty() { fail NeedsKey {} }  // Failing undoes the batch.
    reply
  })
}

// A retry is given the stored reply, whose keys may since have been retired by a removal.
fn unless_out_of_date(
  take response: Response,
  request: Request,
  viewer: access.Viewer,
  id: Str,
) -> Response {
  if not response.is_repeat or is_from_latest_batch(response, viewer, id) { return response }
  retries.already_done(request, "The batch was run, and its plan is out of date.")
}

fn is_from_latest_batch(stored: Response, viewer: access.Viewer, id: Str) -> Bool {
  body = stored.bytes()?.utf8() else panic("a batch's reply is JSON, and has no secret")
  reply = json.try_decode<BatchReply>(body) else return false  // Another release wrote it.
  state = database.state()
  now = access.notebook(state, viewer, id) catch error.Error { status: 404, .. } { return false }
  reply.plan.epoch == now.tree.epoch
}

fn save_batch(edit state: State, edit tx: Tx, id: Str, since: Epoch?) -> BatchReply {
  // Just a batch that removes a device may use the room that's kept for when the server is full.
  claim if succeeds {
    (saved_state.Tx.allow_when_full called) == (result.removed.size > 0)
  }

  // A batch is run whenever the caller's own notebook has something queued, unless it names another
  // epoch than the notebook's.
  claim if (old state).own_notebook(tx.user_id, id) is some(was) {
    succeeds
      == (was.leaving.size + was.joining.size + was.sharing.size > 0
        and (since is none or since == was.tree.epoch))
  }

  // The app is never given a plan that skips an epoch, or one for an epoch that it has been
  // through.
  claim if succeeds and since is some(carried_out) {
    result.plan.since == carried_out and result.plan.epoch == carried_out + 1
  }

  claim if fails { identical(state, old state) }
  claim state.notebooks.differs_only_at((old state).notebooks, (tx.user_id, id))

  // The reply describes the batch that has been put in the store.
  claim if succeeds {
    (old state).own_notebook(tx.user_id, id) is some(was)
      and state.own_notebook(tx.user_id, id) is some(now)
      and (not was.is_sound() or (now.is_sound() and now.is_batch_of(was)))
      and result == reply_for(was, now.tree)
  }

  viewer = access.writer_for(tx)
  before = access.notebook(state, viewer, id)
  if since is some(carried_out) and carried_out != before.tree.epoch {
    wrong = error.conflict("the notebook is at epoch {before.tree.epoch}", code: "wrong_epoch")
    fail error.with_field(wrong, "since")
  }

  if not before.has_queued_changes() {
    fail error.conflict("No join or removal is queued.", code: "nothing_queued")
  }

  if not before.leaving.is_empty() { tx.allow_when_full() }

  after = before.after_batch()
  state.notebooks.put(viewer.row_id(id), Private(tx.user_id, after))
  reply_for(before, after.tree)
}

fn reply_for(before: Notebook, after: KeyTree) -> BatchReply {
  claim result.removed == before.leaving.keys()
  claim result.plan == instructions.plan_of(after, before.tree.epoch)

  // `retired_keys` has each key that has gone out of use, and nothing else.
  claim every label: Key {
    if before.tree.uses(label) and not after.uses(label) { result.retired_keys.has(label.label()) }
  }

  claim every name in result.retired_keys {
    any label: Key {
      name == label.label() and before.tree.uses(label) and not after.uses(label)
    }
  }

  BatchReply {
    removed: before.leaving.keys(),
    retired_keys: plan.retired(before.tree, after).map(key => key.label()),
    plan: instructions.plan_of(after, before.tree.epoch),
    shared: notebooks.queued_shares(before),
  }
}
