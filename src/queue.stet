// The route that queues removals, joins and shares for a notebook's next batch.
import error
import json { Json }
import server/http { Request, Response, SignedIn }
import server/private_rows { Private }
import server/saved_state { Tx }
import server/verbs { Verbs }
import ./access
import ./inputs { NoQuery }
import ./node { Device }
import ./notebook { Refusal, Share, ShareRefusal }
import ./notebooks { Summary }
import ./retries
import ./state { database, State }

pub fn add_routes(edit router: http.Router<Text>) {
  // This has room to replace every device of a full notebook at once, and share with each, unless
  // the names are escaped.
  router.with(http.Options { max_body: 2 << 20 }, group => {
    group.write("POST /notebooks/:id/queue", queue_changes)
  })
}

data Changes is Json { remove: List<Device> = [], join: List<Device> = [], share: List<Share> = [] }

// Such a request may use the store's reserve. That includes `{}`, which saves no notebook, and so
// takes room only for its idempotency key.
fn Changes.adds_nothing(self) -> Bool { @join.is_empty() and @share.is_empty() }

// Such a request may also go without its key. `{}` may not, since refusing it keeps no lost device
// in the notebook.
fn Changes.only_removes(self) -> Bool { @adds_nothing() and not @remove.is_empty() }

fn queue_changes(
  caller: SignedIn<Text>,
  request: Request,
  id: Str,
  _: NoQuery,
  changes: Changes,
) -> Response {
  // A join or a share is never saved without its key, since a retry would repeat it.
  claim never uses saved_state.Database.change except [queue_without_key]
  claim before queue_without_key(_, _, removals) {
    not removals.is_empty() and changes == Changes { remove: removals }
  }

  retries.write(
    request,
    caller,
    with_key: (state, tx) => save_queued(edit state, edit tx, id, changes),
    may_go_without_key: changes.only_removes(),
    without_key: () => queue_without_key(caller, id, changes.remove),
  )
}

fn queue_without_key(caller: SignedIn<Text>, id: Str, removals: [Device]) -> Summary {
  changes = Changes { remove: removals }
  database.change(caller, (state, tx) => save_queued(edit state, edit tx, id, changes))
}

fn save_queued(edit state: State, edit tx: Tx, id: Str, changes: Changes) -> Summary {
  // Just a request with no join and no share may use the room that's kept for when the server is
  // full.
  claim if succeeds {
    (saved_state.Tx.allow_when_full called)
      == (changes.join.is_empty() and changes.share.is_empty())
  }

  // A removal from the caller's own notebook is accepted, and so are new devices that fit.
  claim if (old state).own_notebook(tx.user_id, id) is some(was)
      and was.is_sound()
      and changes.share.is_empty()
      and changes.remove.all(device => was.knows(device))
      and (changes.join.is_empty() or was.has_room_for(changes.join)) {
    succeeds
  }

  claim state.notebooks.differs_only_at((old state).notebooks, (tx.user_id, id))

  // The store has just what's acknowledged, and all that was queued before and not canceled.
  claim if succeeds {
    (old state).own_notebook(tx.user_id, id) is some(was)
      and state.own_notebook(tx.user_id, id) is some(now)
      and now.may_replace(was)
      and (not was.is_sound() or now.is_sound())
      and now.has_queued(was, changes.remove, changes.join)
      and (not was.is_sound() or now.has_shared(was, changes.remove, changes.join, changes.share))
  }

  viewer = access.writer_for(tx)
  before = access.notebook(state, viewer, id)
  after = before.with_request(changes.remove, changes.join, changes.share) catch refusal {
    fail refused(refusal)
  }

  // A lost device has to be removable even when the server is short of room.
  if changes.adds_nothing() { tx.allow_when_full() }

  // Saving writes the whole notebook, which would use up that room even if nothing had changed.
  if after.leaving != before.leaving
      or after.joining != before.joining
      or after.sharing != before.sharing {
    state.notebooks.put(viewer.row_id(id), Private(tx.user_id, after))
  } else {
    // The notebook that stays in the store has the same queue, so the claims hold of it too.
    prove every device: Device {
      after.leaving.has(device) == before.leaving.has(device)
        and after.joining.has(device) == before.joining.has(device)
        and after.sharing.get(device) == before.sharing.get(device)
    }

    prove every device: Device, epoch: Int {
      after.will_read(device, epoch) == before.will_read(device, epoch)
    }
  }

  notebooks.summary(id, after)
}

fn refused(refusal: Refusal) -> error.Error {
  match refusal {
    :not_a_member(at) => error.with_field(
      error.conflict("isn't in the notebook", code: "not_a_member"),
      "remove[{at}]",
    )
    :already_a_member(at) =>
      error.with_field(error.conflict("has already joined", code: "already_a_member"), "join[{at}]")
    :too_many_devices => error.conflict("The notebook is full.", code: "too_many_devices")
    :share(at, why) => error.with_field(refused_share(why), "share[{at}]")
  }
}

fn refused_share(why: ShareRefusal) -> error.Error {
  match why {
    :future_epoch => error.conflict("is from later than the next batch", code: "future_epoch")
    :leaving => error.conflict("is queued for removal", code: "leaving")
    :not_a_member => error.conflict("isn't in the notebook", code: "not_a_member")
  }
}
