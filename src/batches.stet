// The routes that change a notebook's devices.
import error
import json { Json }
import server/http { Request, Response, SignedIn }
import server/private_rows { Private }
import server/verbs { Verbs }
import ./access
import ./instructions { Plan }
import ./node { Device }
import ./notebook { Refusal }
import ./notebooks
import ./plan
import ./state { database }

pub fn add_routes(edit router: http.Router<Text>) {
  router.write("POST /notebooks/:id/batches", run_batch)

  // This has room to replace every device of a full notebook at once.
  router.with(http.Options { max_body: 2 << 20 }, group => {
    group.write("POST /notebooks/:id/queue", queue)
  })
}

data Changes is Json { remove: List<Device> = [], join: List<Device> = [] }

fn queue(caller: SignedIn<Text>, request: Request, id: Str, changes: Changes) -> Response {
  database.write(request, caller, (state, tx) => {
    viewer = access.writer_for(tx)
    before = access.notebook(state, viewer, id)
    after = before.with_queued(changes.remove, changes.join) catch refusal { fail refused(refusal) }

    // A lost device has to be removable even when the server is short of room.
    if changes.join.is_empty() { tx.allow_when_full() }

    state.notebooks.put(viewer.row_id(id), Private(tx.user_id, after))
    http.json_of(200, notebooks.summary(id, after))
  })
}

fn refused(refusal: Refusal) -> error.Error {
  match refusal {
    :not_a_member(at) => error.with_field(
      error.conflict("isn't in the notebook", code: "not_a_member"),
      "remove[{at}]",
    )
    :already_a_member(at) =>
      error.with_field(error.conflict("has already joined", code: "already_a_member"), "join[{at}]")
    :too_many_devices => error.conflict("The notebook is full.", code: "too_many_devices")
  }
}

data BatchReply is Json { removed: List<Device>, retired_keys: List<Text>, plan: Plan }

fn run_batch(caller: SignedIn<Text>, request: Request, id: Str) -> Response {
  database.write(request, caller, (state, tx) => {
    viewer = access.writer_for(tx)
    before = access.notebook(state, viewer, id)
    if not before.has_queued_changes() {
      fail error.conflict("No join or removal is queued.", code: "nothing_queued")
    }

    if not before.leaving.is_empty() { tx.allow_when_full() }

    after = before.after_batch()
    state.notebooks.put(viewer.row_id(id), Private(tx.user_id, after))
    reply = BatchReply {
      removed: before.leaving.keys(),
      retired_keys: plan.retired(before.tree, after.tree).map(key => key.label()),
      plan: instructions.plan_of(after.tree, before.tree.epoch),
    }

    http.json_of(200, reply)
  })
}
