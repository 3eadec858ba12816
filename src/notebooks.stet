// The routes for an account's notebooks.
import json { Json }
import server/http { Created, Reply, Request, Response, SignedIn }
import server/private_rows { Private }
import server/verbs { Verbs }
import ./access
import ./inputs { NoQuery }
import ./key { Epoch }
import ./node { Device }
import ./notebook { Name, Notebook, Share }
import ./state { database }

pub fn add_routes(edit router: http.Router<Text>) {
  router.write("POST /notebooks", create)
  router.read("GET /notebooks", list)
  router.read("GET /notebooks/:id", show)
  router.read("GET /notebooks/:id/devices", show_devices)
  router.write("DELETE /notebooks/:id", delete)
}

pub data Summary {
  id: Text,
  name: Text,
  epoch: Epoch,
  notebook_key: Text?,
  device_count: Int,
  queued_removals: Int,
  queued_joins: Int,
  queued_shares: Int,
}

pub Summary is Json { writes_null = true }

pub fn summary(id: Str, of: Notebook) -> Summary {
  Summary {
    id,
    name: of.name,
    epoch: of.tree.epoch,
    notebook_key: of.tree.notebook_key()?.label(),
    device_count: of.tree.size(),
    queued_removals: of.leaving.size,
    queued_joins: of.joining.size,
    queued_shares: of.sharing.size,
  }
}

data NewNotebook is Json { name: Name }

fn create(caller: SignedIn<Text>, request: Request, _: NoQuery, new: NewNotebook) -> Response {
  database.write(request, caller, (state, tx) => {
    viewer = access.writer_for(tx)
    (id, made) = (tx.new_id(), Notebook(new.name))
    state.notebooks.insert(viewer.row_id(id), Private(tx.user_id, made))
    Created(summary(id, made)).respond()
  })
}

type NotebooksPerPage = Int where 1 <= it <= 200
data WantedPage is http.Query { from: Text = "", limit: NotebooksPerPage = 50 }

data NotebookList { notebooks: List<Summary>, next: Text? }
NotebookList is Json { writes_null = true }

fn list(caller: SignedIn<Text>, request: Request, wanted: WantedPage) -> NotebookList {
  database.read(request, state => {
    viewer = access.viewer_for(caller)
    rows = state.notebooks.all().under(viewer.account())
    page = rows.page(wanted.from, wanted.limit, ((_, id), stored) => {
      summary(id, try access.read_notebook(viewer, stored))
    })

    NotebookList { notebooks: page.items, next: page.next }
  })
}

fn show(caller: SignedIn<Text>, request: Request, id: Str) -> Summary {
  database.read(request, state => {
    summary(id, access.notebook(state, access.viewer_for(caller), id))
  })
}

pub fn queued_shares(of: Notebook) -> List<Share> {
  of.sharing.map((device, from) => Share { device, from }).sorted_by(share => share.device[..])
}

// How far back a member reads is sent in the same form as a share, whether or not it has had one.
type ReadsFrom = Share

data Devices is Json {
  devices: List<Device>,
  leaving: List<Device>,
  joining: List<Device>,
  reads_from: List<ReadsFrom>,
  sharing: List<Share>,
}

fn show_devices(caller: SignedIn<Text>, request: Request, id: Str) -> Devices {
  database.read(request, state => {
    found = access.notebook(state, access.viewer_for(caller), id)
    leaves = found.tree.leaves().sorted_by(leaf => leaf.device[..])
    Devices {
      devices: leaves.map(leaf => leaf.device),
      leaving: found.leaving.keys().sorted(),
      joining: found.joining.keys().sorted(),
      reads_from: leaves.map(leaf => ReadsFrom {
        device: leaf.device,
        from: found.reads_from(leaf.key),
      }),
      sharing: queued_shares(found),
    }
  })
}

data NoFields is Json {}

fn delete(
  caller: SignedIn<Text>,
  request: Request,
  id: Str,
  _: NoQuery,
  sent: http.Body,
  body: http.Later<NoFields>,
) -> Response {
  // A body such as {"remove":["a"]} asks for something else, so it's refused.
  _ = inputs.optional_body(sent, body)

  database.write(request, caller, (state, tx) => {
    viewer = access.writer_for(tx)
    _ = access.notebook(state, viewer, id)  // This fails unless the viewer has such a notebook.
    state.notebooks.remove(viewer.row_id(id))
    http.empty(204)
  })
}
