// The routes for an account's notebooks.
import json { Json }
import server/http { Created, Reply, Request, Response, SignedIn }
import server/private_rows { Private }
import server/verbs { Verbs }
import ./access
import ./state { database, Notebook, NotebookName }

pub fn add_routes(edit router: http.Router<Text>) {
  router.write("POST /notebooks", create)
  router.read("GET /notebooks", list)
  router.read("GET /notebooks/:id", show)
  router.write("DELETE /notebooks/:id", delete)
}

data Summary is Json { id: Text, name: Text }

data NewNotebook is Json { name: NotebookName }

fn create(caller: SignedIn<Text>, request: Request, new: NewNotebook) -> Response {
  database.write(request, caller, (state, tx) => {
    viewer = access.writer_for(tx)
    id = tx.new_id()
    state.notebooks.insert(viewer.row_id(id), Private(tx.user_id, Notebook { name: new.name }))
    Created(Summary { id, name: new.name }).respond()
  })
}

type PageSize = Int where 1 <= it <= 200
data WantedPage is http.Query { from: Text = "", limit: PageSize = 50 }

data Page { notebooks: List<Summary>, next: Text? }
Page is Json { writes_null = true }

fn list(caller: SignedIn<Text>, request: Request, wanted: WantedPage) -> Page {
  database.read(request, state => {
    viewer = access.viewer_for(caller)
    rows = state.notebooks.all().under(viewer.account())
    page = rows.page(wanted.from, wanted.limit, ((_, id), stored) => {
      notebook = try access.read_notebook(viewer, stored)
      Summary { id, name: notebook.name }
    })

    Page { notebooks: page.items, next: page.next }
  })
}

fn show(caller: SignedIn<Text>, request: Request, id: Str) -> Summary {
  database.read(request, state => {
    notebook = access.notebook(state, access.viewer_for(caller), id)
    Summary { id, name: notebook.name }
  })
}

fn delete(caller: SignedIn<Text>, request: Request, id: Str) -> Response {
  database.write(request, caller, (state, tx) => {
    viewer = access.writer_for(tx)
    _ = access.notebook(state, viewer, id)  // This fails unless the viewer has such a notebook.
    state.notebooks.remove(viewer.row_id(id))
    http.empty(204)
  })
}
