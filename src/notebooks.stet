// The routes for an account's notebooks.
import json { Json }
import server/http { Created, Reply, Request, Response, SignedIn }
import server/private_rows { Private }
import server/verbs { Verbs }
import ./access
import ./state { database, Notebook, NotebookName }

pub fn add_routes(edit router: http.Router<Text>) { router.write("POST /notebooks", create) }

data Summary is Json { id: Text, name: Text }

data NewNotebook is Json { name: NotebookName }

fn create(caller: SignedIn<Text>, request: Request, new: NewNotebook) -> Response {
  database.write(request, caller, (state, tx) => {
    viewer = access.writer_for(tx)
    id = tx.new_id()
    state.notebooks.insert(viewer.row_id(id), Private(tx.user_id, Notebook { name: new.name }))
    Created(Summary { id, name: new.name }).respond()
  })
}
