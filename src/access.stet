// Who may do what. An account may do anything with its own notebooks, and nothing with another's.
// Handlers look inside rows only through these functions.

import error
import server/http
import server/private_rows { Private, Reader }
import server/saved_state { Tx }
import ./notebook { Notebook }
import ./state { State }

// Who is asking. The field is private, so that handlers can't read a row themselves.
pub check Viewer { reader: Reader }

pub fn viewer_for(caller: http.SignedIn<Text>) -> Viewer {
  claim result.reader.owner == caller.id

  Viewer { reader: private_rows.read_as(caller.id) }
}

// Who a change is for, which a handler can't set.
pub fn writer_for(tx: Tx) -> Viewer {
  claim result.reader.owner == tx.user_id

  Viewer { reader: private_rows.read_as(tx.user_id) }
}

pub fn Viewer.account(self) -> Str { @reader.owner }

// Where the viewer's notebook with this id is stored.
pub fn Viewer.row_id(self, id: Str) -> (Text, Text) { (@account(), id) }

// Returns none if the notebook isn't the viewer's.
pub fn read_notebook(viewer: Viewer, stored: Private<Notebook>) -> read Notebook? {
  claim if result is not none { stored.owner == viewer.reader.owner }

  stored.read(viewer.reader)
}

// Someone else's notebook gets 404, as if it didn't exist.
pub fn notebook(state: State, viewer: Viewer, id: Str) -> Notebook {
  stored = error.found(state.notebooks.get(viewer.row_id(id)))
  error.found(read_notebook(viewer, stored))
}

// The rest is only for the proof, and nothing calls it.

type Outcome = found(Notebook) | refused(error.Error)

fn outcome(state: State, viewer: Viewer, id: Str) -> Outcome {
  :found(notebook(state, viewer, id) catch refusal { return :refused(refusal) })
}

// Adding, changing or deleting another account's notebook makes no difference to what a viewer
// finds under any id, or to how they're refused.
pub fn keeps_others_hidden(
  edit state: State,
  viewer: Viewer,
  asked_id: Str,
  owner: Text,
  id: Text,
  other: Notebook?,
) -> ProofOnly<Bool> fails nothing {
  claim result

  if owner == viewer.account() { return proof_only(true) }
  before = outcome(state, viewer, asked_id)
  match other {
    some(row) => state.notebooks.put((owner, id), Private(owner, row))
    none => state.notebooks.remove((owner, id))
  }

  after = outcome(state, viewer, asked_id)
  proof_only(identical(before, after))
}
