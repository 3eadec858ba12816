// Who may do what. An account may do anything with its own notebooks, and nothing with another's.
// Handlers look inside rows only through these functions.

import error
import server/http
import server/private_rows { Private, Reader }
import server/saved_state { Tx }
import ./notebook { Notebook }
import ./state { State }

// Who is asking. The field is private, so that handlers can't read a row themselves.
pub check Viewer { reader: Reader }

pub fn viewer_for(caller: http.SignedIn<Text>) -> Viewer {
  claim result.reader.owner == caller.id

  Viewer { reader: private_rows.read_as(caller.id) }
}

// Who a change is for, which a handler can't set.
pub fn writer_for(tx: Tx) -> Viewer {
  claim result.reader.owner == tx.user_id

  Viewer { reader: private_rows.read_as(tx.user_id) }
}

pub fn Viewer.account(self) -> Str { @reader.owner }

// Where the viewer's notebook with this id is stored.
pub fn Viewer.row_id(self, id: Str) -> (Text, Text) { (@account(), id) }

// Returns none if the notebook isn't the viewer's.
pub fn read_notebook(viewer: Viewer, stored: Private<Notebook>) -> read Notebook? {
  claim if result is not none { stored.owner == viewer.reader.owner }

  stored.read(viewer.reader)
}

// Someone else's notebook gets 404, as if it didn't exist.
pub fn notebook(state: State, viewer: Viewer, id: Str) -> Notebook {
  stored = error.found(state.notebooks.get(viewer.row_id(id)))
  error.found(read_notebook(viewer, stored))
}
