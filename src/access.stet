// Who may see what. A session is its editor's alone, and handlers look inside its rows only through
// these functions.
import error
import server/http
import server/private_rows { Reader }
import server/saved_state { Tx }
import ./decisions { Decisions }
import ./state { Original, Session, State }

// Roles, each of which includes those below it. Everyone who signs up is an editor.
pub const editor = 0
pub const linguist = 1
pub const admin = 2

// Who is asking. The field is private, so that handlers can't read a row themselves.
pub check Viewer { reader: Reader }

pub fn viewer_for(caller: http.SignedIn<Text>) -> Viewer {
  claim result.reader.owner == caller.id

  Viewer { reader: private_rows.read_as(caller.id) }
}

// Who a change is for, which a handler can't set.
pub fn writer_for(tx: Tx) -> Viewer {
  claim result.reader.owner == tx.user_id

  Viewer { reader: private_rows.read_as(tx.user_id) }
}

// The first part of the key of each of the viewer's rows.
pub fn Viewer.editor(self) -> Str { @reader.owner }

pub fn Viewer.key(self, session_id: Str) -> (Text, Text) { (@editor(), session_id) }

// Someone else's session gets 404, as if it didn't exist.
pub fn session(state: State, viewer: Viewer, id: Str) -> Session {
  stored = error.found(state.sessions.get(viewer.key(id)))
  error.found(stored.read(viewer.reader))
}

pub fn original(state: State, viewer: Viewer, id: Str) -> Original {
  stored = error.found(state.originals.get(viewer.key(id)))
  error.found(stored.read(viewer.reader))
}

pub fn decisions(state: State, viewer: Viewer, id: Str) -> Decisions {
  var found = Decisions {}
  for row in state.answers.all().under(viewer.key(id)) {
    found.stems[row.key().2] = error.found(row.value().read(viewer.reader))
  }

  for row in state.choices.all().under(viewer.key(id)) {
    found.choices[row.key().2] = error.found(row.value().read(viewer.reader))
  }

  found
}
