// Who may see what. A session is its editor's alone, and handlers look inside its rows only through
// these functions.
import server/private_rows { Reader }
import server/saved_state { Tx }

// Who is asking. The field is private, so that handlers can't read a row themselves.
pub check Viewer { reader: Reader }

// Who a change is for, which a handler can't set.
pub fn writer_for(tx: Tx) -> Viewer {
  claim result.reader.owner == tx.user_id

  Viewer { reader: private_rows.read_as(tx.user_id) }
}

// The first part of the key of each of the viewer's rows.
pub fn Viewer.editor(self) -> Str { @reader.owner }

pub fn Viewer.key(self, session_id: Str) -> (Text, Text) { (@editor(), session_id) }
