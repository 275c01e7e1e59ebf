// The stored data, and the rules that every change to it has to pass.
import server/private_rows { Private }
import server/saved_state { Tx }
import server/store

const max_sessions = 200  // for each editor

pub type Title = Text where 1 <= it.char_count() <= 200
pub data Session { title: Title, created_at: Moment }

// The key of each private row begins with its editor's id and its session's id.
pub type State { pub sessions: store.Table<(Text, Text), Private<Session>> = store.Table() }
pub State is store.Tables

pub const database = saved_state.Database<State>.new()

pub fn State.remove_session(edit self, editor: Str, id: Str) {
  State { sessions: _ } = self  // A new table won't compile until it's listed here.
  @sessions.remove((editor, id))
}

// Deletes a removed member's rows. The library calls it as that member.
pub fn State.remove_member(edit self, edit tx: Tx, _member_id: Str) {
  State { sessions: _ } = self  // A new table won't compile until it's listed here.
  _ = @sessions.remove_range(:under(tx.user_id))
}

pub State is saved_state.Stored {
  keeps_members = true

  fn rules(before: State, after: State, edit tx: Tx) {
    State { sessions } = after  // A new table won't compile until it's listed here.
    editor = tx.user_id

    own_sessions = sessions.all_changes(before.sessions, ((owner, _), _, row) => {
      owner == editor and is_owned_by(row, editor)
    })

    tx.guard_rule("an editor changes only their own sessions", own_sessions)
    tx.guard_rule(
      "an editor's sessions are within their quota",
      sessions.count_under(editor) <= max(max_sessions, before.sessions.count_under(editor)),
      message: "You have too many sessions. Delete one first.",
    )
  }
}

// A row's owner decides who can read it. None stands for a row that was removed.
fn is_owned_by<T>(row: Private<T>?, editor: Str) -> Bool {
  if row is some(saved) { saved.owner == editor } else { true }
}
