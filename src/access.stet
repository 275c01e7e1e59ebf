// Who may see what. A session is its editor's alone, apart from the entries that they send to the
// linguists, and package.stet lets handlers reach its rows only through these functions.
import error
import server/http
import server/members { Members }
import server/private_rows { Private, Reader }
import server/saved_state { Tx }
import ./decisions { Answer, Decision, SavedDecisions }
import ./pool { Offer }
import ./proposals { Reasons, Sent }
import ./state { Original, Session, State }

// Roles, each of which includes those below it. Everyone who signs up is an editor.
pub const editor = 0
pub const linguist = 1
pub const admin = 2

// Who is asking. The field is private, so that handlers can't read a row themselves.
pub check Viewer { reader: Reader }

pub fn viewer_for(caller: http.SignedIn<Text>) -> Viewer {
  claim result.reader.owner == caller.id

  Viewer { reader: private_rows.read_as(caller.id) }
}

// Who a change is for, which a handler can't set.
pub fn writer_for(tx: Tx) -> Viewer {
  claim result.reader.owner == tx.user_id

  Viewer { reader: private_rows.read_as(tx.user_id) }
}

// The first part of the key of each of the viewer's rows.
pub fn Viewer.editor(self) -> Str { @reader.owner }

fn Viewer.key(self, session_id: Str) -> (Text, Text) { (@editor(), session_id) }

pub fn session_ids(state: State, viewer: Viewer) -> List<Text> {
  state.sessions.keys_in(:under(viewer.editor())).map(key => key.1)
}

// Someone else's session gets 404, as if it didn't exist.
pub fn session(state: State, viewer: Viewer, id: Str) -> Session {
  stored = error.found(state.sessions.get(viewer.key(id)))
  error.found(stored.read(viewer.reader))
}

pub fn original(state: State, viewer: Viewer, id: Str) -> Original {
  stored = error.found(state.originals.get(viewer.key(id)))
  error.found(stored.read(viewer.reader))
}

pub fn decisions(state: State, viewer: Viewer, id: Str) -> SavedDecisions {
  // Each decision that's saved for the session is there, as it was saved, and no other is.
  claim if succeeds {
    every stem: Text {
      identical(
        result.stems.get(stem),
        opened(viewer, state.answers.row((viewer.editor(), id, stem))),
      )
    }
  }

  claim if succeeds {
    every at: Int {
      identical(
        result.choices.get(at),
        opened(viewer, state.choices.row((viewer.editor(), id, at))),
      )
    }
  }

  (answers, choices) = (answer_rows(state, viewer, id), choice_rows(state, viewer, id))
  spec owner = viewer.editor()
  prove every (stem, row) in answers { identical(row, state.answers.row((owner, id, stem))) }
  prove every stem: Text {
    state.answers.row((owner, id, stem)) is none or any row in answers { row.0 == stem }
  }

  prove every (at, row) in choices { identical(row, state.choices.row((owner, id, at))) }
  prove every at: Int {
    state.choices.row((owner, id, at)) is none or any row in choices { row.0 == at }
  }

  SavedDecisions { stems: read_all(viewer, answers), choices: read_all(viewer, choices) }
}

// These two are apart from `read_all` so that privacy.stet can compare what they fetch.
pub fn answer_rows(state: State, viewer: Viewer, id: Str) -> List<(Text, Private<Answer>?)> {
  state.answers.keys_in(:under(viewer.key(id))).map(key => (key.2, state.answers.get(key)))
}

pub fn choice_rows(state: State, viewer: Viewer, id: Str) -> List<(Int, Private<Decision>?)> {
  state.choices.keys_in(:under(viewer.key(id))).map(key => (key.2, state.choices.get(key)))
}

fn opened<V: Copy + Owned>(viewer: Viewer, row: Private<V>?) -> V? { (try row).read(viewer.reader) }

fn read_all<K: Key + Copy + Owned, V: Copy + Owned>(
  viewer: Viewer,
  rows: [(K, Private<V>?)],
) -> Map<K, V> {
  claim if succeeds {
    every (key, _) in rows { result.has(key) }
  }

  claim if succeeds {
    every key, value in result {
      any row in rows {
        row.0 == key and identical(opened(viewer, row.1), some(value))
      }
    }
  }

  var found = Map<K, V>()
  for (key, row) in rows {
    found[key] = error.found(error.found(row).read(viewer.reader))
  }

  found
}

pub fn add_session(
  edit state: State,
  viewer: Viewer,
  id: Str,
  take new: Session,
  take document: Original,
) {
  state.sessions.insert(viewer.key(id), Private(viewer.editor(), new))
  state.originals.insert(viewer.key(id), Private(viewer.editor(), document))
}

pub fn save_answer(edit state: State, viewer: Viewer, id: Str, stem: Str, take answer: Answer) {
  claim identical(
    state.answers.row((viewer.editor(), id, stem)),
    some(Private(viewer.editor(), old answer)),
  )
  claim state.answers.differs_only_at((old state).answers, (viewer.editor(), id, stem))
  claim state.sent.row((viewer.editor(), id, stem)) is none
  claim state.sent.differs_only_at((old state).sent, (viewer.editor(), id, stem))

  state.answers.put((viewer.editor(), id, stem), Private(viewer.editor(), answer))
  state.sent.remove((viewer.editor(), id, stem))
}

pub fn withdraw_answer(edit state: State, viewer: Viewer, id: Str, stem: Str) {
  claim fails == ((old state).answers.row((viewer.editor(), id, stem)) is none)
  claim state.answers.row((viewer.editor(), id, stem)) is none
  claim if succeeds {
    state.answers.differs_only_at((old state).answers, (viewer.editor(), id, stem))
      and state.sent.differs_only_at((old state).sent, (viewer.editor(), id, stem))
      and state.sent.row((viewer.editor(), id, stem)) is none
  }

  if not state.answers.has((viewer.editor(), id, stem)) { fail error.not_found() }
  state.answers.remove((viewer.editor(), id, stem))
  state.sent.remove((viewer.editor(), id, stem))
}

pub fn save_choice(edit state: State, viewer: Viewer, id: Str, at: Int, take choice: Decision) {
  claim identical(
    state.choices.row((viewer.editor(), id, at)),
    some(Private(viewer.editor(), old choice)),
  )
  claim state.choices.differs_only_at((old state).choices, (viewer.editor(), id, at))

  state.choices.put((viewer.editor(), id, at), Private(viewer.editor(), choice))
}

pub fn withdraw_choice(edit state: State, viewer: Viewer, id: Str, at: Int) {
  claim fails == ((old state).choices.row((viewer.editor(), id, at)) is none)
  claim state.choices.row((viewer.editor(), id, at)) is none
  claim if succeeds {
    state.choices.differs_only_at((old state).choices, (viewer.editor(), id, at))
  }

  if not state.choices.has((viewer.editor(), id, at)) { fail error.not_found() }
  state.choices.remove((viewer.editor(), id, at))
}

// What the session has sent and hasn't taken back, by stem.
pub fn proposal(state: State, viewer: Viewer, id: Str) -> List<(Text, Sent)> {
  keys = state.sent.keys_in(:under(viewer.key(id)))
  keys.map(key => (key.2, state.sent.get(key) else panic("a key has no row")))
}

// Replaces what the session has sent. The entries were made before this change began, so one whose
// answer has since been changed or withdrawn has already been taken back.
pub fn save_proposal(edit state: State, viewer: Viewer, id: Str, entries: Map<Text, Sent>) {
  claim every stem: Text {
    key: (Text, Text, Text) = (viewer.editor(), id, stem)
    if entries.get(stem) is some(sent) and is_answer(viewer, state.answers.row(key), sent) {
      identical(state.sent.row(key), some(sent))
    } else {
      state.sent.row(key) is none
    }
  }

  claim every key: (Text, Text, Text) {
    (key.0 == viewer.editor() and key.1 == id)
      or identical(state.sent.row(key), (old state).sent.row(key))
  }

  _ = state.sent.remove_range(:under(viewer.key(id)))
  for stem, sent in entries {
    key: (Text, Text, Text) = (viewer.editor(), id, stem)
    if is_answer(viewer, state.answers.get(key), sent) { state.sent.put(key, sent) }
  }
}

fn is_answer(viewer: Viewer, row: Private<Answer>?, sent: Sent) -> Bool {
  opened(viewer, row) == Answer.spelled(sent.decision())
}

// What a linguist may read: every session's sent entries, and no other row of a session.
pub type Inbox { state: read State, members: read Members }

pub fn inbox_for(state: State, members: Members, _linguist: http.Staff<Text>) -> Inbox {
  Inbox { state, members }
}

pub fn Inbox.stems(self) -> Set<Text> {
  claim every stem in result {
    any key: (Text, Text, Text) { key.2 == stem and @state.sent.row(key) is not none }
  }

  var stems = Set<Text>()
  for row in @state.sent.all() { stems.add(row.key().2) }
  stems
}

pub fn Inbox.reasons(self, stem: Str) -> Reasons { @state.reasons(stem) }

// A deleted account's rows are removed a little later, but its entries are taken back at once.
pub fn Inbox.offers(self, stem: Str) -> List<Offer> {
  claim every offer in result {
    @members.get(offer.editor) is not none and any id: Text {
      identical(@state.sent.row((offer.editor, id, stem)), some(offer.sent))
    }
  }

  var offers = List<Offer>()
  for row in @state.sent.all_with_key(it => it.stem, stem) {
    sender = row.key().0
    if @members.get(sender) is not none { offers.push(Offer { editor: sender, sent: row.value() }) }
  }

  offers
}
