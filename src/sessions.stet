// The routes that start, list and remove an editor's sessions, and that give their results. A
// session converts one document.
import codec
import error
import json { Json }
import server/http { Created, Reply, Request, Response, SignedIn }
import server/verbs { Verbs }
import ./access { Viewer }
import ./choices { SavedChoice }
import ./conversion { Conversion }
import ./editions
import ./glossary
import ./older
import ./passages { covers_each_place }
import ./protection
import ./state { database, Original, Session, State, Title }

pub fn add_routes(edit router: http.Router<Text>) {
  // This leaves room for a client that sends each letter as a \u escape.
  router.with(http.Options { max_body: 8 << 20, cpu: 2s }, group => {
    group.write("POST /sessions", create)
  })

  // A session may have 100,000 answers, and an entry for each.
  router.with(http.Options { cpu: 5s }, group => { group.write("DELETE /sessions/:id", delete) })

  router.read("GET /sessions", list)
  router.read("GET /sessions/:id", show)
  router.read("GET /sessions/:id/document", show_document)
  router.read("GET /sessions/:id/glossary", show_glossary)
}

// Nothing that's worked out from the rules is stored, so a new edition applies to every session at
// once, and no result can be stale.
pub fn load(state: State, viewer: Viewer, id: Str) -> Conversion {
  load_with_choices(state, viewer, id).0
}

// Also returns every saved choice, including any that a later one has replaced.
pub fn load_with_choices(state: State, viewer: Viewer, id: Str) -> (Conversion, List<SavedChoice>) {
  var document = access.original(state, viewer, id).document()
  started_at = access.session(state, viewer, id).created_at
  saved = access.decisions(state, viewer, id)
  book = editions.latest_rulebook(state)
  (decisions, saved_choices) =
    older.carry_over(saved, edit document, book, () => editions.rulebook_at(state, started_at))
  (Conversion(book, document, decisions), saved_choices)
}

// A decision or a proposal names the edition that the editor was shown, so that it can't pass for
// one that was made under newer rules.
//
// Reading a long document would hold up other writers, so a request is checked against it before
// the change. A document is never altered, so the change only has to repeat this check.
pub fn check_current(state: State, viewer: Viewer, id: Str, edition: Int) {
  _ = access.session(state, viewer, id)
  editions.check_latest(state, edition)
}

type DocumentText = Text where it.size <= 2_000_000, "must be at most 2,000,000 bytes"
type Passage = Text where 1 <= it.size <= 10_000, "must be 1 to 10,000 bytes"
type Passages = List<Passage> where it.size <= 200, "must list at most 200 passages"

data NewSession is Json {
  title: Title,
  text: DocumentText,
  protects_quotations: Bool = true,
  protected_passages: Passages = [],
}

data Summary is Json { id: Text, title: Text, created_at: Moment }

fn summary_of(id: Str, session: Session) -> Summary {
  Summary { id, title: session.title, created_at: session.created_at }
}

fn create(caller: SignedIn<Text>, request: Request, new: NewSession) -> Response {
  original = request.compute(() => original_of(new))

  // An id from `tx.new_id` would count the sessions that others started in the same millisecond.
  id = codec.hex(Random.bytes(16))
  database.write(request, caller, (state, tx) => {
    if state.latest_edition() == 0 {
      fail error.conflict("no rules have been published yet", code: "no_rules")
    }

    session = Session { title: new.title, created_at: tx.now }
    access.add_session(edit state, access.writer_for(tx), id, session, original)
    Created(summary_of(id, session)).respond()
  })
}

// A passage that isn't found is refused, since a slip in it would leave the real one unprotected.
fn original_of(new: NewSession) -> Original {
  claim if succeeds {
    result.text == new.text and every passage in new.protected_passages {
      covers_each_place(result.protected, new.text, passage)
    }
  }

  claim if succeeds and new.protects_quotations {
    protection.covers_quotations(result.protected, new.text)
  }

  claim if succeeds { protection.covers_addresses(result.protected, new.text) }

  passages = new.protected_passages.map<Text>(passage => passage)
  protected = protection.protected_spans(
    new.text, new.protects_quotations, passages,
  ) catch missing {
    refusal = error.bad_request("isn't in the text as whole words", code: "passage_not_found")
    fail error.with_field(refusal, "protected_passages[{missing.index}]")
  }

  original = Original { text: new.text, protected, splits_numerals: true }
  if original.document().has_overlong_word() {
    refusal = error.bad_request("has a word of over 100 letters", code: "word_too_long")
    fail error.with_field(refusal, "text")
  }

  original
}

data SessionList is Json { sessions: List<Summary> }

// The quota on sessions keeps this short enough to need no pages.
fn list(caller: SignedIn<Text>, request: Request) -> SessionList {
  database.read(request, state => {
    viewer = access.viewer_for(caller)
    ids = access.session_ids(state, viewer)
    sessions = ids.map(id => summary_of(id, access.session(state, viewer, id)))
    SessionList { sessions: sessions.sorted_by(session => session.created_at) }
  })
}

data SessionView is Json {
  id: Text,
  title: Text,
  created_at: Moment,
  edition: Int,
  occurrences: Int,
  open: Int,
  protected: List<Text>,
}

fn show(caller: SignedIn<Text>, request: Request, id: Str) -> SessionView {
  database.read(request, state => {
    viewer = access.viewer_for(caller)
    session = access.session(state, viewer, id)
    original = access.original(state, viewer, id)
    conversion = load(state, viewer, id)
    SessionView {
      id,
      title: session.title,
      created_at: session.created_at,
      edition: state.latest_edition(),
      occurrences: conversion.occurrences.size,
      open: conversion.open_count(),
      protected: original.protected.map(span => original.text[span.start..span.end]),
    }
  })
}

fn delete(caller: SignedIn<Text>, request: Request, id: Str) -> Response {
  database.write(request, caller, (state, tx) => {
    viewer = access.writer_for(tx)
    _ = access.session(state, viewer, id)
    state.remove_session(viewer.editor(), id)
    http.empty(204)
  })
}

data DocumentView is Json { edition: Int, is_final: Bool, open: Int, text: Text }

fn show_document(caller: SignedIn<Text>, request: Request, id: Str) -> DocumentView {
  database.read(request, state => {
    document_view(load(state, access.viewer_for(caller), id), state.latest_edition())
  })
}

fn document_view(conversion: Conversion, edition: Int) -> DocumentView {
  claim result.text == conversion.text()
  claim result.is_final == conversion.occurrences.all(it => not conversion.verdict(it).is_open)

  open = conversion.open_count()
  DocumentView { edition, is_final: open == 0, open, text: conversion.text() }
}

data GlossaryView is Json { edition: Int, is_final: Bool, entries: List<glossary.Entry> }

fn show_glossary(caller: SignedIn<Text>, request: Request, id: Str) -> GlossaryView {
  database.read(request, state => {
    glossary_view(load(state, access.viewer_for(caller), id), state.latest_edition())
  })
}

fn glossary_view(conversion: Conversion, edition: Int) -> GlossaryView {
  claim result.is_final == conversion.occurrences.all(it => not conversion.verdict(it).is_open)

  is_final = conversion.open_count() == 0
  GlossaryView { edition, is_final, entries: glossary.propose(conversion) }
}
